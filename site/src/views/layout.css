.page {
  max-width: 72rem;
  margin-inline: auto;
  padding: 0 clamp(1rem, 4vw, 2.5rem) 5rem;

  /* What she pastes may have a word that's wider than a phone. */
  overflow-wrap: anywhere;
}

.masthead {
  display: flex;
  flex-wrap: wrap;
  align-items: baseline;
  gap: 0.5rem 1.25rem;
  padding-block: 1.1rem 0.8rem;
  border-bottom: 3px double var(--foreground);
}

.nameplate {
  font: 700 1.65rem / 1.2 var(--serif);
  letter-spacing: -0.02em;
  color: inherit;
  text-decoration: none;
}

.disclaimer {
  font-size: 0.8rem;
  color: var(--muted-foreground);
}

.switcher {
  display: flex;
  flex-wrap: wrap;
  align-items: center;
  gap: 0.5rem 1rem;
  padding-top: 0.75rem;
}

.add {
  margin-inline-start: auto;
}

nav {
  display: flex;
  gap: 1.4rem;
  margin-inline-start: auto;
}

nav a {
  padding-block: 0.25rem;
  font-size: 0.9rem;
  color: var(--muted-foreground);
  text-decoration: none;
}

nav a:hover,
nav a[aria-current] {
  color: var(--foreground);
}

nav a[aria-current] {
  box-shadow: 0 3px var(--fresh);
}

@media (width < 36rem) {
  nav {
    width: 100%;
  }
}

main {
  padding-top: 1.25rem;
}
