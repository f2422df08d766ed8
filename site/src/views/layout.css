.page {
  max-width: 72rem;
  margin-inline: auto;
  padding: 0 clamp(1rem, 4vw, 2.5rem) 5rem;
}

.masthead {
  display: flex;
  flex-wrap: wrap;
  align-items: baseline;
  gap: 0.5rem 1.25rem;
  padding-block: 1.1rem 0.8rem;
  border-bottom: 3px double var(--foreground);
}

.nameplate {
  font: 700 1.65rem / 1.2 var(--serif);
  letter-spacing: -0.02em;
  color: inherit;
  text-decoration: none;
}

.dateline {
  font-size: 0.8rem;
  color: var(--muted-foreground);
}

main {
  padding-top: 1.75rem;
}
