.entry {
  display: grid;
  grid-template-columns: 2rem minmax(0, 1fr) auto;
  align-items: start;
  gap: 0.75rem;
  padding-block: 1.1rem;
  border-top: 1px solid var(--border);
  counter-increment: rank;
}

.entry::before {
  content: counter(rank);
  white-space: nowrap;
  font: italic 1.5rem / 1 var(--serif);
  color: var(--muted-foreground);
}

.summary {
  display: grid;
  gap: 0.4rem;
}

h2 {
  font-size: 1.3rem;
  line-height: 1.2;
}

h2 a {
  color: inherit;
  text-decoration: none;
}

h2 a:hover {
  text-decoration: underline;
}

@media (width < 40rem) {
  .entry {
    grid-template-columns: 1.6rem minmax(0, 1fr);
    column-gap: 0.5rem;
  }

  button {
    grid-column: 2;
    justify-self: start;
  }
}
