.articles {
  margin: 0;
  padding: 0;
  list-style: none;
  outline: none;
  counter-reset: rank;
}

.standfirst {
  margin-top: 0.4rem;
  font: italic 1.15rem / 1.4 var(--serif);
  color: var(--muted-foreground);
}

.front {
  display: grid;
  grid-template-columns: minmax(0, 1fr) 18.5rem;
  align-items: start;
  gap: 1.5rem 3rem;
}

.shelves {
  display: grid;
  gap: 1.1rem;
}

@media (width < 56rem) {
  .front {
    grid-template-columns: minmax(0, 1fr);
  }
}
