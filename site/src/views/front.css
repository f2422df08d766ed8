.articles {
  margin: 0;
  padding: 0;
  list-style: none;
  outline: none;
  counter-reset: rank;
}

.front {
  display: grid;
  grid-template: auto 1fr / minmax(0, 1fr) 18.5rem;
  align-items: start;
  column-gap: 3rem;
}

.ranked {
  grid-area: 1 / 1 / 3 / 2;
}

.offer {
  display: grid;
  justify-items: start;
  gap: 0.5rem;
  margin-bottom: 1.25rem;
  padding: 1.1rem 1.25rem 1.25rem;
  border-radius: 10px;
  background: var(--fresh-wash);
}

.offer h2 {
  font-size: 1.4rem;
}

.offer p {
  margin-bottom: 0.25rem;
  font-size: 0.9rem;
}

.shelves {
  display: grid;
  gap: 1.1rem;
}

@media (width < 56rem) {
  .front {
    display: block;
  }

  .offer {
    display: flex;
    flex-wrap: wrap;
    align-items: center;
    justify-content: space-between;
    padding: 0.7rem 0.75rem;
  }

  .offer h2 {
    font-size: 1.15rem;
  }

  .offer p {
    display: none;
  }
}
