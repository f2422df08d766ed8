.step {
  display: grid;
  grid-template-columns: 2rem minmax(0, 1fr) auto;
  gap: 1rem 0.75rem;
  padding: 1rem 1.25rem;
  counter-increment: rank;
}

.step::before {
  content: counter(rank);
  white-space: nowrap;
  font: italic 1.5rem / 1 var(--serif);
  color: var(--muted-foreground);
}

.later + .later {
  border-top: 1px solid var(--border);
}

.finished {
  align-items: center;
  padding-block: 0.3rem;
}

.finished a {
  font: 1.05rem / 1.3 var(--serif);
  color: var(--muted-foreground);
  text-decoration: line-through;
}

.current {
  margin-block: 0.75rem 0.5rem;
  padding-top: 1.4rem;
  border: 1px solid var(--border);
  border-radius: 10px;
  background: var(--sheet);
  outline: none;
  scroll-margin-top: 3.5rem;
}

.heading {
  display: grid;
  gap: 0.4rem;
}

h2 {
  font-size: 1.2rem;
  line-height: 1.2;
}

.current h2 {
  font-size: clamp(1.35rem, 3vw, 1.8rem);
}

.time {
  font-size: 0.8rem;
  color: var(--muted-foreground);
  white-space: nowrap;
}

.text {
  grid-column: 2 / -1;
}

footer {
  display: flex;
  flex-wrap: wrap;
  align-items: center;
  gap: 0.6rem;
}

footer button:last-of-type {
  margin-right: auto;
}

@media (width < 40rem) {
  .step {
    grid-template-columns: 1.4rem minmax(0, 1fr) auto;
    column-gap: 0.5rem;
    padding-inline: 0.75rem;
  }

  .text {
    grid-column: 1 / -1;
  }
}
