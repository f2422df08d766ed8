article {
  max-width: 63rem;
  margin-inline: auto;
}

.back,
.state {
  display: inline-flex;
  align-items: center;
  gap: 0.35rem;
  font-size: 0.85rem;
}

.tools {
  display: flex;
  align-items: center;
  gap: 0.25rem;
  margin-bottom: 1.25rem;
}

.back {
  margin-inline-end: auto;
  text-decoration: none;
}

h1 {
  max-width: 40rem;
  margin-block: 0.4rem 0.8rem;
}

hr {
  margin-block: 1.25rem;
}

footer {
  position: sticky;
  bottom: 0;
  display: flex;
  flex-wrap: wrap;
  align-items: center;
  justify-content: space-between;
  gap: 0.6rem 1.5rem;
  padding-block: 0.9rem;
  border-top: 1px solid var(--border);
  background: var(--paper);
}
