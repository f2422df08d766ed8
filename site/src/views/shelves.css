.read,
.hidden-articles {
  padding-top: 0.9rem;
  border-top: 1px solid var(--border);
  outline: none;
}

.hidden-articles {
  padding-block: 0.9rem 0;
  border-bottom: none;
}

summary {
  padding: 0;
}

header {
  display: flex;
  align-items: baseline;
  justify-content: space-between;
}

h2,
summary {
  font: 700 1.05rem / 1.4 var(--serif);
}

h2 span,
p,
small {
  font: 400 0.8rem / 1.4 var(--font-sans);
  color: var(--muted-foreground);
}

p {
  margin-top: 0.3rem;
}

ul {
  margin: 0;
  padding: 0;
  list-style: none;
}

li {
  display: flex;
  align-items: start;
  justify-content: space-between;
  gap: 0.5rem;
  padding-top: 0.65rem;
}

.headline {
  display: grid;
}

.headline a {
  font: 0.98rem / 1.25 var(--serif);
  color: inherit;
  text-decoration: none;
}

.headline a:hover {
  text-decoration: underline;
}
