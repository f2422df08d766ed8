.search-bar {
  display: flex;
  flex-wrap: wrap;
  align-items: center;
  gap: 0.6rem 0.75rem;
  margin-block: 1.25rem;
}

input {
  flex: 1 1 12rem;
  width: auto;
  background-color: var(--sheet);
}

.topics {
  display: flex;
  gap: 0.35rem;
  max-width: 100%;
  padding: 3px;
  overflow-x: auto;
  scrollbar-width: thin;
}

button {
  flex: none;
  padding-inline: 0.8rem;
  border: 1px solid var(--repeat);
  border-radius: 2rem;
  background: transparent;
  font-size: 0.83rem;
}

button:hover {
  background: var(--sheet);
}

button[aria-pressed="true"] {
  border-color: var(--foreground);
  background: var(--foreground);
  color: var(--paper);
}
