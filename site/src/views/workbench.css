.texts,
.method {
  display: grid;
  grid-template-columns: repeat(auto-fit, minmax(min(18rem, 100%), 1fr));
  gap: 1.25rem 1.5rem;
}

.texts {
  margin-block: 1.5rem;
}

label {
  grid-template-rows: auto 1fr;
}

textarea {
  min-height: 8rem;
  max-height: 18rem;
  background: var(--sheet);
  font: 1rem / 1.45 var(--serif);
}

.result,
.too-long {
  margin-bottom: 1rem;
  padding: 1.1rem clamp(0.75rem, 2vw, 1.5rem) 0.6rem;
  border: 1px solid var(--border);
  border-radius: 10px;
  background: var(--sheet);
}

.too-long {
  padding-bottom: 1.1rem;
  color: var(--changed-text);
}

header {
  display: flex;
  flex-wrap: wrap;
  align-items: center;
  justify-content: space-between;
  gap: 0.5rem 1rem;
  margin-bottom: 1rem;
}

h2 {
  margin-bottom: 0.4rem;
  padding-top: 0.8rem;
  border-top: 1px solid var(--border);
  font-size: 1.1rem;
}

.method {
  margin-top: 2.5rem;
}

.method p {
  font-size: 0.9rem;
  color: var(--muted-foreground);
}
