form {
  display: grid;
  grid-template-columns: minmax(0, 1fr);
  gap: 1rem;
  margin-top: 1.25rem;
}

.pair {
  display: grid;
  grid-template-columns: repeat(auto-fit, minmax(min(12rem, 100%), 1fr));
  gap: 1rem;
}

.field label {
  margin-bottom: 0.375rem;
}

/* The combobox draws this input, and it's outside its label, so the look doesn't widen it. */
.field :global(input) {
  width: 100%;
}

.field :global(input),
input,
textarea {
  background-color: var(--sheet);
}

textarea {
  min-height: 12rem;
  max-height: 24rem;
  font: 1rem / 1.45 var(--serif);
}

.refusal {
  color: var(--changed-text);
}

.refusal:not(:empty) {
  padding: 0.6rem 0.9rem;
  border-radius: var(--radius);
  background: var(--changed-wash);
}

footer {
  margin: 0;
}
