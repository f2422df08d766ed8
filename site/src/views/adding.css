#receipt {
  scroll-margin-top: 50vh;
}

.receipt {
  margin-top: 1rem;
  padding: 0.6rem 0.9rem;
  border-radius: var(--radius);
  background: var(--fresh-wash);
}

.empty h1 {
  color: var(--foreground);
}
