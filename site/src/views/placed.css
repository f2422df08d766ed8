p {
  max-width: 40rem;
  margin-bottom: 1.1rem;
}

.small-print {
  font: 0.8rem / 1.4 var(--font-sans);
  color: var(--muted-foreground);
}

.apart {
  display: block;
  margin-block: 1.1rem;
}

.apart:first-child {
  margin-top: 0;
}
