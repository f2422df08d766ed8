.byline,
.tally {
  font-size: 0.8rem;
  color: var(--muted-foreground);
}

b {
  font-weight: 600;
  color: var(--foreground);
}

.excerpt {
  font: 1.02rem / 1.55 var(--serif);
}

.tally {
  display: flex;
  flex-wrap: wrap;
  align-items: center;
  gap: 0.35rem 0.65rem;
}

.strip {
  display: flex;
  flex-wrap: wrap;
  gap: 2px;
}

.strip.long {
  flex: 0 1 14.5rem;
  flex-wrap: nowrap;
  gap: 0;
  border-radius: 2px;
  overflow: hidden;
}

.long .swatch {
  width: 0;
  border-radius: 0;
}

.legend {
  display: flex;
  flex-wrap: wrap;
  gap: 0.2rem 1rem;
  font-size: 0.8rem;
  color: var(--muted-foreground);
}

.legend span {
  display: inline-flex;
  align-items: center;
  gap: 0.35rem;
}
