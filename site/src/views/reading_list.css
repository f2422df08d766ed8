header {
  display: flex;
  flex-wrap: wrap;
  align-items: center;
  justify-content: space-between;
  gap: 0.75rem;
}

.timeline {
  display: flex;
  gap: 3px;
  height: 0.8rem;
}

.timeline i {
  flex-basis: 0;
  border-radius: 3px;
  background: var(--fresh);
}

.timeline .spent { background: var(--foreground); }
.timeline .spare { background: var(--repeat); }

.totals {
  display: flex;
  flex-wrap: wrap;
  align-items: baseline;
  justify-content: space-between;
  gap: 0.3rem 1rem;
  margin-block: 0.6rem 1.25rem;
}

ol {
  margin: 0;
  padding: 0;
  list-style: none;
  counter-reset: rank;
}

.empty {
  outline: none;
}

.empty > h2 {
  font-size: 1.6rem;
  color: var(--foreground);
}

.changed-since {
  width: 100%;
  max-width: 40rem;
  margin-block: 0.75rem;
  color: var(--foreground);
  text-align: start;
}

.changed-since h2 {
  font-size: 1.35rem;
}

.changed-since p {
  margin-block: 0.2rem 0.75rem;
}
