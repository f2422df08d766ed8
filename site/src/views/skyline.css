figure {
  margin: 0 0 1.75rem;
  padding: 1rem 1.25rem 0.85rem;
  border: 1px solid var(--border);
  border-radius: 10px;
  background: var(--sheet);
}

.skyline {
  display: flex;
  gap: min(clamp(5px, 1.4vw, 18px), 25% / var(--stories));
}

.story {
  flex-basis: 0;
  min-width: 0;
}

.towers {
  display: flex;
  gap: clamp(1px, 0.25vw, 3px);
  height: 110px;
  border-bottom: 1px solid var(--foreground);
}

.tower {
  display: flex;
  flex: 1;
  flex-direction: column;
  justify-content: end;
  min-width: 0;
}

.tower:hover {
  background: color-mix(in srgb, var(--foreground) 8%, transparent);
}

i {
  flex: 0 1 auto;
  transition: height 0.9s cubic-bezier(0.3, 0, 0.1, 1);
}

.changed,
.earlier,
.fresh {
  background: var(--pen);
}

.striped :is(.changed, .earlier, .fresh) {
  background: repeating-linear-gradient(to top, transparent 0 1px, var(--pen) 1px var(--block));
}

.changed { --pen: var(--changed); }
.earlier { --pen: var(--earlier); }
.fresh { --pen: var(--fresh); }
.repeat { background: var(--repeat); }
.is-read .repeat { background: var(--foreground); }

.label {
  display: block;
  margin-top: 0.3rem;
  font-size: 0.7rem;
  font-weight: 600;
  line-height: 1.2;
  white-space: nowrap;
  overflow: hidden;
  text-overflow: ellipsis;
}

figcaption {
  display: flex;
  flex-wrap: wrap;
  justify-content: space-between;
  gap: 0.3rem 1.5rem;
  margin-top: 0.7rem;
  font-size: 0.8rem;
  color: var(--muted-foreground);
}

@media (width < 44rem) {
  figure {
    padding-inline: 0.75rem;
  }

  .story:not(:only-child) .label {
    display: none;
  }
}
