.annotated {
  container-type: inline-size;
}

.paragraph {
  display: grid;
  gap: 0 2rem;
  align-items: start;
  margin-bottom: 1.1rem;
}

@container (width > 50rem) {
  .paragraph {
    grid-template-columns: minmax(0, 40rem) minmax(14rem, 21rem);
  }
}

a.repeat {
  color: var(--repeat-text);
  text-decoration: underline dotted var(--repeat);
  text-underline-offset: 0.25em;
}

a.repeat:is(:hover, :focus-visible) {
  color: var(--foreground);
  text-decoration-color: currentColor;
}

.changed strong {
  color: var(--changed-text);
}

.sighting {
  display: grid;
  gap: 0.3rem;
  padding: 0.25rem;
  font: 0.95rem / 1.4 var(--serif);
}

.sighting small {
  font: 600 0.75rem / 1.3 var(--font-sans);
  color: var(--muted-foreground);
}

.sighting q {
  quotes: none;
}

.note {
  display: grid;
  gap: 0.1rem;
  margin-block: 0.4rem 0.6rem;
  padding-left: 0.75rem;
  border-left: 3px solid var(--fresh);
  font-size: 0.8rem;
  line-height: 1.4;
  overflow-wrap: anywhere;
}

.note.changed { border-color: var(--changed); }
.note.earlier { border-color: var(--earlier); }

.note .before {
  color: var(--muted-foreground);
}

.note a,
.update a {
  justify-self: start;
}

mark.overtaken {
  text-decoration: underline wavy var(--later-text) 1px;
  text-underline-offset: 0.25em;
}

.update {
  display: grid;
  gap: 0.15rem;
  margin-block: 0.4rem 0.6rem;
  padding: 0.5rem 0.75rem;
  border-radius: var(--radius);
  background: var(--later-wash);
  font-size: 0.8rem;
  line-height: 1.4;
  overflow-wrap: anywhere;
}

.update b {
  display: flex;
  align-items: center;
  gap: 0.35rem;
  color: var(--later-text);
}
