#spotlight {
  border-radius: 0.2em;
  outline: 2px solid var(--primary-text);
  outline-offset: 2px;
  background: color-mix(in srgb, var(--primary-text) 10%, transparent);
  scroll-margin-block: 30vh;
}
