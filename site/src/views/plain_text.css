p {
  max-width: 40rem;
  margin-bottom: 1.1rem;
}
