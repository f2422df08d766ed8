.articles {
  margin: 0;
  padding: 0;
  list-style: none;
  outline: none;
  counter-reset: rank;
}
