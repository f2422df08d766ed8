test "a sketch never says that more words are missing than are" (
  shared: List<Text>,
  own: List<Text>,
  others: List<Text>,
) {
  (a, b) = (Set.of(shared + own), Set.of(others + shared))
  expect Sketch(a).surely_missing_from(Sketch(b)) <= Set.of(own.filter(it => not b.has(it))).size
}

test "it does notice missing words, and uses all of its bits" {
  many = Set.of(List.filled_by(5000, i => "word{i}s"))
  expect Sketch(many).surely_missing_from(Sketch(Set())) == 64
}
