test "the changed words are picked out, and house style isn't" {
  before = Sentence("The bridge is closed for 14 days, police said.")
  after = Sentence("Police say the bridge isn’t shut for 23 days.")
  expect pieces(after, before).filter(it => it.differs).map(it => it.text) == ["isn’t", "23"]
  expect pieces(before, after).filter(it => it.differs).map(it => it.text) == ["14"]
}

test "swapping two figures is a change of figure" {
  (seen, swapped) = (Sentence("They won 3 and lost 5."), Sentence("They won 5 and lost 3."))
  expect between(seen, swapped) == :figure
}

test "a figure that grows a word, or is part of one, has changed" {
  (before, after) = each(("two", "two hundred"), ("£4", "£4m"), ("a two-year", "a five-year"))
  expect between(Sentence("He got {before} in all."), Sentence("He got {after} in all.")) == :figure
}
