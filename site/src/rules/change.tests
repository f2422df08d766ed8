test "the changed words are picked out, and house style isn't" {
  before = Sentence("The bridge is closed for 14 days, police said.")
  after = Sentence("Police say the bridge isn’t shut for 23 days.")
  expect pieces(after, before).filter(it => it.differs).map(it => it.text) == ["isn’t", "23"]
  expect pieces(before, after).filter(it => it.differs).map(it => it.text) == ["14"]
}

test "swapping two figures is a change of figure" {
  (seen, swapped) = (Sentence("They won 3 and lost 5."), Sentence("They won 5 and lost 3."))
  expect between(seen, swapped) == :figure
}

test "a figure that grows a word, or is part of one, has changed" {
  (before, after) = each(("two", "two hundred"), ("£4", "£4m"), ("a two-year", "a five-year"))
  expect between(Sentence("He got {before} in all."), Sentence("He got {after} in all.")) == :figure
}

test "any number in the place of another is a changed figure, however they're written" {
  numbers: List<Text> = [
    "2",
    "three",
    "three hundred",
    "three hundred thousand",
    "three dozen",
    "2 million",
    "£2",
    "£2m",
    "£2bn",
    "half",
    "two-thirds",
    "three-quarters",
    "two-year",
    "twenty-five-year",
    "tenth",
    "eleventh",
    "twelfth",
    "nineteenth",
    "twentieth",
    "twenty-first",
    "hundredth",
    "½",
    "¾",
    "⅓",
  ]
  for before in numbers {
    for after in numbers {
      how = between(Sentence("It was {before} in 2019."), Sentence("It was {after} in 2019."))
      expect (how == :figure) == (before != after)
    }
  }
}

test "any way to say nobody is a reversal" {
  denial = Sentence("{each("Nobody", "No one", "No-one", "None")} was hurt.")
  expect between(Sentence("Someone was hurt."), denial) == :negation
}
