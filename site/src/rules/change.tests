test "the changed words are picked out, and house style isn't" {
  before = Sentence("The bridge is closed for 14 days, police said.")
  after = Sentence("Police say the bridge isn’t shut for 23 days.")
  expect compared_words(after, before).filter(it => it.differs).map(it => it.text)
    == ["isn’t", "23"]
  expect compared_words(before, after).filter(it => it.differs).map(it => it.text) == ["14"]
}

test "swapping two figures is a change of figure" {
  (seen, swapped) = (Sentence("They won 3 and lost 5."), Sentence("They won 5 and lost 3."))
  expect between(seen, swapped) == :figure
}

test "a figure that grows a word, or is part of one, has changed" {
  (before, after) = each(("two", "two hundred"), ("£4", "£4m"), ("a two-year", "a five-year"))
  expect between(Sentence("He got {before} in all."), Sentence("He got {after} in all.")) == :figure
}

test "any number in the place of another is a changed figure, however they're written" {
  numbers: List<Text> = [
    "2",
    "three",
    "three hundred",
    "three hundred thousand",
    "three dozen",
    "2 million",
    "£2",
    "£2m",
    "£2bn",
    "half",
    "two-thirds",
    "three-quarters",
    "two-year",
    "twenty-five-year",
    "tenth",
    "eleventh",
    "twelfth",
    "nineteenth",
    "twentieth",
    "twenty-first",
    "hundredth",
    "½",
    "¾",
    "⅓",
  ]
  for before in numbers {
    for after in numbers {
      how = between(Sentence("It was {before} in 2019."), Sentence("It was {after} in 2019."))
      expect (how == :figure) == (before != after)
    }
  }
}

test "any way to say nobody is a reversal" {
  denial = Sentence("{each("Nobody", "No one", "No-one", "None")} was hurt.")
  expect between(Sentence("Someone was hurt."), denial) == :negation
}

const statements: List<Text> = [
  "The tap water in Holbeck is # safe to drink",
  "The driver, a local man, has # been charged with manslaughter",
  "The road is open and the bridge is # safe for lorries",
  "Police said 12 people were # badly injured",
]

const extras: List<Text> = [
  "",
  " and should not be used",
  ", which he denies",
  " but nobody knows why",
  "; nothing is certain",
  " — that won’t change",
  " - no surprise there",
  " without any warning",
  " (which isn’t new)",
  ", though he denies it and won’t comment",
  " and schools are closed",
]

data Telling { is_negated: Bool, extra: u8, has_source: Bool }

fn Telling.of(self, statement: Str) -> Sentence {
  main = statement.replace("#", if @is_negated { "not" } else { "" })
  source = if @has_source { ", the council said" } else { "" }
  Sentence("{main}{extras[Int(@extra) % extras.size]}{source}.")
}

test "a statement is reversed just when it's negated itself, whatever is added at its end" (
  seen: Telling,
  next: Telling,
) {
  statement = statements[each(0..statements.size)]
  (before, after) = (seen.of(statement), next.of(statement))
  expect between(before, after)
    == if seen.is_negated == next.is_negated { Change.wording } else { Change.negation }
  if after.negation_terms != before.negation_terms { expect not after.repeats(before) }
}

test "a negation in a last clause that both sentences have is a reversal" {
  (before, after) = each(
    ("It is open, and it is safe.", "It is open, and it is not safe."),
    ("It was open on Monday and is open now.", "It was open on Monday and is not open now."),
    ("He was released with a charge.", "He was released without a charge."),
    ("Buses on Sunday — 12.", "Buses on Sunday — none."),
    ("Bridge open to cars: yes.", "Bridge open to cars: no."),
    ("The bridge is closed.", "The bridge is open, not closed."),
  )
  expect between(Sentence(before), Sentence(after)) == :negation
}

test "a figure that has changed beside an extra negation is a changed figure" {
  after = Sentence("15 people were injured, and nobody else was hurt.")
  expect between(Sentence("12 people were injured."), after) == :figure
}
