fn terms_of(written: Str) -> List<Term> {
  var context = Context {}
  context.read(written)
}

fn texts(written: Str) -> List<Text> { terms_of(written).map(term => term.text) }
fn kinds(written: Str) -> List<TermKind> { terms_of(written).map(term => term.kind) }

test "case, punctuation and house style make no difference" {
  expect texts("“Bridge,”") == ["bridge"]
  expect texts("Shut.") == ["closed"]
  expect texts("The").is_empty()
}

test "two spellings of a figure are the same figure" {
  expect texts("38,000") == ["38000"]
  expect texts("Fourteen") == ["14"]
  expect texts("twenty-three") == ["23"]
  expect texts("ninety") == ["90"]
  expect texts("£4.5m.") == ["£4.5", "million"]
  expect texts("12%") == ["12", "per", "cent"]
  expect kinds("dozens") == [:figure]
}

test "whatever changes a figure's value is kept" {
  figure = each("-3", "+3", "−3", ".5", "1.5", "1,5", "1,5000", "$4", "4m", "5:40", "3-1", "½")
  expect texts("[{figure}],") == [figure]
}

// The characters that make no difference when they're put in place of the "_" in `frame`, apart
// from spaces and invisible ones.
fn ignored_in(frame: Str) -> Text {
  plain = terms_of(frame.replace("_", ""))
  var ignored = ""
  for code in 0..0x3100 {
    mark = Char.of(u32(code)) else continue
    if mark.is_space() or mark == '\u{a0}' { continue }
    if terms_of(frame.replace("_", "{mark}")) == plain { ignored.push_char(mark) }
  }

  ignored
}

test "only quotes, brackets and stops come off a figure" {
  expect ignored_in("_12") == "\"'[‘’“”"
  expect ignored_in("1_2") == ""
  expect ignored_in("12_") == "!),.:;]—"
}

test "only quotes, brackets and stops come off a word" {
  expect ignored_in("_safe") == "\"'([—‘’“”"
  expect ignored_in("sa_fe") == ""
  expect ignored_in("safe_") == "!\"'),.:;]—‘’“”"
}

test "a word keeps what's on its front or its end" {
  start =
    each("", "un", "in", "im", "il", "ir", "dis", "non", "non-", "no-", "not-", "anti-", "ex-")
  for stem in ["safe", "closed", "said", "the", "sixty"] {
    for end in [
      "s", "'s", "less", "-free", "ly", "ish", "-odd", "-plus", "ed", "ing", "'d", "'ll",
    ] {
      expect texts("{start}{stem}{end}") == ["{start}{stem}{end}"]
    }

    if not start.is_empty() { expect texts("{start}{stem}") == ["{start}{stem}"] }
  }
}

test "a unit stays as it's written, apart from a sum's m and bn" {
  letters = "abcdefghijklmnopqrstuvwxyz".char_list()
  sign = each("", "£", "$", "€", "¥")
  for first in letters {
    for unit in ["{first}"] + letters.map(second => "{first}{second}") {
      is_scale = sign is "£" | "$" | "€" and (unit.ends_with("m") or unit == "bn")
      if not is_scale { expect texts("{sign}4{unit}") == ["{sign}4{unit}"] }
    }
  }
}

test "a comma only comes out of a figure where it has to be marking thousands" {
  whole = "1234"[..each(0..=4)]
  middle = each("", ",56", ",567", ",5678", ".567")
  last = "8901"[..each(1..=4)]
  figure = "{whole}{middle},{last}{each("", ".5")}"
  marks_thousands = 1 <= whole.size <= 3 and middle is "" | ",567" and last.size == 3
  expect texts(figure) == [if marks_thousands { figure.replace(",", "") } else { figure }]
}

test "different numbers never get the same terms" (a: Int, b: Int) {
  expect (terms_of(a.with_commas()) == terms_of("{b}")) == (a == b)
}

test "a negation is found inside a contraction or beside a dash" {
  expect texts("isn’t") == ["is", "not"]
  expect texts("Won't") == ["will", "not"]
  expect kinds("cannot") == [:word, :negation]
  expect kinds("open—not") == [:word, :negation]
}

test "the words that the rules treat with care are known for what they are" {
  (words, kind) = each(
    ("no not never none nobody nothing nowhere neither nor without", TermKind.negation),
    ("deny denies denied", TermKind.negation),
    (
      "hundred thousand million billion trillion hundreds thousands millions billions",
      TermKind.figure,
    ),
    ("dozen dozens half quarter twice double triple", TermKind.figure),
    ("first second third fourth fifth sixth seventh eighth ninth tenth", TermKind.figure),
    ("if unless may might could perhaps possibly allegedly reportedly", TermKind.hedge),
    ("claim claims claimed", TermKind.hedge),
  )
  for word in words.words() { expect terms_of(word) == [Term { text: word, kind }] }
}

test "a question mark is a hedge, and a pause or a unit's capitals are only marks" {
  expect kinds("safe?") == [:word, :hedge]
  expect kinds("No,") == [:negation, :mark] and kinds("5mW") == [:figure, :mark]
}

test "a clause ends at a pause" {
  expect ["Tuesday,", "safe,”", "said:", "—"].all(word => ends_clause(word))
  expect not ["38,000", "Tuesday", "safe”"].any(word => ends_clause(word))
}

table Token   | written: Str  | read_as: Str {
  plain       | "Bridge"      | "bridge"
  filler      | "the"         | ""
  denial      | "never"       | "never"
  contraction | "isn’t"       | "is not"
  digit       | "3"           | "3"
  decimal     | "10.05"       | "10.05"
  spelled     | "seventy-two" | "72"
  grouped     | "1,000,000"   | "1000000"
  money       | "£4.0bn"      | "£4.0 billion"
  share       | "-0.5%"       | "-0.5 per cent"
}

table Marks | before: Str | after: Str {
  bare      | ""          | ""
  comma     | ""          | ","
  colon     | ""          | ":"
  stop      | ""          | "."
  question  | ""          | "?"
  round     | "("         | ")"
  square    | "["         | "],"
  quoted    | "“"         | ",”"
}

table Gap    | text: Str {
  space      | " "
  unbroken   | "\u{a0}"
  dash       | "— "
  tight_dash | "\u{a0}—\u{a0}"
}

test "a sentence's terms are those of its words, whatever is around and between them" (
  parts: List<(Token, Marks, Gap)>,
) {
  text = parts.map(((token, marks, gap)) => "{marks.before}{token.written}{marks.after}{gap.text}")
  all = words_of(text.join("")).flat_map(word => word.terms)
  found = all.filter(term => term.kind is not :hedge | :mark)
  expected = parts.map(part => part.0.read_as).filter(read => not read.is_empty())
  expect found.map(term => term.text).join(" ") == expected.join(" ")
}

test "every digit of a figure is kept, and so is its point" {
  for n in 0..1000 {
    for figure in ["{n}", "{n / 100}.{(n % 100).zero_pad(2)}", "0.{n.zero_pad(3)}", "{n}000"] {
      expect texts(figure) == [figure]
    }
  }
}

test "any text can be read" (written: Text) {
  expect terms_of(written).all(term => not term.text.is_empty())
}
