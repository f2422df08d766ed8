// These start from the written text, and try to get two things that differ read as the same.
import ./samples { are_both_shown }
import ./sentence { Sentence }

// Each line of `key` has the ways to write one thing, with " = " between them. Put in place of the
// "_" in `frame`, each has to repeat the others on its line, and none on any other line.
fn expect_answer_key(key: Str, frame: Str) {
  var written = List<(Int, Sentence)>()
  for line, ways in key.lines() {
    for way in ways.split_text(" = ") { written.push((line, Sentence(frame.replace("_", way)))) }
  }

  for (line, sentence) in written {
    repeated = written.filter(other => sentence.repeats(other.1)).map(other => other.1.text)
    expect repeated == written.filter(other => other.0 == line).map(other => other.1.text)
  }
}

test "each number up to ninety-nine is the same as its digits, and no other number" {
  units = "one two three four five six seven eight nine".split_text(" ")
  teens = "ten eleven twelve thirteen fourteen fifteen sixteen seventeen eighteen nineteen"
  var names: List<Text> = ["zero"]
  for name in units + teens.split_text(" ") { names.push(name) }
  for tens in "twenty thirty forty fifty sixty seventy eighty ninety".words() {
    names.push(tens)
    for unit in units { names.push("{tens}-{unit}") }
  }

  expect_answer_key(List.filled_by(100, n => "{n} = {names[n]}").join("\n"), "It took _ days.")
}

test "a sum keeps its currency and its scale" {
  key = """
    £4m = £4M = £4 million
    £4bn = £4BN = £4 billion
    £4.5m = £4.5 million
    £45m = £45 million
    £4,500bn = £4500 billion
    £4 = £4,
    £4k
    £4tn
    £4 thousand
    £4 trillion
    £4,000 = £4000
    £4.000
    4m
    4bn
    4 million = four million
    4 billion = four billion
    4 = four
    4% = 4 percent = 4 per cent = four per cent
    4 percentage points
    0.4%
    -4%
    """
  expect_answer_key(key.replace("£", each("£", "$", "€")), "It cost _ in all.")
  expect_answer_key("£4m\n$4m\n€4m\n¥4m\nA$4m\n4m", "It cost _ in all.")
}

test "no two amounts in words are the same" {
  amounts = """
    1 2 3 4 10 12 20 21 100 1000 1st 2nd 3rd 21st a an half quarter once twice thrice double triple
    pair couple dozen dozens score scores tens hundred hundreds thousand thousands million millions
    billion billions trillion trillions first second third fourth fifth sixth seventh eighth ninth
    tenth eleventh twelfth twentieth twenty-first twenty-ten twenty-zero ten-one two-thirds nil few
    several some many most all both each every
    """
  expect_answer_key(amounts.words().list().join("\n"), "It was _ of them.")
}

test "a mark that changes a figure is never lost" {
  (changed, seen) = each(
    ("It fell to —3 degrees.", "It fell to 3 degrees."),
    ("It fell to “—3 degrees”.", "It fell to 3 degrees."),
    ("The water is 6’ deep.", "The water is 6” deep."),
    ("The water rose 6'.", "The water rose 6\"."),
    ("It cost 1234,567 euros.", "It cost 1,234,567 euros."),
    ("It cost 1.234,567 euros.", "It cost 1.234567 euros."),
    ("It makes 5 mW.", "It makes 5 MW."),
    ("The line carries 100Mb/s.", "The line carries 100MB/s."),
    ("Profit was (£4m).", "Profit was £4m."),
    ("The water rose 6''.", "The water rose 6'."),
    ("Rooms 3—5 are shut.", "Rooms 3, 5 are shut."),
    ("Of the two hundred fifty were hurt.", "Of the two hundred, fifty were hurt."),
  )
  expect are_both_shown(changed, seen)
}

test "no two units are the same, even if only a capital tells them apart" {
  var units = List<Text>()
  for prefix in ["", "m", "M", "p", "P", "k", "K", "µ"] {
    for unit in ["W", "b", "B", "s", "S", "Wh", "bps", "Bps", "Ω"] { units.push("{prefix}{unit}") }
  }

  frame = each("It is 5_.", "It is 5 _ now.", "It is 1,500.5\u{a0}_.", "Five _, he said.", "5 (_)")
  expect_answer_key(units.join("\n"), frame)
}

test "nothing that's written around a figure to change it is lost" {
  forms = "_ (_) -_ +_ (-_) _' _'' _\" ._ _% (_%) <_ >_".split_text(" ")
  figure = each("4", "£4", "4,000", "4.5")
  expect_answer_key(forms.map(form => form.replace("_", figure)).join("\n"), "It was _ in all.")
}

test "two figures never run together, whatever mark is between them" {
  (first, second) = each(("two hundred", "fifty"), ("3", "5"))
  joined = Sentence("Of {first} {second} fell.")
  listed = Sentence("Of {first}, {second} fell.")
  var ignored = "", commas = ""
  for code in 0..0x2100 {
    mark = Char.of(u32(code)) else continue
    if mark.is_space() or mark == '\u{a0}' { continue }
    if Sentence("Of {first}{mark} {second} fell.").repeats(joined) { ignored.push_char(mark) }
    if Sentence("Of {first}{mark}{second} fell.").repeats(listed) { commas.push_char(mark) }
  }

  // After a digit a quote may be a unit, and between two a dash may make a range.
  expect (ignored, commas) == if first == "3" { ("", "") } else { ("\"'‘’“”", "—") }
}

test "a contraction is its verb and a \"not\", and never the verb alone" {
  regular = "is are was were has have had do does did could should would might must need ought dare"
  var key = "can\ncan't = cannot = can not\nwill\nwon't = will not\nshall\nshan't = shall not"
  for verb in regular.words() { key.add("\n{verb}\n{verb}n't = {verb} not") }
  written = key.replace("'", each("'", "’"))
  expect_answer_key(each(written, written.upper_ascii()), "We _ reopen.")
}

test "\"that\" counts straight after any way to write \"not\", and nowhere else" {
  denial = each("is not", "is NOT", "is “not”", "isn't", "isn’t", "ISN’T", "won’t", "cannot")
  that = each(" that", " That", " “that”", "\u{a0}that")
  key = """
    {denial} safe = that {denial} safe = {denial} safe that = {denial} the safe
    {denial}{that} safe = {denial} that safe = that {denial} that safe = {denial} that the safe
    {denial}, safe = {denial}, that safe
    {denial} that, safe
    {denial} very safe = {denial} very that safe
    is safe = is{that} safe
    is never safe = is never{that} safe
    """
  expect_answer_key(key, each("It _.", "Police said it _ at night.", "It _, police said."))
}

test "a word that turns or weakens a sentence is never dropped, or taken for another" {
  turns = """
    no not never none nobody nothing nowhere neither nor without barely hardly scarcely seldom
    rarely almost nearly only just even still yet already again once formerly supposedly apparently
    allegedly reportedly possibly probably perhaps maybe partly mostly less least more most over
    under too very quite so far few little a any but except unless if until against off non nope
    unlikely falsely wrongly
    """
  frame = each("_ the bridge is safe.", "The bridge is _ safe.", "The bridge is safe _.")
  expect_answer_key("the\n{turns.words().list().join("\n")}", frame)
}

test "house style makes only synonyms the same, and never a word and its opposite" {
  key = """
    said = says = say = stated
    denied
    claimed
    closed = shut
    open
    opened
    about = around = roughly = approximately
    exactly
    above
    below
    found = discovered
    lost
    began = started
    stopped
    bought = purchased
    sold
    told = advised
    banned
    homes = households
    people
    while = whilst
    until = till
    before
    after
    """
  expect_answer_key(key, "It was _ there.")
}
