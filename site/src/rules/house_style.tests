// These start from the written text, and try to get two things that differ read as the same.
import ./samples { is_hidden }
import ./sentence { Sentence }

// Each line of `key` has the ways to write one thing, with " = " between them. Put in place of the
// "_" in `frame`, each has to repeat the others on its line, and none on any other line.
fn expect_answer_key(key: Str, frame: Str) {
  var written = List<(Int, Sentence)>()
  for line, ways in key.lines() {
    for way in ways.split_text(" = ") { written.push((line, Sentence(frame.replace("_", way)))) }
  }

  for (line, sentence) in written {
    repeated = written.filter(other => sentence.repeats(other.1)).map(other => other.1.text)
    expect repeated == written.filter(other => other.0 == line).map(other => other.1.text)
  }
}

test "each number up to ninety-nine is the same as its digits, and no other number" {
  units = "one two three four five six seven eight nine".split_text(" ")
  teens = "ten eleven twelve thirteen fourteen fifteen sixteen seventeen eighteen nineteen"
  var names: List<Text> = ["zero"]
  for name in units + teens.split_text(" ") { names.push(name) }
  for tens in "twenty thirty forty fifty sixty seventy eighty ninety".words() {
    names.push(tens)
    for unit in units { names.push("{tens}-{unit}") }
  }

  expect_answer_key(List.filled_by(100, n => "{n} = {names[n]}").join("\n"), "It took _ days.")
}

test "a sum keeps its currency and its scale" {
  key = """
    £4m = £4M = £4 million
    £4bn = £4BN = £4 billion
    £4.5m = £4.5 million
    £45m = £45 million
    £4,500bn = £4500 billion
    £4 = £4,
    £4k
    £4tn
    £4 thousand
    £4 trillion
    £4,000 = £4000
    £4.000
    4m
    4bn
    4 million = four million
    4 billion = four billion
    4 = four
    4% = 4 percent = 4 per cent = four per cent
    4 percentage points
    0.4%
    -4%
    """
  expect_answer_key(key.replace("£", each("£", "$", "€")), "It cost _ in all.")
  expect_answer_key("£4m\n$4m\n€4m\n¥4m\nA$4m\n4m", "It cost _ in all.")
}

test "no two amounts in words are the same" {
  amounts = """
    1 2 3 4 10 12 20 21 100 1000 1st 2nd 3rd 21st a an half quarter once twice thrice double triple
    pair couple dozen dozens score scores tens hundred hundreds thousand thousands million millions
    billion billions trillion trillions first second third fourth fifth sixth seventh eighth ninth
    tenth eleventh twelfth twentieth twenty-first twenty-ten twenty-zero ten-one two-thirds nil few
    several some many most all both each every
    """
  expect_answer_key(amounts.words().list().join("\n"), "It was _ of them.")
}

test "a mark that changes a figure is never lost" {
  (changed, seen) = each(
    ("It fell to —3 degrees.", "It fell to 3 degrees."),
    ("It fell to “—3 degrees”.", "It fell to 3 degrees."),
    ("The water is 6’ deep.", "The water is 6” deep."),
    ("The water rose 6'.", "The water rose 6\"."),
    ("It cost 1234,567 euros.", "It cost 1,234,567 euros."),
    ("It cost 1.234,567 euros.", "It cost 1.234567 euros."),
  )
  expect not is_hidden(changed, seen) and not is_hidden(seen, changed)
}
