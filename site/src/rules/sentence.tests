fn is_repeat(text: Str, seen: Str) -> Bool { Sentence(text).repeats(Sentence(seen)) }

fn are_distinct(a: Str, b: Str) -> Bool { not is_repeat(a, b) and not is_repeat(b, a) }

test "house style doesn't make a sentence new" {
  expect is_repeat("The bridge was shut, police say.", "The bridge was closed, police said.")
  expect is_repeat("Fourteen cracks were discovered.", "14 cracks were found.")
  expect is_repeat("It isn’t a £4m job.", "It is not a £4 million job.")
}

test "nor does moving a clause from one end to the other" {
  expect is_repeat("Police said that the road is closed.", "The road is closed, police said.")
  expect is_repeat("The road is closed, police said.", "Police said that the road is closed.")
}

test "cutting an aside makes a repeat, but adding one doesn't" {
  long = "The bridge, a city landmark, was closed to traffic on Tuesday."
  short = "The bridge was closed to traffic on Tuesday."
  expect is_repeat(short, long)
  expect not is_repeat(long, short)
}

test "a clause doesn't move in a sentence that has several" {
  seen = "After dark police closed the road near the weir."
  expect not is_repeat("Police closed the road, near the weir, after dark.", seen)
  expect not is_repeat("Near the weir, after dark, police closed the road.", seen)
}

test "the main part of a sentence isn't an aside" {
  expect are_distinct("Residents are wrong to think, it is unsafe.", "It is unsafe.")
}

test "a changed number is never a repeat" {
  expect are_distinct("Engineers found 14 cracks.", "Engineers found 23 cracks.")
  expect are_distinct("Engineers found two cracks.", "Engineers found three cracks.")
  expect are_distinct("It will cost £4 million.", "It will cost £4 billion.")
  expect are_distinct("It will cost £4m.", "It will cost $4m.")
  expect are_distinct("It fell to 3 degrees.", "It fell to -3 degrees.")
  expect are_distinct("It rose 1.5%.", "It rose 15%.")
  expect are_distinct("Fewer than 40 came.", "40 came.")
}

test "nor are the same numbers in other places" {
  expect are_distinct("3 were killed and 5 hurt.", "5 were killed and 3 hurt.")
  expect are_distinct("3 were killed and 5 hurt.", "3 were hurt and 5 killed.")
  expect are_distinct("3 people were killed and 5 were hurt.", "3 people were hurt.")
}

test "an added negation is never a repeat" {
  negated = each(
    "Ferries are not running.",
    "Ferries aren't running.",
    "Ferries are never running.",
    "Ferries are no longer running.",
    "No ferries are running.",
    "Ferries are hardly running.",
    "Ferries are running, not.",
    "Ferries are non-running.",
  )
  expect are_distinct(negated, "Ferries are running.")
}

test "a negation can be made by dropping a word" {
  expect are_distinct("There is a little hope.", "There is little hope.")
}

test "the same negation in another place is never a repeat" {
  expect are_distinct(
    "The road is not open but it is safe.",
    "The road is open but it is not safe.",
  )
  expect are_distinct("It did not close but the tunnel did open.", "It did not open.")
  expect are_distinct("No ferries are running.", "No, ferries are running.")
}

test "a negation that stands alone isn't one that denies what follows" {
  pause = each(", ", ". ", "... ", "! ", "; ", ": ", "—", " — ", "— ", " —", " (", ",” ", ",\u{a0}")
  expect are_distinct("No{pause}ferries are running.", "No ferries are running.")
  expect are_distinct("It isn’t{pause}ferries are running.", "It isn’t ferries are running.")
  expect are_distinct("Not that{pause}ferries are running.", "Not that ferries are running.")
}

test "a clause that ends in a negation can still be moved" {
  expect is_repeat(
    each("Police said it will not.", "Police said it won’t"),
    "It won’t, police said.",
  )
}

test "a number one isn't nobody" {
  expect are_distinct("No one is to blame.", each("No. 1 is to blame.", "No 1 is to blame."))
}

test "the same words can say something else" {
  expect are_distinct("Rovers beat United on Tuesday.", "United beat Rovers on Tuesday.")
  expect are_distinct("Residents fear the bridge is unsafe.", "The bridge is unsafe.")
  expect are_distinct(
    "The bridge will reopen today, if tests pass.",
    "The bridge will reopen today.",
  )
  expect are_distinct("The bridge is safe?", "The bridge is safe.")
}

// These two start from the written text, so they cover the reading of words, which isn't proved.
const report: List<Text> = ["On", "Tuesday,", "police", "said,", "the", "bridge", "closed."]

fn report_with(word: Str, at: u8) -> Text {
  place = Int(at) % (report.size + 1)
  "{report[..place].join(" ")} {word} {report[place..].join(" ")}"
}

test "any change to a number, anywhere in a sentence, is shown" (a: Int, b: Int, at: u8) {
  expect is_repeat(report_with("{a}", at), report_with(b.with_commas(), at)) == (a == b)
}

test "any negation, anywhere in a sentence, is shown" {
  negation = each("not", "NOT", "no", "never,", "(not)", "didn’t", "without", "“nobody”")
  expect are_distinct(report_with(negation, u8(each(0..8))), report.join(" "))
}

test "a pasted list of thousands of items is still matched" {
  list = "eggs, ".repeat(3000)
  expect is_repeat(list, list) and not is_repeat("{list} ham", list)
}
