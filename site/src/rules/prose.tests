fn split(text: Str) -> List<List<Text>> {
  paragraphs(text).map(paragraph => paragraph.map(sentence => sentence.text))
}

test "text is split into paragraphs and sentences" {
  expect split("It shut. Why? 14 cracks!\n\n“It is safe.” He left")
    == [["It shut.", "Why?", "14 cracks!"], ["“It is safe.”", "He left"]]
  expect split(" \n").is_empty()
}

test "not every full stop ends a sentence" {
  text = each("Dr. J. Okafor paid £1.5m.", "It shut at 5 a.m. today.", "Take the No. 9 bus.")
  expect split(text) == [[text]]
}

test "no word is lost" (text: Text) {
  kept = split(text).map(paragraph => paragraph.join(" ")).join(" ")
  expect kept.words().list() == text.words().list()
}

test "invisible characters from a paste are kept, and don't make a sentence new" {
  expect split("\u{feff}") == [["\u{feff}"]]
  expect paragraphs("\u{feff}It cost £4\u{a0}million.\r\n")[0][0].repeats(Sentence("It cost £4m."))
}
