import ./samples { mill_a }

test "every field is needed, and spaces don't count as one" {
  blank = each("", "  ", "\n\t", "\u{a0}\u{feff}")
  expect Field.all.all(field => Details {}.fault(field) == :missing)
  expect Details { ..mill_a, text: blank }.fault(:text) == :missing
  expect mill_a.is_valid() and not Details { ..mill_a, outlet: blank }.is_valid()
}

test "the limits are in characters, and not in bytes" {
  letter = each("a", "é", "🔥")
  (name, headline, text) = (letter.repeat(40), letter.repeat(200), letter.repeat(20_000))
  expect Details { ..mill_a, story: name, outlet: name, headline, text }.is_valid()
  over = Details { story: "{name}.", outlet: "{name}.", headline: "{headline}.", text: "{text} " }
  expect [Field.story, :outlet, :headline, :text].filter_map(field => over.fault(field))
    == [:too_long(41), :too_long(41), :too_long(201), :too_long(20_001)]
}

test "a date and a time have to be real, and written so that they sort" {
  expect Details { date: each("2027-02-29", "12027-01-04", "2027-1-4") }.fault(:date) == :malformed
  expect Details { time: each("24:00", "6:10", "06:10:30") }.fault(:time) is not none
  expect Details { ..mill_a, date: "0001-01-01", time: "00:00" }.is_valid()
}

test "names lose their stray spaces, and the text doesn't" {
  typed = Details { story: " mill \u{a0}FIRE", outlet: "Wire ", headline: "A  fire", text: " A. " }
  expect typed.tidied()
    == Details { story: "mill FIRE", outlet: "Wire", headline: "A fire", text: " A. " }
}

test "only capitals and spacing are ignored in a story's name" {
  expect is_same_story("Café fire", each(" café  FIRE", "CAFÉ\u{a0}FIRE", "Caféfire"))
  expect not is_same_story("Café fire", each("Cafe fire", "Café fires", "Café-fire"))
}
