import ./samples { Line, generated, sample }

fn verdict(text: Str, read: [Article], filed: Str = "18:00") -> Verdict {
  judge(Sentence(text), "Bridge", filed, read)
}

fn wire() -> Article {
  sample("wire", "The bridge is closed to traffic.\nEngineers found 14 cracks in the deck.")
}

const cracks = Source { article: "wire", position: 1 }

test "everything is fresh until something has been read" {
  expect verdict("The bridge is closed to traffic.", []) == :fresh
  expect verdict("A whale has been seen in the river.", [wire()]) == :fresh
  expect verdict("Divers found 3 bicycles in the river.", [wire()]) == :fresh
}

test "a repeat leads to the first place that she saw it" {
  text = "Engineers found fourteen cracks in the deck."
  expect verdict(text, [wire(), sample("post", text)]) == :repeat(cracks)
}

test "a near match says what changed" {
  (text, how) = each(
    ("Engineers found 23 cracks in the deck.", Change.figure),
    ("Engineers found no cracks in the deck.", Change.negation),
    ("Engineers found 14 deep cracks in the deck.", Change.wording),
    ("Engineers found 14 cracks in the deck in 2019.", Change.wording),
  )
  expect verdict(text, [wire()]) == :revised(cracks, how)
}

test "a version that was filed before hers is shown, but isn't a correction" {
  (text, how) = each(
    ("Engineers found 9 cracks in the deck.", Change.earlier_figure),
    ("Engineers found no cracks in the deck.", Change.earlier_negation),
  )
  expect verdict(text, [wire()], filed: "08:59") == :revised(cracks, how)
  expect verdict(text, [wire()], filed: "09:00").is_correction()
}

test "a figure is compared with the last one to be filed, whichever she read first" {
  late = sample("late", "Engineers found 23 cracks in the deck.", filed: "15:00")
  expect verdict("Engineers found 31 cracks in the deck.", each([late, wire()], [wire(), late]))
    == :revised(Source { article: "late", position: 0 }, :figure)
}

test "a sentence is a repeat just when the same facts were read" (
  line: Line,
  read: List<List<Line>>,
) {
  is_known = read.any(lines => lines.has(line))
  expect verdict(line.text(), generated(read)).is_new() == not is_known
}
