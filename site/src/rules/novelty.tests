import ./samples { Line, generated, sample }

fn verdict(text: Str, read: [Article], filed: Str = "18:00") -> Verdict {
  sentence = Sentence(text)
  judge(Version { sentence, topic: "Bridge", reported: filed }, read)
}

fn wire() -> Article {
  sample("wire", "The bridge is closed to traffic.\nEngineers found 14 cracks in the deck.")
}

const cracks = Source { article: "wire", position: 1 }

test "everything is fresh until something has been read" {
  expect verdict("The bridge is closed to traffic.", []) == :fresh
  expect verdict("A whale has been seen in the river.", [wire()]) == :fresh
  expect verdict("Divers found 3 bicycles in the river.", [wire()]) == :fresh
}

test "a repeat leads to the first place that she saw it" {
  text = "Engineers found fourteen cracks in the deck."
  expect verdict(text, [wire(), sample("post", text)]) == :repeat(cracks)
}

test "a near match says what changed" {
  (text, how) = each(
    ("Engineers found 23 cracks in the deck.", Change.figure),
    ("Engineers found no cracks in the deck.", Change.negation),
    ("Engineers found 14 deep cracks in the deck.", Change.wording),
    ("Engineers found 14 cracks in the deck in 2019.", Change.wording),
  )
  expect verdict(text, [wire()]) == :revised(cracks, how)
}

test "a version that was filed before hers is shown, but isn't a correction" {
  (text, how) = each(
    ("Engineers found 9 cracks in the deck.", Change.earlier_figure),
    ("Engineers found no cracks in the deck.", Change.earlier_negation),
  )
  expect verdict(text, [wire()], filed: "08:59") == :revised(cracks, how)
  expect verdict(text, [wire()], filed: "09:00").is_correction()
}

test "a figure is compared with the last one to be filed, whichever she read first" {
  late = sample("late", "Engineers found 23 cracks in the deck.", filed: "15:00")
  expect verdict("Engineers found 31 cracks in the deck.", each([late, wire()], [wire(), late]))
    == :revised(Source { article: "late", position: 0 }, :figure)
}

test "a sentence is a repeat just when the same facts were read" (
  line: Line,
  read: List<List<Line>>,
) {
  is_known = read.any(lines => lines.has(line))
  expect verdict(line.text(), generated(read)).is_new() == not is_known
}

// Each has the words of the first, and perhaps a source, a qualifier or another clause.
table Telling | template: Str {
  plain       | "The _ line will reopen to freight trains at # on Tuesday."
  sourced     | "The _ line will reopen to freight trains at # on Tuesday, police said."
  attributed  | "The _ line will reopen to freight trains at # on Tuesday, according to staff."
  led         | "Police say that the _ line will reopen to freight trains at # on Tuesday."
  rough       | "The _ line will reopen to freight trains at about # on Tuesday."
  hopeful     | "Police say the _ line will reopen to freight trains at # on Tuesday if dry."
}

data Report { telling: Telling, is_read: Bool }
type Reports = List<Report> where it.size <= 6

// Each report is filed an hour after the last, and puts off the time by an hour.
fn told(telling: Telling, line: Str, hour: Int) -> Article {
  text = telling.template.replace("_", line).replace("#", "{hour + 1}")
  sample("{line} {hour}", text, filed: "{hour}")
}

fn verdict_on(article: Article, read: [Article]) -> Verdict {
  judge(version_of(article.body.sentences[0], article), read)
}

test "a figure is a correction just when she has read no later one, however they were told" (
  reports: Reports,
) {
  all = List.filled_by(reports.size, i => told(reports[i].telling, "northbound", i))
  read = all.filter(it => reports[it.filed.to_int() else panic("it's an hour")].is_read)
  for article in all.filter(it => not read.is_empty() and not read.has(it)) {
    later = read.filter(it => it.filed > article.filed)
    :revised(source, how) = verdict_on(article, read) else panic("it's close to them all")
    expect how == if later.is_empty() { Change.figure } else { Change.earlier_figure }
    expect later.is_empty() or later.any(it => it.id == source.article)
  }
}

test "a later report on something else leaves a correction as it was, however it's told" (
  own: Telling,
  other: Telling,
) {
  (first, second) = (told(own, "northbound", 0), told(own, "northbound", 1))
  line = each("southbound", "northbound branch", "old")
  expect verdict_on(second, [first, told(other, line, 2)]) == verdict_on(second, [first])
}

test "nor is a reversal a correction once she has read that it was undone" {
  read = [
    sample("first", "The road is open to cars.", filed: "09:00"),
    sample("last", "The road is open to cars, police said.", filed: "11:00"),
  ]
  expect verdict("The road is not open to cars.", read, filed: "10:00")
    == :revised(Source { article: "last", position: 0 }, :earlier_negation)
}
