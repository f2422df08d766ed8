import ./dating { traced }
import ./samples { Line, sample }

fn described(update: Update) -> Text {
  how = if update.is_reversal() { "reversed" } else { "changed" }
  "{how}: {update.latest.text} {update.article}#{update.position} {update.filed}"
}

// What became of the first article's first sentence.
fn outcome(articles: [Article]) -> Text {
  edition = traced(articles)
  update = latest_version(edition[0].body.sentences[0], edition[0], edition) else return "stands"
  described(update)
}

fn cracks(count: Str, filed: Str, topic: Str = "Bridge") -> Article {
  sample("at {filed}", "Engineers found {count} cracks in the deck.", filed: filed, topic: topic)
}

test "a later figure or negation overtakes a sentence, and other wording doesn't" {
  (text, expected) = each(
    ("Engineers found 23 cracks in the deck.", "changed"),
    ("Engineers found no cracks in the deck.", "reversed"),
    ("Engineers found fourteen cracks in the deck.", "stands"),
    ("Engineers found 14 deep cracks in the deck.", "stands"),
    ("Engineers found 14 cracks in the deck in 2019.", "stands"),
    ("The count has risen to 23.", "stands"),
  )
  expect outcome([cracks("14", "09:00"), sample("late", text, filed: "09:01")]).cut(':').0
    == expected
}

test "nor does one that's as old or older, or is on another story" {
  other = each(cracks("23", "08:59"), cracks("23", "09:00"), cracks("23", "10:00", topic: "Pier"))
  expect outcome([cracks("14", "09:00"), other]) == "stands"
}

test "versions go by their first reports, however late they're repeated" {
  day = [cracks("31", "14:00"), cracks("23", "15:00"), cracks("23", "10:00"), cracks("14", "09:00")]
  expected = "changed: Engineers found 31 cracks in the deck. at 14:00#0 14:00"
  expect outcome([cracks("14", "16:00")] + day) == expected
  expect outcome([cracks("thirty-one", "17:00")] + day) == "stands"
}

test "the first report is quoted, even if only a shorter copy of it is close enough to match" {
  long = "The bridge, which has stood there many years, is now open to cars and vans."
  articles = [
    sample("first", "The bridge is not open to cars.", filed: "09:00"),
    sample("copy", "The bridge is now open to cars and vans.", filed: "11:00"),
    sample("long", "It rained. {long}", filed: "10:00"),
  ]
  expect outcome([articles[0], articles[2]]) == "stands"
  expect outcome(articles) == "reversed: {long} long#1 10:00"
}

test "of two versions that were reported together, the closer is taken" {
  late = "The toll for vans is £5 at night. The toll for cars is £4 at night."
  expect outcome([
    sample("early", "The toll for cars is £3 at night."),
    sample("late", late, filed: "10:00"),
  ]) == "changed: The toll for cars is £4 at night. late#1 10:00"
}

type Draft = List<Line> where it.size <= 4
type Drafts = List<Draft> where it.size <= 6

// The position of the draft that each line is dated with. That's the first to have it, unless it
// goes back to the count of an older line, which another has changed without reversing it.
fn dates_of(drafts: [Draft]) -> Map<Line, Int> {
  var dates = Map<Line, Int>()
  for at, lines in drafts {
    known = dates.keys().map(line => (line, dates[line]))
    for line in lines.filter(it => not dates.has(it)) {
      alike = known.filter(((other, _)) => other.is_negated == line.is_negated)
      changed = alike.filter(((other, date)) => {
        other.count == line.count and alike.any(it => it.0.count != line.count and it.1 > date)
      })

      dates[line] = changed.map(it => it.1).min() else at
    }
  }

  dates
}

// Any two lines are close enough to match. The articles are filed in the order of their ids.
test "the latest version is the last new line to differ in its figure or its negation" (
  drafts: Drafts,
) {
  edition = traced(List.filled_by(drafts.size, i => {
    sample("{i}", drafts[i].map(line => line.text()).join(" "), filed: i.zero_pad(6))
  }))

  dates = dates_of(drafts)
  for i, draft in drafts {
    for position, line in draft {
      sentence = edition[i].body.sentences[position]
      expect edition[i].first_reported(sentence) == dates[line].zero_pad(6)
      differing =
        dates.keys().filter(it => (it.count, it.is_negated) != (line.count, line.is_negated))
      expected = differing.map(it => dates[it]).filter(date => date > dates[line]).max()
      update = latest_version(sentence, edition[i], edition.reversed())
      expect update.map(it => it.article) == expected.map(at => "{at}")
    }
  }
}

test "a sentence has a note unless it's dimmed, or she has read its latest version anywhere" {
  edition = traced([
    cracks("14", "09:00"),
    cracks("fourteen", "10:00"),
    cracks("23", "11:00"),
    cracks("31", "12:00"),
    cracks("thirty-one", "13:00"),
  ])
  expect notes(edition[0], edition, []).map(it => it?.filed) == ["12:00"]
  has_note = [1, 2, 3, 4].map(i => notes(edition[0], edition, edition[i..=i])[0] is not none)
  expect has_note == [false, true, false, false]
}

test "a latest version is given once, however many of her sentences it overtook" {
  edition = traced([cracks("14", "09:00"), cracks("23", "10:00"), cracks("31", "11:00")])
  expect changed_since(edition[..2], edition, edition[..2]).map(it => it.filed) == ["11:00"]
  expect changed_since(edition[..2], edition, edition).is_empty()
  expect changed_since([], edition, edition[..2]).is_empty()
}
