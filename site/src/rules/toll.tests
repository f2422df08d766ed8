// The killed, the injured, the missing and the arrested are different counts.
import ./article { Article }
import ./change { Change }
import ./dating { traced }
import ./novelty { Verdict }
import ./ranking
import ./samples { sample }
import ./sentence { Sentence }
import ./updates

table Group | usual: Str | other: Str {
  killed    | "killed"   | "dead"
  injured   | "injured"  | "hurt"
  missing   | "missing"  | "unaccounted for"
  arrested  | "arrested" | "detained"
}

type People = Int where 0 <= it <= 3
data Tally { group: Group, people: People, is_reworded: Bool }

fn Tally.text(self) -> Text {
  amount = if @people == 0 { "no" } else { "{@people}" }
  "{amount} people were {if @is_reworded { @group.other } else { @group.usual }}"
}

fn reported(tallies: [Tally], between: Str = " and ") -> Text {
  "Police in Holbeck said on Monday night that {tallies.map(it => it.text()).join(between)}."
}

type Run = List<(Tally, Bool)> where it.size <= 8

// The date, the label and the note of each report on `group`. They're filed in order, and the Bool
// says that one has been read.
fn outcomes(run: Run, group: Group, is_alone: Bool) -> List<(Text, Verdict, Text?)> {
  var articles = List<Article>()
  for i, (tally, is_read) in run {
    if is_alone and tally.group != group { continue }
    articles.push(sample("{tally.group.name} {i} {is_read}", reported([tally]), filed: "{i}"))
  }

  edition = traced(articles)
  read = edition.filter(it => it.id.ends_with("true"))
  edition.filter(it => it.id.starts_with(group.name)).map(article => {
    date: Text = article.first_reported(article.body.sentences[0])
    note = updates.notes(article, edition, read)[0].map(it => copy it.article)
    (date, ranking.assess(article, read).verdicts[0], note)
  })
}

test "one count's dates, labels and notes are just as they'd be with no report of another" (
  run: Run,
  group: Group,
) {
  expect outcomes(run, group, false) == outcomes(run, group, true)
}

type Tallies = List<Tally> where 1 <= it.size <= 4

fn once_each(tallies: Tallies) -> List<Tally> { Map.of(tallies, it => (it.group, it)).values() }

test "a sentence corrects another just when a count that they both give is different" (
  first: Tallies,
  second: Tallies,
) {
  (before, after) = (once_each(first), once_each(second))
  between = each(" and ", ", ", "; ", ", while ")
  how = change.between(Sentence(reported(before, between)), Sentence(reported(after, between)))
  expect how.is_correction()
    == before.any(a => after.any(b => a.group == b.group and a.people != b.people))
}

test "a figure doesn't belong to a count that its clause only goes on to mention" {
  (text, how) = each(("15 people were hurt", Change.figure), ("2 were arrested", Change.wording))
  crash = "in the crash that killed the driver."
  expect change.between(Sentence("12 people were injured {crash}"), Sentence("{text} {crash}"))
    == how
}
