import ./article { shown_time }
import ./history { History }
import ./plan
import ./ranking { Entry }
import ./samples { Count, Line, clipped, mill_a, mill_b, mill_c, report }
import ./updates { Update }

fn outlets(all: [Details]) -> List<Text> { edition(clipped(all)).map(it => it.outlet) }

test "articles go by date and time, and then by the order of adding" {
  expect outlets([mill_c, mill_b, mill_a]) == ["Wire", "Herald", "Post"]
  twins = clipped(List.filled_by(12, i => Details { ..mill_a, outlet: "{12 - i}" }))
  expect ranking.rank(edition(twins.reversed()), []).listed.map(it => it.article.id)
    == twins.map(it => it.id)
}

test "what was reported first doesn't depend on the order of adding" {
  articles = edition(clipped(each([mill_a, mill_b, mill_c], [mill_c, mill_b, mill_a])))
  latest = articles.map(it => updates.notes(it, articles, []).filter_map(note => note?.position))
  expect latest == [[1, 2], [], [1]]
}

test "a story keeps the spelling that it has, even once its first article has gone" {
  own = clipped([mill_b, Details { ..mill_a, story: " mill  FIRE" }])
  expect edition(own[1..]).map(it => it.topic) == ["Mill fire"]
}

test "two tabs that begin a story at the same moment make one story" {
  own = [added(mill_a, [], "a"), added(Details { ..mill_b, story: "MILL FIRE" }, [], "b")]
  expect edition(own).map(it => it.topic) == ["Mill fire", "Mill fire"]
}

test "fifty identical articles are taken, but no more, and none that has a fault" {
  own = clipped(List.filled(50, mill_a))
  expect added(mill_b, own, "new") fails Refusal.full
  expect added(Details { ..mill_b, outlet: " " }, own[1..], "new") fails Refusal.invalid
}

test "her articles show their dates, and Port Averil's have none" {
  expect edition(clipped([mill_b])).map(it => shown_time(it.filed)) == ["5 January 2027, 06:10"]
  expect shown_time("0999-12-31 00:00") == "31 December 999, 00:00"
  expect shown_time("06:10") == "06:10" and shown_time("") == ""
}

type Story = fire | flood
type Lines = List<Line> where 1 <= it.size <= 3
data Draft { story: Story, lines: Lines, hour: Count, is_read: Bool }
type Drafts = List<Draft> where it.size <= 8

// All that the screens draw of the articles on the fire.
data Drawn {
  ranked: List<Entry>,
  planned: List<Entry>,
  notes: List<List<Update?>>,
  changed_since: List<Update>,
}

fn drawn(own: [Clipping], history: History) -> Drawn {
  articles = edition(own)
  read = history.articles(articles)
  ranked = ranking.rank(articles, read)
  on_fire = articles.filter(it => it.topic == "fire")
  Drawn {
    ranked: (ranked.listed + ranked.hidden).filter(it => it.article.topic == "fire"),
    planned: plan.propose(articles, read, 3600).filter(it => it.article.topic == "fire"),
    notes: on_fire.map(it => updates.notes(it, articles, read)),
    changed_since: updates.changed_since(on_fire, articles, read),
  }
}

test "a story's articles are just as they'd be if there were no other story" (drafts: Drafts) {
  own = clipped(drafts.map(draft => {
    text = draft.lines.map(line => line.text()).join(" ")
    report(draft.story.name, "Wire", "05 0{draft.hour}:00", text)
  }))

  var history = History {}
  for i, draft in drafts {
    if draft.is_read { history.mark_read(own[i].text_id) }
  }

  expect drawn(own, history) == drawn(own.filter(it => it.details.story == "fire"), history)
}

// Any two of these are close enough for a "Different wording" note, or only differ in a dateline.
table Wording | template: Str {
  plain       | "A train derailed outside Holbeck on Monday, injuring # people."
  reworded    | "A train derailed near Holbeck on Monday, injuring # people."
  datelined   | "HOLBECK, Jan 5 (Wire) - A train derailed outside Holbeck on Monday, injuring # people."
  prefaced    | "Holbeck, Jan 5 (Wire) - A train derailed outside Holbeck on Monday, injuring # people."
  sourced     | "A train derailed outside Holbeck on Monday, injuring # people, police said."
  cut         | "A train derailed outside Holbeck, injuring #."
}

data Toll { injured: Count, wording: Wording, added: u8 }
type Tolls = List<Toll> where it.size <= 9

fn Toll.sentence(self) -> (Count, Wording) {
  (@injured, if @wording == :datelined { :plain } else { @wording })
}

// The tolls are filed in order, an hour apart, and added in any order.
test "figures are older or newer by when they first appeared, however they're worded" (
  tolls: Tolls,
) {
  reports = List.filled_by(tolls.size, i => {
    text = tolls[i].wording.template.replace("#", "{tolls[i].injured}0")
    (tolls[i].added, report("Crash", "Wire", "05 0{i}:00", text))
  })

  articles = edition(clipped(reports.sorted_by(it => it.0).map(it => it.1)))
  appeared = tolls.map(toll => tolls.find_where(it => it.injured == toll.injured) else 0)
  newest = tolls[appeared.max() else return].injured

  for i, article in articles {
    note = updates.notes(article, articles, [])[0]
    expect (note is none) == (tolls[i].injured == newest)
    if note is some(update) { expect update.latest.text.contains("injuring {newest}0") }
    for known in 0..articles.size {
      entry = ranking.assess(article, articles[known..=known])
      expect (entry.superseded_count() == 1) == (appeared[i] < appeared[known])
      expect (entry.correction_count() == 1) == (appeared[i] > appeared[known])
      expect (entry.new_count() == 0) == (tolls[i].sentence() == tolls[known].sentence())
    }
  }
}
