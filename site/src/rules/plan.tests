import ./samples { Line, generated, sample }

fn ids(entries: [Entry]) -> List<Text> { entries.map(entry => entry.article.id) }

// Every sentence has three words, and so takes 1.2 seconds if it's new.
fn morning() -> List<Article> {
  [
    sample("copy", "Bridge is shut. Ferries are free."),
    sample("wire", "Bridge is closed. Ferries are free. Buses run late. Found 14 cracks."),
    sample("update", "Bridge is closed. Found 23 cracks."),
    sample("whale", "Whale visits river. Crowds line wall."),
  ]
}

test "the list takes the fullest article first, and skips what that makes redundant" {
  steps = propose(morning(), [], 600)
  expect ids(steps) == ["wire", "update", "whale"]
  expect steps.map(seconds_to_read) == [25, 29, 23]
  expect steps.map(step => step.new_count()) == [4, 1, 2]
}

test "the time can be used to the second, and a shorter article fills a gap" {
  expect ids(propose(morning(), [], 54)) == ["wire", "update"]
  expect ids(propose(morning(), [], 53)) == ["wire", "whale"]
  expect propose(morning(), [], each(22, 0, -5)).is_empty()
}

test "what has been read is taken into account" {
  expect ids(propose(morning(), morning()[1..2], 600)) == ["update", "whale"]
  expect propose(morning(), morning(), 600).is_empty()
}

test "she isn't sent to an article just for a figure that has been overtaken" {
  late = sample("late", "Bridge is closed. Found 31 cracks.", filed: "20:00")
  expect ids(propose(morning(), [late], 600)) == ["whale", "wire"]
}

test "the list ends only when nothing new would fit" (drafts: List<List<Line>>, seconds: u8) {
  articles = generated(drafts)
  steps = propose(articles, [], seconds)
  left = seconds - steps.sum(seconds_to_read)
  rest = ranking.rank(articles, steps.map(step => step.article)).listed
  expect rest.all(entry => seconds_to_read(entry) > left)
}

test "reading the first article leaves the rest of the list as it was" (
  drafts: List<List<Line>>,
  seconds: u8,
) {
  articles = generated(drafts)
  steps = propose(articles, [], seconds)
  first = steps.first() else return
  expect propose(articles, [first.article], seconds - seconds_to_read(first)) == steps[1..]
}
