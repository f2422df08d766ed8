import ./samples { Line, generated, sample }

fn ids(entries: [Entry]) -> List<Text> { entries.map(entry => entry.article.id) }

fn morning() -> List<Article> {
  [
    sample("wire", "The bridge is closed. Engineers found 14 cracks. Ferries are free."),
    sample("copy", "The bridge is shut. Ferries are free."),
    sample("padded", "The bridge is closed. Buses are late."),
    sample("brief", "Trains are full."),
    sample("feature", "It opened in spring. A duke cut the ribbon. Crowds cheered. Bands played."),
    sample("update", "The bridge is closed. Engineers found 23 cracks. Shops are quiet."),
  ]
}

test "before anything is read, the longest article leads" {
  ranking = rank(morning(), [])
  expect ids(ranking.listed) == ["feature", "wire", "update", "copy", "padded", "brief"]
  expect ranking.hidden.is_empty()
}

test "reading hides the copy, raises the changed figure, and breaks ties by fewer repeats" {
  ranking = rank(morning(), morning()[..1])
  expect ids(ranking.listed) == ["update", "feature", "brief", "padded"]
  expect ranking.listed.map(entry => entry.new_count()) == [2, 4, 1, 1]
  expect ranking.listed.map(entry => entry.score()) == [5, 4, 1, 1]
  expect ids(ranking.hidden) == ["copy"]
}

test "there may be nothing to rank" {
  expect rank([], morning()) == Ranking { listed: [], hidden: [] }
  expect rank(morning(), morning()) == Ranking { listed: [], hidden: [] }
}

test "each article is read, listed or hidden" (drafts: List<List<Line>>, how_many: u8) {
  articles = generated(drafts)
  read = articles[..min(Int(how_many) % 4, articles.size)]
  ranking = rank(articles, read)
  placed = read.map(article => article.id) + ids(ranking.listed) + ids(ranking.hidden)
  expect placed.sorted() == articles.map(article => article.id).sorted()
}

test "a figure that she has a later version of keeps an article listed, but doesn't raise it" {
  late = sample(
    "late",
    "The bridge is shut. Engineers found 31 cracks. Ferries are free.",
    filed: "20:00",
  )
  expect rank(morning()[..1], [late]).listed.map(entry => entry.score()) == [1]
}
