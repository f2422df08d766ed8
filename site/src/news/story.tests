const top = "Big Bridge\n\nshut: It is shut.\n\n== The Post | 06:05 | Shut!\n"

test "an article is put together from shared copy and its own sentences" {
  [article] = articles(top + "\{shut} We saw it.\nIt rained.\n") else panic("one article")
  expect (article.id, article.topic) == ("big-bridge-the-post", "Big Bridge")
  expect (article.outlet, article.filed, article.headline) == ("The Post", "06:05", "Shut!")
  expect article.body.sentences.map(s => s.text) == ["It is shut.", "We saw it.", "It rained."]
  expect article.body.paragraphs.map(p => (p.start, p.end)) == [(0, 2), (2, 3)]
}

test "a mistake in a file is reported" {
  expect articles(top + "\{open}") fails Mistake.unknown_label("open")
  expect articles("Bridge\n== The Post\nText.") fails Mistake.bad_heading("The Post")
}
