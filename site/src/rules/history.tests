import ./samples { sample }

test "articles come back once each, in the order that they were read" {
  edition = [sample("a", ""), sample("b", ""), sample("c", "")]
  history = History { ids: ["c", "gone", "a", "c"] }
  expect history.articles(edition).map(article => article.id) == ["c", "a"]
}

test "marking twice is the same as marking once, and can be undone" {
  var history = History {}
  for id in ["a", "b", "a"] { history.mark_read(id) }
  expect history.ids == ["a", "b"]
  history.mark_unread("a")
  expect history.ids == ["b"]
}

test "a mark is for one text of an article, and not for whatever is at its address" {
  edited = Article { ..sample("a", ""), text_id: "a, second text" }
  expect History { ids: ["a"] }.articles([edited]).is_empty()
}
