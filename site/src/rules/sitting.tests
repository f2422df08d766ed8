import ./samples { sample }

// Each of these takes 22 seconds.
fn day() -> List<Article> {
  [sample("a", "Ferries are free."), sample("b", "Buses run late.")]
}

test "time that's spent is taken off, and comes back if the article is marked unread" {
  var sitting = Sitting { minutes: 1 }
  sitting.finish("a", 20)
  sitting.finish("a", 50)
  read = day()[..1]
  expect sitting.seconds_left(read) == 10 and sitting.remaining(day(), read).is_empty()
  expect sitting.seconds_left([]) == 60 and sitting.remaining(day(), []).size == 2
}

test "a skipped article isn't proposed" {
  expect Sitting { skipped: ["a"] }.remaining(day(), []).map(it => it.article.id) == ["b"]
}
