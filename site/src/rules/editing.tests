import ./samples { clipped, mill_a, mill_b }

test "only a changed text takes an article away from its read mark" {
  (field, value) = each(
    (Field.story, "Flood"),
    (Field.outlet, "Post"),
    (Field.headline, "Blaze"),
    (Field.date, "2027-01-03"),
    (Field.time, "01:00"),
    (Field.text, "{mill_a.text} "),
  )
  saved = clipped([mill_a])[0]
  typed = mill_a.having(field, value)
  text_id = if field == :text { "new" } else { copy saved.text_id }
  expect edited(saved, Edit { opened: mill_a, typed }, [], "new")
    == Clipping { ..saved, details: typed, text_id }
}

test "another tab's changes are kept, and clash only where she changed the field another way" {
  theirs = Details { ..mill_a, outlet: "Post", headline: "Blaze", text: "It's out." }
  typed = Details { ..mill_a, outlet: "Post", headline: "Inferno", time: "01:00" }
  change = Edit { opened: mill_a, typed }
  expect change.applied_to(theirs) == Details { ..typed, text: "It's out." }
  expect change.clashes(theirs) == [:headline] and change.clashes(mill_a) == []
}

test "a story can be respelled only while it has one article" {
  own = clipped([mill_a, mill_b])
  change = Edit { opened: mill_a, typed: Details { ..mill_a, story: "Mill Fire" } }
  expect edited(own[0], change, own[1..], "new").details.story == "Mill fire"
  expect edited(own[0], change, [], "new").details.story == "Mill Fire"
}
