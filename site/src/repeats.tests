// What may be moved or cut in a sentence that still counts as a repeat.
import test_tabs
import ./own_articles { listing, open_story }

with test_tabs

test "the fact is new after the accusation" {
  seen = each("The mayor, critics say, took a bribe.", "The mayor took a bribe, his rival said.")
  tab = open_story([seen, "The mayor took a bribe."], read: ["A"])
  expect listing(tab) == ["B reports", "1 new of 1 sentence"]
}

test "another aside can still be cut, and a source can still be moved" {
  (seen, text) = each(
    ("The mayor, Tobias Wren, has called a meeting.", "The mayor has called a meeting."),
    ("The line is closed, police said.", "Police said the line is closed."),
  )
  tab = open_story([seen, text], read: ["A"])
  expect listing(tab) == [] and tab.is_visible("1 article with nothing to add")
}

test "nothing is cut from a sentence of more than twelve clauses" {
  (start, shown) = each(("ladders", ""), ("ladders, axes", "B reports, 1 new of 1 sentence"))
  rest = "lamps, pumps, saws, jacks, tents, boots, masks, maps, flares, radios and food."
  tab = open_story(
    ["Crews brought {start}, ropes, {rest}", "Crews brought {start}, {rest}"],
    read: ["A"],
  )
  expect listing(tab).join(", ") == shown
  expect tab.is_visible("1 article with nothing to add") == shown.is_empty()
}
