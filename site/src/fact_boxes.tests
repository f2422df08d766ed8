// A figure in a fact box stays with its label.
import test_tabs { css }
import ./own_articles { listing, open_story }

with test_tabs

test "figures that are swapped between two labels have changed, with or without full stops" {
  stop = each(".", "")
  tab = open_story(
    [
      "Deaths ¶ At least 12{stop} ¶ Injuries ¶ At least 34{stop}",
      "Deaths ¶ At least 34{stop} ¶ Injuries ¶ At least 12{stop}",
    ],
    read: ["A"],
  )
  expect listing(tab) == ["B reports", "2 new of 2 sentences", "2 changed figures"]
}

test "a figure that she has read under another label has changed" {
  box = "Deaths ¶ About 12. ¶ Missing ¶ About 20."
  tab = open_story([box, box.replace("12", "20")], read: ["A"])
  expect listing(tab) == ["B reports", "1 new of 2 sentences", "1 changed figure"]
  tab.click("B reports")
  expect tab.texts(css(".note .before")) == ["You read: Deaths About 12."]
}

test "a heading stays apart from a full sentence below it" {
  toll = "At least 12 people died in the crash."
  tab = open_story([toll, "Train crash ¶ {toll}"], read: ["A"])
  expect listing(tab) == ["B reports", "1 new of 2 sentences"]
}

test "an entry has at most five other words" {
  (entry, count) = each(
    ("At least 12 people so far.", "1 new of 1 sentence"),
    ("At least 12 local people so far.", "2 new of 2 sentences"),
  )
  expect listing(open_story(["Deaths ¶ {entry}"])) == ["A reports", count]
}
