// What she reads on one story says nothing about another, however alike their sentences are.
import test_tabs { css }
import ./own_articles { fill_in, listing, open_with }
import ./rules/details { Details }
import ./rules/samples { report }
import ./views/audit { update_notes }

with test_tabs

const fire_text = "A fire broke out at the mill. No one was injured. Two homes were evacuated."
const flood_text = "The river burst its banks. No one was injured. Nine homes were evacuated."

const fire = report("Mill fire", "Wire", "04 21:30", fire_text)
const flood = report("Flood", "Post", "05 08:00", flood_text)
const brief = report("Flood", "Herald", "05 09:00", "No one was injured.")

test "reading about the fire dims, labels and hides nothing on the flood" {
  tab = open_with([Details { ..fire, date: each("2027-01-04", "2027-01-06") }, flood, brief])
  tab.click("Mark read: Wire reports")
  expect listing(tab)
    == ["Post reports", "3 new of 3 sentences", "Herald reports", "1 new of 1 sentence"]
  expect tab.attribute(css(".tower[href='/articles/mine-1']"), "data-tip")
    == "Post: Post reports (3 new)"
  tab.click("Post reports")
  expect tab.count(css("mark.fresh")) == 3 and tab.count(css("a.repeat, .note, .update")) == 0

  tab.click("Mark as read")
  expect listing(tab) == [] and tab.is_visible("1 article with nothing to add")
  tab.visit("/articles/mine-2")
  tab.click(css("a.repeat"))
  expect tab.texts(css("h1, #spotlight")) == ["Post reports", "No one was injured."]
}

test "a reading list times and forecasts each story by itself" {
  tab = open_with([fire, flood])
  tab.click("Reading list")
  tab.click("2 min")
  expect tab.texts(css(".step h2, .time")) == ["Wire reports", "26 s", "Post reports", "26 s"]
  expect tab.texts(css(".forecast, .flag")) == ["0 repeats once you’ve read those above"]
}

test "an article that's moved keeps its mark, and counts in its new story alone" {
  tab = open_with([fire, flood])
  tab.click("Mark read: Wire reports")
  for (id, story, expected) in [
    ("mine-1", "Mill fire", "2 new of 3 sentences, 1 changed figure"),
    ("mine-0", "Old mill", "3 new of 3 sentences"),
  ] {
    tab.visit("/articles/{id}/edit")
    tab.type("Story", story)
    tab.press("escape")
    tab.click("Save")
    tab.click("News")
    expect tab.texts(css(".read a")) == ["Wire reports"]
    expect listing(tab).join(", ") == "Post reports, {expected}"
  }
}

test "a text that she has read is new again when she adds it under another story" {
  tab = open_with([fire])
  tab.click("Mark read: Wire reports")
  tab.click("Add an article")
  fill_in(tab, Details { ..flood, text: fire_text })
  tab.click("Add it")
  expect tab.texts(css(".receipt")) == ["Added Post reports. It has 3 new of 3 sentences."]
}

test "she's told of a later figure even if she has read its words on another story" {
  nine = "Nine homes were evacuated."
  tab = open_with([flood, fire, report("Mill fire", "Herald", "05 09:00", nine)])
  tab.click("Mark read: Post reports")
  note = "Later changed | {nine} | Herald, 5 January 2027, 09:00"
  tab.click("Reading list")
  expect tab.texts(css(".current h2")) == ["Wire reports"] and update_notes(tab) == [note]
  tab.click("Mark read and go on")
  tab.click("Skip it")
  expect update_notes(tab, scope: ".changed-since") == [note]
}
