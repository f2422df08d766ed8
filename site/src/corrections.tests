// Which report corrects which: only one on the same fact does, and only if its figure is the newer.
import test_tabs { BrowserTab, css }
import ./own_articles { later_notes, listing, open_story, open_with, remove_at }
import ./rules/details { Details }
import ./rules/samples { derailed, report }
import ./views/audit { update_notes }

with test_tabs

const injured = "Police said 12 people were injured."
const injured_15 = injured.replace("12", "15")
const killed = "Police said 2 people were killed."

fn changed_to(text: Str) -> Text { "Later changed | {text} | B, 5 January 2027, 01:00" }

test "the number killed isn't the latest version of the number injured" {
  tab = open_story([injured, injured_15, killed])
  expect later_notes(tab, ["A", "B", "C"]) == [changed_to(injured_15), "", ""]
}

test "reading it makes neither count of the injured an earlier version" {
  tab = open_story([injured, injured_15, killed], read: ["C"])
  expect listing(tab) == ["A reports", "1 new of 1 sentence", "B reports", "1 new of 1 sentence"]
  expect later_notes(tab, ["A", "B"]) == [changed_to(injured_15), ""]
}

test "nor is it a changed figure" {
  expect listing(open_story([injured, injured_15, killed], read: ["A"])) == [
    "B reports", "1 new of 1 sentence", "1 changed figure",
    "C reports", "1 new of 1 sentence",
  ]
}

test "the injured are still changed in other words, or beside the killed" {
  text =
    each("Police said 15 people were hurt.", "Police said 15 people were injured and 2 killed.")
  expect later_notes(open_story([injured, text]), ["A"]) == [changed_to(text)]
}

test "a word that names no count may be about the injured too" {
  text = injured_15.replace("injured", each("wounded", "harmed"))
  expect listing(open_story([injured, text], read: ["A"]))
    == ["B reports", "1 new of 1 sentence", "1 changed figure"]
}

test "sentences on different counts are compared only if neither has a figure" {
  (seen, text, note) = each(
    (
      "The driver was killed in the crash.",
      "The driver was hurt in the crash.",
      "Different wording",
    ),
    ("Two drivers were killed in the crash.", "Three drivers were hurt in the crash.", ""),
  )
  tab = open_story([seen, text], read: ["A"])
  expect listing(tab) == ["B reports", "1 new of 1 sentence"]
  tab.click("B reports")
  expect tab.texts(css(".note b, .update b")).join("; ") == note
}

const unsafe = "The tap water in Holbeck is not safe to drink."
const unusable = "The tap water in Holbeck is not safe to drink and should not be used."
const charged = "The driver has been charged with manslaughter."

test "a report that agrees and says more is new, and reverses nothing" {
  (first, second) = each(
    (unsafe, unusable),
    (unusable, unsafe),
    (charged, "The driver has been charged with manslaughter, which he denies."),
  )
  tab = open_story([first, second])
  expect later_notes(tab, ["A", "B"]) == ["", ""]
  tab.click("Mark read: A reports")
  expect listing(tab) == ["B reports", "1 new of 1 sentence"]
}

test "a negation of what was said still reverses it" {
  (first, second) = each(
    ("The tap water in Holbeck is safe to drink.", unusable),
    ("The bridge is safe.", "It is not true that the bridge is safe."),
  )
  tab = open_story([first, second])
  expect later_notes(tab, ["A"]) == ["Later reversed | {second} | B, 5 January 2027, 01:00"]
  tab.click("Mark read: A reports")
  expect listing(tab) == ["B reports", "1 new of 1 sentence", "1 reversal"]
}

const wire = report("Crash", "Wire", "04 21:30", derailed)
const herald = report("Crash", "Herald", "05 07:00", derailed.replace("34", "52"))
const post = report("Crash", "Post", "05 08:00", derailed.replace("outside", "near"))

const to_52 = "Later changed | {herald.text} | Herald, 5 January 2027, 07:00"

fn expect_52_to_be_the_latest(tab: BrowserTab) {
  expect later_notes(tab, ["Wire", "Herald", "Post"]) == [to_52, "", to_52]
  tab.click("Mark read: Herald reports")
  expect listing(tab) == [
    "Wire reports", "1 new of 1 sentence", "1 earlier version",
    "Post reports", "1 new of 1 sentence", "1 earlier version",
  ]
  tab.click("Reading list")
  expect tab.is_visible("What’s left is mostly earlier versions of what you’ve read.")
}

test "an old figure with a word changed, a dateline or a source is an earlier version" {
  text = each(
    copy post.text,
    "HOLBECK, Jan 5 (Wire) - {derailed}",
    "Holbeck, Jan 5 (Wire) - {derailed}",
    derailed.replace(".", ", police said."),
  )
  expect_52_to_be_the_latest(open_with([wire, herald, Details { ..post, text }]))
}

test "the order of adding makes no difference" {
  var all: List<Details> = [wire, herald, post]
  all.swap(0, each(0..3))
  all.swap(1, each(1..3))
  expect_52_to_be_the_latest(open_with(all))
}

test "the reprint is still new, and is the latest once nothing shows that its figure came first" {
  tab = open_with([wire, herald, post])
  tab.click("Mark read: Wire reports")
  expect listing(tab) == [
    "Herald reports", "1 new of 1 sentence", "1 changed figure",
    "Post reports", "1 new of 1 sentence",
  ]
  tab.click("Post reports")
  expect tab.texts(css(".note b")) == ["Different wording"] and update_notes(tab) == [to_52]
  remove_at(tab, "/articles/mine-0")
  expect later_notes(tab, ["Herald", "Post"])
    == ["Later changed | {post.text} | Post, 5 January 2027, 08:00", ""]
}

test "a third figure in the reprint's words is the latest" {
  gazette = report("Crash", "Gazette", "05 10:00", post.text.replace("34", "60"))
  to_60 = "Later changed | {gazette.text} | Gazette, 5 January 2027, 10:00"
  expect later_notes(open_with([wire, herald, post, gazette]), [
    "Wire", "Herald", "Post", "Gazette",
  ]) == [to_60, to_60, to_60, ""]
}

test "a figure between two that she has read is an earlier version, whoever gave the last" {
  last = derailed.replace("34 people", each("60 people, police said", "60 people"))
  tab = open_story([derailed, herald.text, last], read: ["A", "C"])
  expect listing(tab) == ["B reports", "1 new of 1 sentence", "1 earlier version"]
  tab.click("B reports")
  expect tab.texts(css(".note .before")) == ["You read: {last}"]
  tab.click("Reading list")
  expect tab.count(css(".step")) == 0
}

test "an earlier version is shown beside the last that she has read, in whatever order" {
  texts = ["34 people", "52 people", "60 people, police said", "71 people, doctors said"].map(
    toll => derailed.replace("34 people", toll)
  )
  tab = open_story(texts.map(it => it[..]), read: each(["A", "C", "D"], ["D", "C", "A"]))
  expect listing(tab) == ["B reports", "1 new of 1 sentence", "1 earlier version"]
  tab.click("B reports")
  expect tab.texts(css(".note b, .note .before")) == ["Earlier figure", "You read: {texts[3]}"]
  expect update_notes(tab) == []
}

test "a later report on something else doesn't make a correction look old" {
  north = "The northbound line will reopen at 6 on Tuesday."
  south = "The southbound line will reopen at 9 on Tuesday."
  tab = open_story([north, north.replace("6", "7"), south], read: ["A", "C"])
  expect listing(tab) == ["B reports", "1 new of 1 sentence", "1 changed figure"]
  tab.click("B reports")
  expect tab.texts(css(".note .before")) == ["You read: {north}"]
  tab.click("Reading list")
  expect tab.texts(css(".step h2")) == ["B reports"]
}

test "a road that shuts can open again" {
  tab = open_story(["The road is open.", "The road is not open.", "The road is open again."])
  expect later_notes(tab, ["B", "C"])
    == ["Later reversed | The road is open again. | C, 5 January 2027, 02:00", ""]
}

test "a report that had no figure makes none an old one" {
  vague = "Engineers found cracks in the deck."
  latest = vague.replace("cracks", "23 cracks")
  tab = open_story([vague, vague.replace("cracks", "14 cracks"), latest])
  expect later_notes(tab, ["B", "C"]) == ["Later changed | {latest} | C, 5 January 2027, 02:00", ""]
}
