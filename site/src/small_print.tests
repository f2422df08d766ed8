// Datelines, bylines, advertisements and credits aren't news.
import test_tabs { BrowserTab, css, open_tab }
import ./own_articles {
  add_each, fill_in, headlines, later_notes, listing, open_story, open_with, typed,
}
import ./rules/details { Details }
import ./rules/samples { derailed, report }

with test_tabs

const derailed_52 = derailed.replace("34", "52")
const closed = "The line will stay closed until Thursday."
const credit = "(Reporting by Ann Lee; Editing by Tom Ward)"

fn crash(outlet: Str, filed: Str, paragraphs: [Text]) -> Details {
  report("Crash", outlet, filed, paragraphs.join("\n\n"))
}

const wire = crash("Wire", "04 21:30", ["HOLBECK, Jan 4 (Wire) - {derailed}", closed, credit])

const herald = crash("Herald", "05 07:00", [
  "NORTH HOLBECK (Herald) — {derailed_52}",
  "ADVERTISEMENT",
  "The driver is in hospital.",
])

const post =
  crash("Post", "05 08:00", ["By Joe Bell", "HOLBECK (Wire) – {derailed}", "Advertisement", closed])

fn shown(tab: BrowserTab) -> List<Text> {
  tab.texts(css(".copy small.small-print, .copy mark, a.repeat"))
}

test "small print isn't counted, quoted, charted or timed" {
  tab = open_tab("/")
  add_each(tab, [wire, post])
  expect listing(tab)
    == ["Wire reports", "2 new of 2 sentences", "Post reports", "2 new of 2 sentences"]
  expect tab.texts(css(".excerpt")) == [derailed, derailed]
  expect tab.attribute(css(".tower:last-child"), "data-tip") == "Post: Post reports (2 new)"
  tab.click("Plan my ten minutes")
  expect tab.texts(css(".step h2, .time")) == ["Wire reports", "27 s"]
  expect shown(tab) == ["HOLBECK, Jan 4 (Wire) -", derailed, closed, credit]
}

test "a reprint with other small print has nothing to add, and still shows it" {
  tab = open_with([wire, post])
  (first, second, address) =
    each((wire, post, "/articles/mine-1"), (post, wire, "/articles/mine-0"))
  tab.click("Mark read: {first.headline}")
  expect listing(tab) == [] and tab.is_visible("1 article with nothing to add")
  for sentence in [derailed, closed] {
    tab.visit(address)
    expect tab.texts(css("a.repeat")) == [derailed, closed] and tab.count(css("article mark")) == 0
    expect shown(tab).join(" ") == second.text.replace("\n\n", " ")
    tab.click(sentence)
    expect tab.texts(css("h1, #spotlight")) == [first.headline, sentence]
    expect tab.texts(css(".copy")).join(" ") == first.text.replace("\n\n", " ")
  }
}

test "a changed figure's note has no dateline" {
  tab = open_with([wire, herald])
  tab.click("Mark read: Wire reports")
  expect listing(tab) == ["Herald reports", "2 new of 2 sentences", "1 changed figure"]
  tab.click("Herald reports")
  expect tab.texts(css(".note .before")) == ["You read: {derailed}"]
  expect tab.texts(css("mark strong")) == ["52"]
}

test "a dateline's day isn't a changed figure" {
  gazette = report("Crash", "Gazette", "05 10:00", wire.text.replace("Jan 4", "Jan 5"))
  tab = open_with([wire, herald, gazette])
  to_52 = "Later changed | {derailed_52} | Herald, 5 January 2027, 07:00"
  expect later_notes(tab, ["Wire", "Herald", "Gazette"]) == [to_52, "", to_52]
}

test "sentences that only look like small print are highlighted whole" {
  sentences: List<Text> = [
    "Holbeck - a small town - has lost its railway.",
    "By evening the crowd had gone.",
    "Advertisement boards fell onto the track.",
  ]
  tab = open_with([crash("Echo", "05 11:00", sentences)])
  expect listing(tab) == ["Echo reports", "3 new of 3 sentences"]
  tab.click("Echo reports")
  expect tab.texts(css("mark.fresh")) == sentences and shown(tab) == sentences
}

test "news that only looks like a dateline stays in the list, and isn't dimmed" {
  (seen, text) = each(
    (
      "LEEDS - Two people died. ¶ YORK - Five people died.",
      "LEEDS - Five people died. ¶ YORK - Two people died.",
    ),
    (
      "SMITH (Lab) - 12,345 votes ¶ JONES (Con) - 12,301 votes",
      "JONES (Con) - 12,345 votes ¶ SMITH (Lab) - 12,301 votes",
    ),
    ("SMITH (Lab) - 12,345 votes", "JONES (Con) - 12,345 votes"),
    ("SENATE, 52-47-1 - The bill passed.", "SENATE, 60-39-1 - The bill passed."),
    ("SAFE - Tap water in Holbeck.", "UNSAFE - Tap water in Holbeck."),
    (
      "{derailed} ¶ NEXT HEARING, Jan 9 - Leeds Crown Court.",
      "{derailed} ¶ NEXT HEARING, Jan 16 - Leeds Crown Court.",
    ),
  )
  tab = open_story([seen, text], read: ["A"])
  expect headlines(tab) == ["B reports"]
  tab.click("B reports")
  expect tab.count(css(".small-print")) == 0
  expect tab.texts(css("a.repeat")).join("")
    == if text.starts_with(derailed) { derailed } else { "" }
}

test "a reprint has nothing to add under a dateline that has a date or an agency" {
  front = each(
    "HOLBECK, Jan 4 - ",
    "By Joe Bell ¶ HOLBECK (Wire) – ",
    "HOLBECK, England (AP) — ",
    "HOLBECK, England, Jan 5 (Wire) - ",
  )
  tab = open_story([derailed, front + derailed], read: ["A"])
  expect listing(tab) == [] and tab.is_visible("1 article with nothing to add")
}

test "bare capitals are part of their sentence" {
  tab = open_story([derailed, "{each("HOLBECK", "UNTRUE")} - {derailed}"], read: ["A"])
  expect listing(tab) == ["B reports", "1 new of 1 sentence"]
}

test "a later figure is quoted with the bare capitals before it" {
  tab = open_story([derailed, "NORTH HOLBECK — {derailed_52}"])
  expect later_notes(tab, ["A"])
    == ["Later changed | NORTH HOLBECK — {derailed_52} | B, 5 January 2027, 01:00"]
}

test "small print can be searched for, and is kept through an edit" {
  tab = open_tab("/")
  add_each(tab, [wire, post])
  tab.click("Mark read: Wire reports")
  tab.type("Search your articles", "Joe Bell")
  expect headlines(tab) == [] and tab.count(css(".tower")) == 1
  tab.click("1 article with nothing to add")
  expect tab.texts(css(".hidden-articles a")) == ["Post reports"]

  tab.click("Wire reports")
  tab.click("Edit")
  expect typed(tab) == wire
  tab.type("Headline", "Train derails")
  tab.click("Save")
  expect tab.is_visible("You’ve read this.")
  tab.click("Edit")
  expect typed(tab) == Details { ..wire, headline: "Train derails" }
}

test "an article that was saved and read before small print was left out stays read" {
  tab = open_with([wire, post])
  tab.store(:local, "own-history", `{"ids":["0"]}`)
  tab.reload()
  expect tab.texts(css(".read a")) == ["Wire reports"]
  expect listing(tab) == [] and tab.is_visible("1 article with nothing to add")
}

test "so does one that was saved while its capitals were taken for a dateline" {
  tab = open_story(["SAFE - Tap water in Holbeck.", "UNSAFE - Tap water in Holbeck."])
  tab.store(:local, "own-history", `{"ids":["0"]}`)
  tab.reload()
  expect tab.texts(css(".read a")) == ["A reports"]
  expect listing(tab) == ["B reports", "1 new of 1 sentence"]
}

test "a text that's all small print is accepted, and has nothing to add" {
  text = each("Advertisement", "By Joe Bell\n\nHOLBECK (Wire) -\n\n{credit}")
  tab = open_tab("/add")
  fill_in(tab, report("Crash", "Wire", "05 08:00", text))
  tab.click("Add it")
  expect tab.texts(css(".receipt")) == ["Added Wire reports. It has 0 new of 0 sentences."]
  tab.click("Wire reports")
  expect shown(tab) == text.split_text("\n\n").map(it => "{it}")
  tab.click("News")
  expect listing(tab) == [] and tab.is_visible("1 article with nothing to add")
  tab.click("Reading list")
  for minutes in [2, 5, 10, 15] {
    tab.click("{minutes} min")
    expect tab.count(css(".step")) == 0 and tab.is_visible("You’re all caught up.")
  }
}

fn compare(seen: Str, next: Str) -> BrowserTab {
  tab = open_tab("/try")
  tab.type("Say you’ve read this", seen)
  tab.type("And then you open this", next)
  tab
}

test "small print doesn't fool it" {
  expect compare(wire.text, post.text).texts(css(".count")) == ["0 new of 2 sentences"]
  tab = compare(wire.text, "Advertisement")
  expect shown(tab) == ["Advertisement"]
    and not tab.is_visible("Write something in the second box.")
}

test "an advertisement inside a sentence stays there, outside its highlight or its link" {
  (seen, pen) = each(
    ("It rained.", "mark.fresh"),
    ("How many were hurt? About 34.", "mark.changed"),
    ("How many were hurt? About 52.", "a.repeat"),
  )
  tab = compare(seen, "How many were hurt?\n\nAdvertisement\n\nAbout 52.")
  expect shown(tab) == ["How many were hurt?", "Advertisement", "About 52."]
  expect tab.texts(css(pen)) == ["How many were hurt?", "About 52."]
  if pen == "a.repeat" {
    tab.click(each("How many were hurt?", "About 52."))
    expect tab.texts(css("#spotlight")) == [seen]
  }
}

test "a dateline is on its sentence's line, and the rest are on their own, in smaller type" {
  tab = open_with([post])
  if each(false, true) { tab.click("Mark read: Post reports") }
  tab.visit("/articles/mine-0?sentence=0")
  [byline, dateline, advertisement] = tab.bounding_boxes(css(".small-print")) else panic("three")
  sentence = tab.bounding_box(css("#spotlight"))
  expect byline.y + byline.height < sentence.y <= dateline.y
  expect sentence.y + sentence.height < advertisement.y
  expect dateline.height < 17.0 and dateline.y < sentence.y + 17.0
}
