import test_tabs { css, open_tab }
import ./own_articles { add_each, chosen, headlines, open_with }
import ./rules/details { Details }
import ./rules/samples { bridge_headline, derailed, mill_a, mill_b, mill_c, report }
import ./views/audit { update_notes }

with test_tabs

test "the choice is remembered, and only Port Averil says that it's made up" {
  tab = open_tab("/")
  expect chosen(tab) == ["Port Averil"] and tab.screen().contains("made up")
  tab.click("My articles")
  tab.reload()
  expect chosen(tab) == ["My articles"] and not tab.screen().contains("made up")
  second = open_tab("/")
  expect chosen(second) == ["My articles"]
  second.click("Port Averil")
  expect chosen(tab) == ["My articles"] and second.count(css(".entry")) == 75
}

test "her articles are ranked and dimmed, and starting over clears only its own marks" {
  tab = open_with([mill_a, mill_b, mill_c])
  tab.click("Mark read: Fire at the mill")
  for _ in 0..2 {
    expect tab.texts(css(".count")) == ["2 new of 3 sentences"]
    expect tab.texts(css(".flag")) == ["1 changed figure", "1 reversal"]
    expect tab.is_visible("1 article with nothing to add")
    tab.reload()
  }

  tab.click("Port Averil")
  expect tab.count(css(".entry")) == 75
  tab.click("Mark read: {bridge_headline}")
  (cleared, kept) = each(("Port Averil", "My articles"), ("My articles", "Port Averil"))
  tab.click(cleared)
  tab.click("Start over")
  tab.click("Forget it all")
  expect tab.count(css(".read a")) == 0
  tab.click(kept)
  expect tab.count(css(".read a")) == 1
}

test "nothing in one collection dims, changes or overtakes anything in the other" {
  upstream = "The rail bridge upstream is a separate structure, and trains are running as usual."
  cracks = "Engineers found 99 cracks in the steel beams at the northern end, the city’s roads authority said."
  tab = open_with([Details { ..mill_a, story: "Kestrel Bridge", text: "{upstream} {cracks}" }])
  tab.visit("/articles/kestrel-bridge-coastal-wire")
  notes = update_notes(tab)
  expect notes.size == 5 and notes[0].ends_with("Evening Signal, 19:50")
  tab.click("Mark as read")
  tab.visit("/articles/mine-0")
  expect tab.count(css("mark.fresh")) == 2 and update_notes(tab) == []
  tab.click("Mark as read")
  tab.visit("/articles/kestrel-bridge-coastal-wire")
  tab.click("Mark as unread")
  expect tab.count(css("mark.fresh")) == 12 and update_notes(tab) == notes
}

test "each collection has its own search and reading list" {
  tab = open_with([mill_a, mill_b, mill_c])
  tab.type("Search your articles", "road")
  tab.click("Reading list")
  tab.click("2 min")
  tab.click("Skip it")
  tab.click("Port Averil")
  expect tab.value("Search the day’s news") == "" and tab.count(css(".totals button")) == 0
  expect tab.texts(css("h1")) == ["Your next 10 minutes"]
  tab.click("Estuary whale")
  tab.click("Mark read and go on")
  tab.click("My articles")
  expect tab.value("Search your articles") == "road" and tab.count(css(".totals button")) == 1
  expect tab.texts(css("h1, .step h2, .finished")) == ["Your next 2 minutes", "Mill fire latest"]
  tab.type("Search your articles", "whale")
  expect tab.is_visible("None of your articles matches that.")
}

test "starting over in her articles leaves Port Averil's search and reading list as they were" {
  tab = open_tab("/reading-list")
  tab.click("Rovers takeover")
  tab.click("5 min")
  tab.click("Skip it")
  add_each(tab, [report("Crash", "Wire", "05 07:00", derailed)])
  tab.click("Reading list")
  tab.click("2 min")
  tab.click("Mark read and go on")
  tab.click("News")
  tab.click("Start over")
  tab.click("Forget it all")
  tab.click("Reading list")
  expect tab.texts(css("h1, .step h2, .finished")) == ["Your next 10 minutes", "Wire reports"]

  tab.click("Port Averil")
  tab.reload()
  expect tab.texts(css("h1, .topics [aria-pressed=true]"))
    == ["Your next 5 minutes", "Rovers takeover"]
  expect tab.is_visible("Bring back 1 skipped")
}

test "each collection finds the search and the reading list that the browser has saved for it" {
  tab = open_with([mill_a])
  tab.store(:session, "search", `{"topic":"Estuary whale","words":""}`)
  tab.store(:session, "sitting", `{"minutes":15,"done":[],"skipped":[]}`)
  tab.store(:session, "own-search", `{"topic":"Mill fire","words":""}`)
  tab.store(:session, "own-sitting", `{"minutes":2,"done":[],"skipped":[]}`)
  tab.visit("/reading-list")
  choices = css("h1, .topics [aria-pressed=true]")
  expect tab.texts(choices) == ["Your next 2 minutes", "Mill fire"]
  tab.click("Port Averil")
  expect tab.texts(choices) == ["Your next 15 minutes", "Estuary whale"]
}

test "an article's address switches to its collection, and an unknown one doesn't" {
  tab = open_with([mill_a])
  tab.visit("/articles/nope")
  expect chosen(tab) == ["My articles"]
  tab.visit("/articles/kestrel-bridge-coastal-wire")
  expect tab.texts(css("h1")) == [bridge_headline] and chosen(tab) == ["Port Averil"]
  tab.visit("/articles/mine-0")
  tab.visit("/")
  expect headlines(tab) == ["Fire at the mill"]
  tab.click("Fire at the mill")
  tab.click("Port Averil")
  expect tab.count(css(".entry")) == 75
  tab.back()
  expect tab.texts(css("h1")) == ["Fire at the mill"] and chosen(tab) == ["My articles"]
}

test "marks from before there were two collections are Port Averil's, and so is their Undo" {
  tab = open_with([mill_a])
  tab.store(:local, "history", `{"ids":["kestrel-bridge-coastal-wire"]}`)
  tab.reload()
  expect tab.count(css(".read a")) == 0
  tab.click("Port Averil")
  tab.click("Mark read: Goodnight, Biscuit")
  tab.click("My articles")
  tab.click("Undo")
  tab.click("Port Averil")
  expect tab.texts(css(".read a")) == [bridge_headline]
}

test "her articles show the date wherever they show the time" {
  tab = open_with([mill_a, mill_b])
  (first, second) = ("4 January 2027, 23:40", "5 January 2027, 06:10")
  expect tab.texts(css(".byline"))
    == ["Wire · {first} · Mill fire", "Herald · {second} · Mill fire"]
  tab.click("Mark read: Fire at the mill")
  expect tab.texts(css(".read small")) == ["Wire · {first}"]
  tab.click("Mill fire latest")
  expect tab.texts(css(".note a")) == ["Wire, {first}", "Wire, {first}"]
  tab.hover(css("a.repeat"))
  test_tabs.wait(1s)
  expect tab.texts(css(".sighting small")) == ["You read this in Wire, {first}"]
}

test "a saved article that can't be read doesn't hide the others" {
  tab = open_with([mill_a, mill_b])
  tab.store(:unsent, "article/mine-0", "nonsense")
  expect headlines(tab) == ["Mill fire latest"]
}
