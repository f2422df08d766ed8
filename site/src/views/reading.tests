import json
import test_tabs { css, open_tab }
import ../news/edition
import ../rules/history { History }
import ../rules/samples { bridge_headline }
import ./audit { audit_article, audit_updates, by_headline }

with test_tabs

const update = "Bridge will stay shut into next week"

test "an article is all new until another has been read" {
  tab = open_tab("/")
  tab.click(update)
  expect tab.texts(css(".count")) == ["8 new of 8 sentences"]
  expect tab.count(css(".copy mark.fresh")) == 8 and tab.count(css("a.repeat")) == 0
}

test "after the wire report, a later one shows what's new, changed and repeated" {
  tab = open_tab("/")
  tab.click(bridge_headline)
  tab.click("Mark as read")
  expect tab.address() == "/"
  tab.click(update)
  expect tab.texts(css(".count")) == ["5 new of 8 sentences"]
  expect tab.texts(css(".flag")) == ["3 changed figures", "1 reversal"]
  expect tab.texts(css(".copy mark.fresh")) == [
    "The steel plates needed for the repair have to be rolled to order, and the mill has quoted three weeks.",
  ]
  expect tab.texts(css("mark.changed strong")) == ["not", "23", "90", "£11"]
  expect tab.texts(css(".note strong")) == ["14", "40", "£4"]
  expect tab.texts(css(".note b"))
    == ["Reversal", "Changed figure", "Changed figure", "Changed figure"]
  expect tab.count(css("a.repeat")) == 3
}

test "a dimmed sentence leads to the one that she saw, and Back returns" {
  tab = open_tab("/")
  tab.click("Mark read: {bridge_headline}")
  tab.visit("/articles/kestrel-bridge-radio-marle")
  dimmed = "The city’s roads authority says that engineers found fourteen cracks in the steel beams at the northern end."
  seen = "Engineers found 14 cracks in the steel beams at the northern end, the city’s roads authority said."
  tab.hover(dimmed)
  test_tabs.wait(1s)
  expect tab.texts(css(".sighting small")) == ["You read this in Coastal Wire, 05:40"]
  expect tab.texts(css(".sighting q")) == [seen]
  tab.click(dimmed)
  expect tab.texts(css("h1")) == [bridge_headline]
  expect tab.texts(css("#spotlight")) == [seen] and tab.is_focused(css("#spotlight"))
  tab.click("Back to where you were")
  expect tab.texts(css(".count")) == ["0 new of 7 sentences"]
}

test "every article dims just what she has seen, and its links land on that" {
  set_time_limit(480s)
  headlines: List<Text> = [
    "Rovers deal: the key points",
    update,
    "Whale is healthy and feeding, say rescuers",
    "Bridge closure: what we know so far",
  ]
  read = by_headline(headlines)
  tab = open_tab("/")
  for headline in headlines { tab.click("Mark read: {headline}") }
  var dimmed = 0
  day = edition.load()
  for article in day {
    if read.has(article) { continue }
    tab.visit("/articles/{article.id}")
    audit_updates(tab, article, day, read)
    dimmed += audit_article(tab, article, read)
  }

  expect dimmed > 100
}

test "the links still land after most of the day has been read" {
  set_time_limit(120s)
  articles = edition.load()
  unread = List.filled_by(8, i => copy articles[10 * i + 2])
  read = articles.filter(article => not unread.has(article)).reversed()
  tab = open_tab("/")
  tab.store(:local, "history", json.encode(History { ids: read.map(article => article.id) }))
  for article in unread {
    tab.visit("/articles/{article.id}")
    expect audit_article(tab, article, read) > 0
  }
}

test "an older article's figures are shown, and are said to be older" {
  tab = open_tab("/")
  tab.click("Mark read: {update}")
  tab.click(bridge_headline)
  expect tab.texts(css(".note b")) == [
    "Different wording", "Earlier figure", "Earlier figure", "Earlier version", "Earlier figure",
  ]
  expect tab.texts(css(".flag")) == ["4 earlier versions"]
  expect tab.count(css("mark.earlier")) == 4 and tab.count(css("mark.changed")) == 0
}

test "a late article with a stale figure doesn't make the real one look old" {
  (stale, current) =
    ("Lectures move online as bridge closes", "Crack count rises to 23 as inspection goes on")
  (read, opened, title) =
    each((stale, current, "Changed figure"), (current, stale, "Earlier figure"))
  tab = open_tab("/")
  tab.click("Mark read: {read}")
  tab.click(opened)
  expect tab.texts(css(".note b")).filter(it => it != "Different wording") == [title, title]
}

test "marking an article as unread stops it from dimming others" {
  tab = open_tab("/")
  tab.click("Mark read: {bridge_headline}")
  tab.visit("/articles/kestrel-bridge-coastal-wire")
  expect tab.is_visible("You’ve read this.")
  tab.click("Mark as unread")
  tab.visit("/articles/kestrel-bridge-radio-marle")
  expect tab.texts(css(".count")) == ["7 new of 7 sentences"]
}

test "an address can outline any sentence of an unread article, and doesn't say that she saw it" {
  set_time_limit(120s)
  tab = open_tab("/")
  tab.click("Mark read: {bridge_headline}")
  article = by_headline([update])[0]
  for i, sentence in article.body.sentences {
    tab.visit("/articles/{article.id}?sentence={i}")
    expect tab.texts(css("#spotlight")) == [sentence.text] and tab.is_focused(css("#spotlight"))
    expect tab.texts(css(".count")) == ["5 new of 8 sentences"] and tab.count(css(".state")) == 0
  }

  for outside in [-1, 8] {
    tab.visit("/articles/{article.id}?sentence={outside}")
    expect tab.count(css("#spotlight")) == 0 and tab.is_visible("Mark as read")
  }
}

test "an article that doesn't exist says so" {
  expect open_tab("/articles/nope").texts(css("h1")) == ["That isn’t in today’s news."]
}
