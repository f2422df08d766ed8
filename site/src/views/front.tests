import test_tabs { css, open_tab }
import ../rules/samples { bridge_headline }

with test_tabs

test "changed figures rise to the top, and each row quotes something new" {
  tab = open_tab("/")
  expect tab.texts(css(".entry h2"))[0] == bridge_headline
  tab.click("Mark read: {bridge_headline}")
  expect tab.texts(css(".entry h2"))[..3] == [
    "Inquiry ordered as crack count reaches 31",
    "The bridge: your bedtime briefing",
    "Bridge will stay shut into next week",
  ]
  expect tab.texts(css(".excerpt mark.changed"))[0].starts_with("Engineers found 31 cracks")
  tab.type("Search the day’s news", "lectures")
  expect tab.texts(css(".excerpt"))
    == ["The university has moved its afternoon lectures online for the rest of the week."]
}

test "the page says what it hid, and Undo brings it back" {
  tab = open_tab("/")
  tab.click("Mark read: {bridge_headline}")
  expect tab.is_visible("Marked as read. 12 other articles had nothing to add.")
  expect tab.texts(css(".standfirst")) == ["Of 75 articles, you’ve read 1 and can skip 12."]
  tab.click("12 articles with nothing to add")
  expect tab.texts(css(".hidden-articles small"))[..2]
    == ["Newsflash 24 · 05:52", "Radio Marle · 06:05"]
  expect tab.texts(css(".read a")) == [bridge_headline]
  tab.click("Undo")
  expect tab.count(css(".entry")) == 75 and tab.count(css(".hidden-articles")) == 0
}

test "Undo takes back only the last article, and works from the article's own screen" {
  tab = open_tab("/")
  tab.click("Mark read: {bridge_headline}")
  tab.click("A day without the Kestrel")
  tab.click("Mark as read")
  expect tab.count(css(".read a")) == 2
  tab.click("Undo")
  expect tab.texts(css(".read a")) == [bridge_headline]
}

test "a topic can be read to its end" {
  tab = open_tab("/")
  tab.click("Rovers takeover")
  tab.click("Mark read: Fans buy Averil Rovers for £3.2m")
  tab.click("Mark read: Rovers’ small print leaves out the stadium")
  tab.click("Mark read: Rovers’ youngest owner is six days old")
  expect tab.is_visible("Marked as read.")
  expect tab.texts(css("h1")) == ["You’re all caught up."]
  expect tab.is_visible("4 articles with nothing to add")
  tab.click("Mark unread: Rovers’ small print leaves out the stadium")
  expect tab.count(css(".entry")) == 3
}

test "starting over asks first" {
  tab = open_tab("/")
  tab.click("Mark read: {bridge_headline}")
  tab.click("Start over")
  tab.press("escape")
  expect tab.count(css(".entry")) == 62
  tab.click("Start over")
  tab.click("Forget it all")
  expect tab.count(css(".entry")) == 75
}

test "two tabs keep one history" {
  (first, second) = (open_tab("/"), open_tab("/"))
  first.click("Mark read: {bridge_headline}")
  second.click("Mark read: Goodnight, Biscuit")
  expect first.texts(css(".read a")) == [bridge_headline, "Goodnight, Biscuit"]
  first.click("Undo")
  expect second.texts(css(".read a")) == ["Goodnight, Biscuit"]
}

test "a damaged history doesn't break the page" {
  tab = open_tab("/")
  tab.store(:local, "history", each("nonsense", `{"ids":["gone"]}`))
  tab.reload()
  tab.click("Mark read: {bridge_headline}")
  expect tab.texts(css(".read a")) == [bridge_headline]
}

test "ten minutes can be planned from the search, and each plan starts afresh" {
  tab = open_tab("/")
  tab.click("Rovers takeover")
  tab.click("Plan my ten minutes")
  expect tab.texts(css("h1")) == ["Your next 10 minutes"] and tab.count(css(".step")) == 3
  tab.click("2 min")
  tab.click("Mark read and go on")
  tab.click("News")
  expect tab.texts(css(".read a")) == ["Fans buy Averil Rovers for £3.2m"]
  tab.click("Plan my ten minutes")
  expect tab.texts(css("h1")) == ["Your next 10 minutes"] and tab.count(css(".step")) == 2
}

test "a double click marks one article, though the next slides under the pointer" {
  tab = open_tab("/")
  _ = tab.bounding_box(css(".articles"))  // This moves the test to Chromium, which has layout.
  tab.double_click("Mark read: {bridge_headline}")
  expect tab.texts(css(".read a")) == [bridge_headline]
  tab.click("Mark read: Goodnight, Biscuit")
  tab.double_click("Mark unread: {bridge_headline}")
  expect tab.texts(css(".read a")) == ["Goodnight, Biscuit"]
}

test "starting over forgets the reading list too" {
  tab = open_tab("/reading-list")
  tab.click("Skip it")
  tab.click("Mark read and go on")
  tab.click("News")
  tab.click("Start over")
  tab.click("Forget it all")
  tab.click("Reading list")
  expect tab.texts(css(".current h2")) == [bridge_headline]
}
