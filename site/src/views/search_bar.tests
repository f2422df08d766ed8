import test_tabs { css, open_tab }
import ../rules/samples { bridge_headline }

with test_tabs

const field = "Search the day’s news"

test "a topic narrows the list, and words narrow it further" {
  tab = open_tab("/")
  tab.click("Estuary whale")
  expect tab.count(css(".entry")) == 12
  tab.type(field, "sprat")
  expect tab.texts(css(".entry h2")) == ["The whale came for the sprats"]
  expect tab.texts(css("h1")) == ["1 article has something you haven’t seen."]
  tab.reload()
  expect tab.value(field) == "sprat"
  expect tab.texts(css("[aria-pressed=true]")) == ["Estuary whale"]
}

test "a full stop or a pair of quotes doesn't spoil a search" {
  tab = open_tab("/")
  tab.type(field, each("bridge", "bridge.", "‘bridge’"))
  expect tab.count(css(".entry")) == 31
}

test "a search that finds nothing offers a way out" {
  tab = open_tab("/")
  tab.click("Attic painting")
  tab.type(field, "humpback")
  expect tab.texts(css("h1")) == ["Nothing today matches that."]
  tab.click("Show all the news")
  expect tab.value(field) == "" and tab.count(css(".entry")) == 75
}

test "an article that's outside the search still counts as seen" {
  tab = open_tab("/")
  tab.click("Mark read: {bridge_headline}")
  tab.type(field, "torch")
  expect tab.texts(css(".count")) == ["3 new of 8 sentences"]
}
