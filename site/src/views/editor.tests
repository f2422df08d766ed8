import json
import test_tabs { BrowserTab, css, open_tab }
import ../own_articles { headlines, open_with, refusals, remove_at, typed }
import ../rules/clipping { Clipping }
import ../rules/details { Details }
import ../rules/samples { clipped, fire, mill_a, mill_b, mill_c }

with test_tabs

const a = "/articles/mine-0"
const thirteen = mill_a.text.replace("12", "13")

fn after_reading_a() -> BrowserTab {
  tab = open_with([mill_a, mill_b, mill_c])
  tab.click("Mark read: Fire at the mill")
  tab.click("Fire at the mill")
  tab.click("Edit")
  tab
}

// What's saved at `address`, as a new tab finds it.
fn saved(address: Str) -> Details { typed(open_tab("{address}/edit")) }

fn edit_elsewhere(label: Str, value: Str) {
  other = open_tab("{a}/edit")
  other.type(label, value)
  other.click("Save")
  if other.is_visible("Save as unread") { other.click("Save as unread") }
  expect other.address() == a
}

test "a new headline and outlet keep the mark, the address and the links" {
  tab = after_reading_a()
  expect typed(tab) == mill_a
  tab.type("Headline", "Mill ablaze")
  tab.type("Outlet", "Agency")
  tab.click("Save")
  expect tab.address() == a and tab.is_visible("You’ve read this.")
  expect tab.texts(css(".byline b, h1")) == ["Agency", "Mill ablaze"]
  tab.visit("/articles/mine-1")
  tab.click(css("a.repeat"))
  expect tab.address() == "{a}?sentence=0" and tab.texts(css("#spotlight")) == [fire]
}

test "she's warned that a new text makes it unread, and it stays so if she changes it back" {
  tab = after_reading_a()
  tab.type("Text", thirteen)
  tab.click("Save")
  expect tab.is_visible("Make this article unread?")
  tab.click("Go back")
  expect tab.value("Text") == thirteen and saved(a) == mill_a
  expect open_tab(a).is_visible("You’ve read this.")
  tab.click("Save")
  tab.click("Save as unread")
  tab.click("News")
  expect headlines(tab) == ["Fire at the mill", "Mill fire latest", "Twelve saved"]
  expect tab.texts(css(".count"))[2] == "2 new of 2 sentences"

  tab.visit("{a}/edit")
  tab.type("Text", mill_a.text)
  tab.click("Save")
  expect tab.is_visible("Mark as read") and saved(a) == mill_a
}

test "a new date changes which report is the later" {
  tab = after_reading_a()
  tab.type("Date", "2027-01-06")
  tab.click("Save")
  tab.click("News")
  expect tab.texts(css(".flag")) == ["2 earlier versions"]
}

test "a search for a story follows its spelling, and goes when its last article is moved" {
  tab = open_with([mill_a])
  tab.click("Mill fire")
  edit_elsewhere("Story", "Mill Fire")
  expect tab.texts(css(".topics [aria-pressed=true]")) == ["Mill Fire"]
  edit_elsewhere("Story", "Flood")
  expect tab.texts(css(".topics [aria-pressed=true]")) == ["All topics"]
}

test "with fifty articles she can edit one, and a refused edit is kept until she cancels it" {
  tab = open_with(List.filled(50, mill_a))
  tab.visit("{a}/edit")
  tab.type("Headline", "x".repeat(201))
  tab.click("Save")
  expect refusals(tab) == ["The headline has 201 characters, and the limit is 200."]
  tab.reload()
  expect tab.value("Headline") == "x".repeat(201)
  tab.click("Cancel")
  tab.click("Edit")
  expect typed(tab) == mill_a
  tab.type("Headline", "Mill ablaze")
  tab.click("Save")
  expect tab.texts(css("h1")) == ["Mill ablaze"]
}

test "an edit that can't be saved leaves the article as it was, and read" {
  tab = after_reading_a()
  tab.type("Text", "{thirteen} More soon.")
  tab.set_storage_full(true)
  tab.click("Save")
  tab.click("Save as unread")
  expect refusals(tab)[0].starts_with("This browser couldn’t save it.")
  expect tab.value("Text") == "{thirteen} More soon." and saved(a) == mill_a
  expect open_tab(a).is_visible("You’ve read this.")
}

test "an edit to an article that another tab has removed is refused, and kept" {
  tab = after_reading_a()
  types_first = each(false, true)
  if types_first { tab.type("Headline", "Mill ablaze") }
  remove_at(open_tab("/"), a)
  if not types_first { tab.type("Headline", "Mill ablaze") }
  tab.click("Save")
  expect refusals(tab)[0].starts_with("This article is gone")
  expect tab.value("Headline") == "Mill ablaze"
  tab.reload()
  expect typed(tab) == Details { ..mill_a, headline: "Mill ablaze" }
  expect saved("/articles/mine-1") == mill_b
  expect open_tab("{a}/edit").texts(css("h1")) == ["That article is gone."]
}

test "saving keeps what another tab has changed, and asks before replacing any of it" {
  tab = after_reading_a()
  edit_elsewhere("Text", thirteen)
  edit_elsewhere("Outlet", "Agency")
  tab.type("Outlet", "Newswire")
  tab.click("Save")
  expect tab.is_visible("Since you opened this form, another tab has changed the outlet.")
  tab.click("Go back")
  expect saved(a) == Details { ..mill_a, text: thirteen, outlet: "Agency" }
  tab.click("Save")
  tab.click("Replace it")
  expect saved(a) == Details { ..mill_a, text: thirteen, outlet: "Newswire" }
}

test "nothing is saved if the article changes or goes while she's being asked" {
  (changed, reason) = each(
    (some(Details { ..mill_a, outlet: "Agency" }), "Another tab has just changed"),
    (none, "This article is gone"),
  )
  text = changed.map(details => json.encode(Clipping { ..clipped([mill_a])[0], details }))
  tab = after_reading_a()
  tab.type("Text", thirteen)
  tab.click("Save")
  tab.store(:unsent, "article/mine-0", text, is_heard: false)
  tab.click("Save as unread")
  expect refusals(tab)[0].starts_with(reason) and tab.stored(:unsent, "article/mine-0") == text
}

test "a mark from a tab that still shows the old text doesn't cover the new one" {
  tab = open_with([mill_a])
  change = Edit { opened: mill_a, typed: Details { ..mill_a, text: thirteen } }
  changed = editing.edited(clipped([mill_a])[0], change, [], "second")
  tab.store(:unsent, "article/mine-0", json.encode(changed), is_heard: false)
  tab.click("Mark read: Fire at the mill")
  tab.reload()
  expect headlines(tab) == ["Fire at the mill"]
}

test "Port Averil's articles can't be edited" {
  tab = open_tab("/articles/kestrel-bridge-coastal-wire")
  expect not tab.is_visible("Edit")
  tab.visit("/articles/kestrel-bridge-coastal-wire/edit")
  expect tab.count(css("form")) == 0
}
