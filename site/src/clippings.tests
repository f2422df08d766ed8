import test_tabs { BrowserTab, css, open_tab }
import ./own_samples { add_each, headlines, open_with, remove_at }
import ./rules/samples { fire, mill_a, mill_b, mill_c }
import ./views/audit { update_notes }

with test_tabs

fn address_of(tab: BrowserTab, headline: Str) -> Text {
  tab.attribute(css(".entry h2 a", text: headline), "href") else panic("it's a link")
}

// The headline and the sentence that B's dimmed sentence leads to.
fn original(tab: BrowserTab) -> List<Text> {
  tab.click("Mill fire latest")
  tab.click(css("a.repeat"))
  tab.texts(css("h1, #spotlight"))
}

test "what a removed article dimmed links to another, or is new again, and its address is spent" {
  tab = open_tab("/")
  add_each(tab, [mill_a, mill_b, mill_c])
  (a, c) = (address_of(tab, "Fire at the mill"), address_of(tab, "Twelve saved"))
  tab.click("Mark read: Fire at the mill")
  tab.visit(c)
  tab.click("Mark as read")
  expect original(tab) == ["Fire at the mill", fire]

  remove_at(tab, a)
  expect tab.texts(css(".count, .flag")) == ["2 new of 3 sentences", "1 earlier version"]
  expect original(tab) == ["Twelve saved", fire]
  remove_at(tab, c)
  expect tab.texts(css(".count, .flag")) == ["3 new of 3 sentences"]

  add_each(tab, [mill_a])
  expect headlines(tab) == ["Fire at the mill", "Mill fire latest"]
  expect tab.count(css(".read a")) == 0
  tab.click("Port Averil")
  for address in [a, c] {
    tab.visit(address)
    expect tab.texts(css("h1")) == ["That article is gone."]
  }
}

test "removing asks first, and Port Averil's articles can't be removed" {
  tab = open_with([mill_a])
  tab.click("Fire at the mill")
  tab.click("Remove")
  tab.press("escape")
  tab.reload()
  expect tab.is_visible("Remove")
  tab.visit("/articles/kestrel-bridge-coastal-wire")
  expect not tab.is_visible("Remove")
}

test "a removed article leaves the reading list and what has changed since, in every tab" {
  tab = open_with([mill_a, mill_b, mill_c])
  tab.click("Reading list")
  tab.click("2 min")
  expect tab.texts(css(".step h2, .time"))
    == ["Fire at the mill", "29 s", "Mill fire latest", "37 s"]
  tab.click("Mark read and go on")
  tab.click("Skip it")
  expect tab.texts(css(".changed-since q"))
    == ["Crews rescued 15 people from the building.", "The road is not open."]
  expect tab.is_visible("Bring back 1 skipped")
  remove_at(if each(false, true) { tab } else { open_tab("/") }, "/articles/mine-1")
  tab.click("Reading list")
  expect tab.texts(css(".finished a")) == ["Fire at the mill"] and update_notes(tab) == []
  expect not tab.is_visible("Changed since") and tab.count(css(".totals button")) == 0
}

test "a finished article that's removed gives its time back" {
  // Each of these takes 80 seconds.
  tab = open_with([
    Details { ..mill_a, text: "Smoke ".repeat(150) },
    Details { ..mill_b, text: "Flames ".repeat(150) },
  ])
  tab.click("Reading list")
  tab.click("2 min")
  tab.click("Mark read and go on")
  expect tab.is_visible("That’s your time.")
  remove_at(open_tab("/"), "/articles/mine-0")
  expect tab.texts(css(".step h2, .time, .finished")) == ["Mill fire latest", "1 min 20 s"]
}

test "a story goes with its last article, and a search for it doesn't come back" {
  flood = Details { ..mill_b, story: "Flood" }
  tab = open_with([mill_a, flood, mill_c])
  tab.click("Mill fire")
  remover = if each(false, true) { tab } else { open_tab("/") }
  remove_at(remover, "/articles/mine-0")
  expect headlines(tab) == ["Twelve saved"]
  remove_at(remover, "/articles/mine-2")
  expect tab.texts(css(".topics button")) == ["All topics", "Flood"]
  expect headlines(tab) == ["Mill fire latest"]
  add_each(tab, [mill_a])
  expect tab.texts(css(".topics [aria-pressed=true]")) == ["All topics"]
}

test "an open article stops dimming what another tab has removed" {
  tab = open_with([mill_a, mill_b])
  tab.click("Mark read: Fire at the mill")
  tab.click("Mill fire latest")
  expect tab.count(css("a.repeat")) == 1
  remove_at(open_tab("/"), "/articles/mine-0")
  expect tab.count(css("a.repeat, .note")) == 0 and tab.count(css("mark.fresh")) == 3
  remove_at(open_tab("/"), "/articles/mine-1")
  expect tab.texts(css("h1")) == ["That article is gone."]
}
