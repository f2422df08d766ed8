import test_tabs { BoundingBox, BrowserTab, css, open_tab }
import ../own_articles { open_with }
import ../rules/details { Details }
import ../rules/samples { mill_a, mill_b, searched }

with test_tabs

// The heights in pixels of a column's changed, fresh, earlier and repeated parts.
fn heights(tab: BrowserTab, column: Int) -> List<Text> {
  [1, 2, 3, 4].map(part => {
    style = tab.attribute(css(".tower:nth-child({column}) i:nth-child({part})"), "style") else ""
    style.trim_prefix("height: ").trim_suffix("px;")
  })
}

test "each column is drawn from its own article's sentences" {
  tab = open_tab("/")
  expect tab.count(css(".tower")) == 75 and tab.count(css(".story")) == 6
  tab.click("Rovers takeover")
  expect heights(tab, 5) == ["0", "45", "0", "0"]
  tab.click("Mark read: Fans buy Averil Rovers for £3.2m")
  expect heights(tab, 1) == ["0", "0", "0", "12"] and tab.count(css(".is-read")) == 1
  expect heights(tab, 2) == ["0", "9", "0", "6"]
  expect heights(tab, 5) == ["18", "18", "0", "2"]
  expect tab.attribute(css(".tower:nth-child(5)"), "data-tip")
    == "The Ledger: Rovers’ small print leaves out the stadium (4 new)"
  tab.click(css(".tower:nth-child(5)"))
  expect tab.address() == "/articles/rovers-takeover-the-ledger"
}

test "earlier versions have their own part of a column" {
  tab = open_tab("/")
  tab.click("Rovers takeover")
  tab.click("Mark read: Rovers deal: the key points")
  expect heights(tab, 1) == ["0", "27", "18", "2"]
}

test "long articles are scaled to the longest, and each bar shows its stretches in order" {
  tab = open_with([searched(1, 54), searched(37, 72), searched(1, 1)])
  expect heights(tab, 1) == ["0", "108", "0", "0"] and heights(tab, 2) == ["0", "72", "0", "0"]
  expect tab.is_visible("A column per article. The longest has 54 sentences.")
  tab.click("Mark read: Rooms 1 to 54")
  expect heights(tab, 2) == ["36", "0", "0", "8"] and heights(tab, 3) == ["0", "0", "0", "1"]
  [seen, changed] = tab.bounding_boxes(css(".strip i")) else panic("it has two stretches")
  expect seen.width == changed.width and tab.count(css(".strip .repeat + .changed")) == 1
}

fn holds(outer: BoundingBox, inner: BoundingBox) -> Bool {
  outer.x <= inner.x
    and inner.x + inner.width <= outer.x + outer.width + 0.1
    and outer.y <= inner.y
    and inner.y + inner.height <= outer.y + outer.height + 0.1
}

fn at_the_limits() -> List<Details> {
  wide = Details { ..mill_a, outlet: "W".repeat(40), headline: "W".repeat(200) }
  stories = List.filled_by(48, i => Details { ..wide, story: "W".repeat(38) + i.zero_pad(2) })
  [
    Details { ..stories[0], text: "W".repeat(20_000) },
    Details { ..wide, text: "Go! ".repeat(5000) },
  ] + stories
}

test "the chart and the bars fit their places, up to the limits" {
  set_time_limit(120s)
  tab = open_with(each([searched(1, 100)].map(it => it), at_the_limits()))
  for width in [320, 390, 1280] {
    tab.resize(width, 800)
    chart = tab.bounding_box(css(".skyline"))
    expect tab.bounding_boxes(css(".tower .fresh")).all(it => it.width >= 2.0 and holds(chart, it))
    expect tab.bounding_boxes(css(".strip")).all(it => it.height < 10.0)
    expect not tab.overflows_horizontally(css("html"))
  }
}

test "her screens fit a small phone, with the longest names" {
  tab = open_with(
    at_the_limits()[2..5] + [Details { ..at_the_limits()[0], time: "23:59", text: mill_b.text }]
  )
  tab.resize(320, 700)
  for address in ["/articles/mine-0", "/articles/mine-0/edit", "/reading-list", "/add"] {
    tab.visit(address)
    expect not tab.overflows_horizontally(css("html"))
  }

  tab.visit("/articles/mine-0")
  tab.click("Remove")
  expect not tab.overflows_horizontally(css("dialog"))
  tab.press("escape")
  tab.click("Mark as read")
  for address in ["/", "/articles/mine-3", "/reading-list"] {
    tab.visit(address)
    expect tab.count(css("mark.changed")) > 0 and not tab.overflows_horizontally(css("html"))
  }
}
