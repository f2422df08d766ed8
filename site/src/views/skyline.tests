import test_tabs { BrowserTab, css, open_tab }

with test_tabs

// The heights in pixels of a column's changed, fresh, earlier and repeated parts.
fn heights(tab: BrowserTab, column: Int) -> List<Text> {
  [1, 2, 3, 4].map(part => {
    style = tab.attribute(css(".tower:nth-child({column}) i:nth-child({part})"), "style") else ""
    style.trim_prefix("height: ").trim_suffix("px;")
  })
}

test "each column is drawn from its own article's sentences" {
  tab = open_tab("/")
  expect tab.count(css(".tower")) == 75 and tab.count(css(".story")) == 6
  tab.click("Rovers takeover")
  expect heights(tab, 5) == ["0", "45", "0", "0"]
  tab.click("Mark read: Fans buy Averil Rovers for £3.2m")
  expect heights(tab, 1) == ["0", "0", "0", "12"] and tab.count(css(".is-read")) == 1
  expect heights(tab, 2) == ["0", "9", "0", "6"]
  expect heights(tab, 5) == ["18", "18", "0", "2"]
  expect tab.attribute(css(".tower:nth-child(5)"), "data-tip")
    == "The Ledger: Rovers’ small print leaves out the stadium (4 new)"
  tab.click(css(".tower:nth-child(5)"))
  expect tab.address() == "/articles/rovers-takeover-the-ledger"
}

test "earlier versions have their own part of a column" {
  tab = open_tab("/")
  tab.click("Rovers takeover")
  tab.click("Mark read: Rovers deal: the key points")
  expect heights(tab, 1) == ["0", "27", "18", "2"]
}
