import test_tabs { css, open_tab }

with test_tabs

const wire = "Kestrel Bridge closed after 14 cracks are found"

test "marking the wire report as read takes it and its twelve copies off the list" {
  tab = open_tab("/")
  expect tab.texts(css("h1")) == ["75 articles have something you haven’t seen."]
  tab.click("Mark read: {wire}")
  expect tab.texts(css("h1")) == ["62 articles have something you haven’t seen."]
  expect tab.count(css(".entry")) == 62
  tab.reload()
  expect tab.count(css(".entry")) == 62
}

test "an unknown address leads back to the list" {
  tab = open_tab("/nowhere")
  expect tab.texts(css("h1")) == ["That isn’t in today’s news."]
  tab.click("Back to the list")
  expect tab.count(css(".entry")) == 75
}

test "every screen fits a small phone" {
  tab = open_tab("/")
  tab.resize(320, 700)
  tab.click("Mark read: {wire}")
  for address in ["/", "/reading-list", "/try", "/articles/kestrel-bridge-evening-signal"] {
    tab.visit(address)
    expect tab.count(css("mark.changed")) > 0
    expect not tab.overflows_horizontally(css("html"))
  }
}
