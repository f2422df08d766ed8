import test_tabs { BrowserTab, css, open_tab }
import ./own_articles { add_each, later_notes, listing, open_with }
import ./rules/details { Details }
import ./rules/samples { bridge_headline, derailed, mill_a, mill_b, mill_c, report }

with test_tabs

test "marking the wire report as read takes it and its twelve copies off the list" {
  tab = open_tab("/")
  expect tab.texts(css("h1")) == ["75 articles have something you haven’t seen."]
  tab.click("Mark read: {bridge_headline}")
  expect tab.texts(css("h1")) == ["62 articles have something you haven’t seen."]
  expect tab.count(css(".entry")) == 62
  tab.reload()
  expect tab.count(css(".entry")) == 62
}

test "the example in README.md runs as shown" {
  closed = "The line will stay closed until Thursday."
  derailed_52 = derailed.replace("34", "52")
  reprint = "By Joe Bell\n\n{derailed}\n\nAdvertisement\n\n{closed.replace("closed", "shut")}"
  tab = open_tab("/")
  add_each(tab, [
    report("Crash", "A", "05 07:00", "HOLBECK, Jan 5 (Wire) - {derailed} {closed}"),
    report("Crash", "B", "05 08:00", reprint),
    report("Crash", "C", "05 09:00", "{derailed_52} {closed} Buses will run instead."),
  ])
  expect listing(tab) == [
    "C reports", "3 new of 3 sentences",
    "A reports", "2 new of 2 sentences",
    "B reports", "2 new of 2 sentences",
  ]
  expect later_notes(tab, ["A"]) == ["Later changed | {derailed_52} | C, 5 January 2027, 09:00"]

  tab.click("A reports")
  tab.click("Mark as read")
  expect listing(tab) == ["C reports", "2 new of 3 sentences", "1 changed figure"]
  tab.click("Plan my ten minutes")
  expect tab.texts(css(".step h2, .time")) == ["C reports", "33 s"]
  expect tab.texts(css(".copy mark")) == [derailed_52, "Buses will run instead."]
  tab.click(closed)
  expect tab.texts(css("h1, #spotlight")) == ["A reports", closed]
}

test "an unknown address leads back to the list" {
  tab = open_tab("/nowhere")
  expect tab.texts(css("h1")) == ["That isn’t in today’s news."]
  tab.click("Back to the list")
  expect tab.count(css(".entry")) == 75
}

test "every screen fits a small phone" {
  tab = open_tab("/")
  tab.resize(320, 700)
  tab.click("Mark read: {bridge_headline}")
  for address in ["/", "/reading-list", "/try", "/articles/kestrel-bridge-evening-signal"] {
    tab.visit(address)
    expect tab.count(css("mark.changed")) > 0
    expect not tab.overflows_horizontally(css("html"))
  }
}

test "every dimmed sentence in an article leads to its original, among several that were read" {
  tab = open_tab("/")
  for headline in ["Goodnight, Biscuit", bridge_headline, "Bridge will stay shut into next week"] {
    tab.click("Mark read: {headline}")
  }

  tab.click("The bridge: your bedtime briefing")
  originals = tab.texts(css("a.repeat")).map(dimmed => {
    tab.click(dimmed)
    original = (tab.texts(css("h1"))[0], copy tab.texts(css("#spotlight"))[0].first_bytes(26))
    tab.back()
    original
  })

  expect originals == [
    (bridge_headline, "The Kestrel Bridge, Port A"),
    ("Bridge will stay shut into next week", "The bridge is not expected"),
    ("Bridge will stay shut into next week", "Repairs are likely to cost"),
  ]
}

// Each listed article's count of new sentences, by its headline.
fn new_counts(tab: BrowserTab) -> Map<Text, Int> {
  numbers = tab.texts(css(".entry .count b")).map(it => it.cut(' ').0.to_int() else panic("{it}"))
  var found = Map<Text, Int>()
  for i, headline in tab.texts(css(".entry h2")) { found[headline] = numbers[i] }
  found
}

test "no count on the page ever rises, all the way to the end of the day" {
  set_time_limit(120s)
  takes_last = each(false, true)
  tab = open_tab("/")
  var before = new_counts(tab)
  while not before.is_empty() {
    tab.click("Mark read: {before.keys()[if takes_last { before.size - 1 } else { 0 }]}")
    after = new_counts(tab)
    expect after.size < before.size
    expect after.all((headline, count) => count <= (before.get(headline) else 0))
    before = after
  }

  expect tab.texts(css("h1")) == ["You’re all caught up."]
}

test "clicking and typing at random breaks nothing" {
  set_time_limit(120s)
  open_tab(each("/", "/reading-list", "/try")).run_random_steps(60)
}

test "nor does it among her own articles" {
  set_time_limit(120s)
  tab = open_with([mill_a, mill_b, mill_c])
  tab.visit(each("/", "/add", "/articles/mine-0/edit"))
  tab.run_random_steps(60)
}

// A sentence of twenty words, none of which is in any other.
fn filler(number: Int) -> Text {
  name = "{number}".bytes.map(digit => "{Char(digit - '0' + 'a')}").join("")
  "Crews {List.filled_by(19, i => "{Char(u8(i) + 'a')}u{name}").join(" ")}."
}

// `stet profile` of this test times each step.
test "a large collection is counted rightly" {
  set_time_limit(240s)

  // These are thirty articles of 800 words, and fifty of nearly 20,000 characters.
  (count, size) = each((30, 40), (50, 140))

  // Each article has half of the sentences of the one before it.
  tab = open_with(List.filled_by(count, i => {
    text = List.filled_by(size, at => filler(i * size / 2 + at)).join(" ")
    Details { ..mill_a, headline: "Report {i}", text }
  }))

  for i in 0..=10 { tab.click("Mark read: Report {2 * i}") }
  expect tab.is_visible("10 articles with nothing to add")
  expect new_counts(tab).values() == List.filled(count - 22, size) + [size / 2]
}
