import test_tabs { BrowserTab, css, open_tab }
import ../news/edition
import ../own_articles { open_with }
import ../rules/samples { mill_a, searched }
import ./audit { audit_article, audit_updates, by_headline, update_notes }

with test_tabs

const next = "Mark read and go on"
const wire = "Fans buy Averil Rovers for £3.2m"

test "the times and totals are as counted by hand" {
  tab = open_tab("/reading-list")
  tab.click("Rovers takeover")
  expect tab.texts(css(".time")) == ["54 s", "59 s", "38 s"]
  expect tab.texts(css(".count"))
    == ["6 new of 6 sentences", "5 new of 5 sentences", "5 new of 5 sentences"]
  expect tab.texts(css(".totals"))
    == ["3 articles to go, in 2 min 31 s: 12 new sentences to read, and 4 repeats to skip."]
  expect tab.texts(css(".later mark.changed"))
    == ["The sale does not include the club’s ground at Anchor Park."]
  tab.click("2 min")
  expect tab.texts(css("h1")) == ["Your next 2 minutes"]
  tab.click(next)
  expect tab.texts(css(".totals"))
    == ["1 article to go, in 59 s: 4 new sentences to read, and 1 repeat to skip."]
  expect [1, 2, 3].map(i => tab.attribute(css(".timeline i:nth-child({i})"), "style") else "")
    == ["flex-grow: 54;", "flex-grow: 59;", "flex-grow: 7;"]
  tab.click(next)
  expect tab.is_visible("1 article still has something new.")
}

test "the list stays as it was proposed while she works through it" {
  tab = open_tab("/reading-list")
  proposed = tab.texts(css(".step h2"))
  for i, headline in proposed {
    expect tab.texts(css(".step h2")) == proposed[i..]
    tab.click(next)
    expect tab.texts(css(".finished a")).last() == headline and tab.is_focused(css("#current"))
    if i == 2 { tab.reload() }
  }

  expect tab.is_visible("That’s your time.")
  tab.click("Plan another ten minutes")
  expect tab.count(css(".finished")) == 0
  expect tab.texts(css(".step h2")).all(headline => not proposed.has(headline))
}

test "a later article says how much of it will be repeats by then" {
  tab = open_tab("/reading-list")
  tab.click("Rovers takeover")
  expect tab.texts(css(".later .forecast"))
    == ["1 repeat once you’ve read those above", "3 repeats once you’ve read those above"]
  expect tab.count(css(".current .forecast")) == 0
}

fn count_beside(tab: BrowserTab, headline: Str) -> Text {
  at = tab.texts(css(".step h2")).find(headline) else panic("it isn't in the list")
  copy tab.texts(css(".count b"))[at]
}

test "a later article's count doesn't rise when she reads something else" {
  later = "Rovers’ youngest owner is six days old"
  tab = open_tab("/reading-list")
  tab.click("Rovers takeover")
  before = count_beside(tab, later)
  tab.click("News")
  tab.click("Mark read: Rovers deal: the key points")
  tab.click("Reading list")
  expect (before, count_beside(tab, later)) == ("5 new", "3 new")
}

test "nothing is dimmed until she has read what it repeats" {
  tab = open_tab("/reading-list")
  tab.click("Rovers takeover")
  expect tab.texts(css(".current h2")) == [wire] and tab.count(css("a.repeat")) == 0
  tab.click(next)
  expect tab.count(css("a.repeat")) == 1
  tab.click("Mark unread: {wire}")
  expect tab.texts(css(".current h2")) == [wire] and tab.count(css("a.repeat")) == 0
}

test "every link in the reading list lands on the sentence that she saw, all day long" {
  set_time_limit(480s)
  tab = open_tab("/reading-list")
  day = edition.load()
  var headlines = List<Text>(), dimmed = 0
  loop {
    if tab.is_visible("Plan another ten minutes") { tab.click("Plan another ten minutes") }
    [headline] = tab.texts(css(".current h2")) else break
    (article, read) = (copy by_headline([headline])[0], by_headline(headlines))
    audit_updates(tab, article, day, read)
    dimmed += audit_article(tab, article, read)
    tab.click(next)
    headlines.push(headline)
  }

  expect headlines.size > 20 and dimmed > 60
}

test "a link in the reading list can lead to an article that the search leaves out" {
  tab = open_tab("/")
  tab.click("Mark read: {wire}")
  tab.type("Search the day’s news", "maternity")
  tab.click("Reading list")
  articles = by_headline([wire, "Rovers’ youngest owner is six days old"])
  expect audit_article(tab, articles[1], articles[..1]) == 2
}

test "a skipped article doesn't count as seen, and can be brought back" {
  tab = open_tab("/reading-list")
  tab.click("Rovers takeover")
  tab.click("Skip it")
  expect not tab.texts(css(".step h2")).has(wire) and tab.count(css("a.repeat")) == 0
  for _ in 0..6 { tab.click("Skip it") }
  expect tab.is_visible("All that’s left is what you skipped.")
  tab.click("Bring back 7 skipped")
  expect tab.texts(css(".current h2")) == [wire]
}

test "an empty list says why" {
  tab = open_tab("/reading-list")
  tab.type("Search the day’s news", "zebra")
  expect tab.is_visible("Nothing today matches that.")
  tab.type("Search the day’s news", "sprats")
  tab.click(next)
  expect tab.is_visible("You’re all caught up.")
}

test "an article that would only set her back is left out, but is still in the full list" {
  tab = open_tab("/")
  tab.click("Mark read: Rovers deal: the key points")
  tab.type("Search the day’s news", "beacon rovers")
  tab.click("Reading list")
  expect tab.is_visible("What’s left is mostly earlier versions of what you’ve read.")
  tab.click("See them in the full list")
  expect tab.texts(css(".entry h2")) == ["Supporters take over at Anchor Park"]
}

fn go_through(tab: BrowserTab) {
  while tab.is_visible(next) {
    expect not tab.is_visible("Changed since")
    tab.click(next)
  }
}

fn changed_since(tab: BrowserTab) -> List<Text> {
  notes = update_notes(tab, scope: ".changed-since")
  expect tab.is_visible("Changed since") == not notes.is_empty()
  notes
}

const six_votes = "Later changed | Hattie Okonjo leads the Old Town by-election by six votes, and a recount has been ordered. | The Dispatch, 14:15"

test "the ten-minute list ends with what has changed since, until she reads that" {
  set_time_limit(120s)
  tab = open_tab("/reading-list")
  expect tab.texts(css(".step .byline")) == [
    "Coastal Wire · 05:40 · Kestrel Bridge",
    "Evening Signal · 19:50 · Kestrel Bridge",
    "Coastal Wire · 07:10 · Water notice",
    "The Nightcap · 22:05 · Water notice",
    "Coastal Wire · 08:15 · Estuary whale",
    "The Bulletin · 17:20 · Estuary whale",
    "Coastal Wire · 09:20 · Election recount",
    "Evening Signal · 18:25 · Election recount",
    "Coastal Wire · 10:00 · Attic painting",
  ]
  go_through(tab)
  expect changed_since(tab) == [
    six_votes,
    "Later reversed | A seascape found in a school attic is not the work of the painter Elspeth Marrow, the city museum said. | Morning Packet, 16:20",
    "Later changed | Dealers have valued the canvas at £900. | Morning Packet, 16:20",
  ]
  tab.click(css(".update:nth-of-type(3) a"))
  expect tab.texts(css("#spotlight")) == ["Dealers have valued the canvas at £900."]
  tab.click("Mark as read")
  tab.click("Reading list")
  expect changed_since(tab) == [six_votes]
  tab.type("Search the day’s news", "zebra")
  tab.reload()
  expect changed_since(tab) == [six_votes]
}

test "the five-minute list ends with four changes" {
  tab = open_tab("/reading-list")
  tab.click("5 min")
  go_through(tab)
  expect changed_since(tab) == [
    "Later changed | Residents of 19,000 homes in Northbank have been told to boil their tap water after bacteria were found at a reservoir. | Estuary Live, 12:30",
    "Later changed | Bottled water is being handed out at seven stations, including the Corn Exchange car park. | Estuary Live, 12:30",
    "Later reversed | Boiled water is not suitable for making up baby formula, the health board said. | Channel Six, 15:05",
    "Later changed | The animal, nicknamed Biscuit by dock workers, is about eleven metres long. | Estuary Live, 13:10",
  ]
}

test "the fifteen-minute list ends with none" {
  set_time_limit(120s)
  tab = open_tab("/reading-list")
  tab.click("15 min")
  go_through(tab)
  expect tab.is_visible("That’s your time.") and changed_since(tab) == []
}

test "a dimmed sentence counts at the end, but not an article that she skipped or read elsewhere" {
  tab = open_tab("/")
  tab.click("Mark read: Recount ordered in Old Town by-election")
  tab.type("Search the day’s news", "cheesemonger")
  tab.click("Reading list")
  expect tab.texts(css("a.repeat"))[0].contains("41 votes") and update_notes(tab) == []
  tab.click("Skip it")
  expect changed_since(tab) == []
  tab.click("Bring back 1 skipped")
  go_through(tab)
  expect changed_since(tab) == [six_votes]
}

test "what has changed comes above the button that clears it" {
  tab = open_tab("/reading-list")
  tab.click("2 min")
  go_through(tab)
  expect tab.texts(css("#current h2, #current button"))
    == ["That’s your time.", "Changed since", "Plan another ten minutes"]
  tab.click("Plan another ten minutes")
  expect changed_since(tab) == []
}

test "if nothing fits, the list gives the time that the shortest needs" {
  tab = open_with([searched(1, 200), searched(1, 100)])
  tab.click("Reading list")
  tab.click("5 min")
  expect tab.texts(css("#current > *")) == [
    "Nothing fits in 5 minutes.",
    "The shortest article worth reading needs 5 min 40 s.",
    "Rooms 1 to 100",
  ]
  tab.click("10 min")
  expect tab.texts(css(".step h2, .time")) == ["Rooms 1 to 100", "5 min 40 s"]
  tab.click("Skip it")
  expect tab.is_visible("The shortest article worth reading needs 11 min.")
}

test "once she has finished something, it's her time that has run out" {
  tab = open_with([mill_a, searched(1, 100)])
  tab.click("Reading list")
  tab.click("2 min")
  tab.click(next)
  expect tab.is_visible("That’s your time.")
}
