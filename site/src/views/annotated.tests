import test_tabs { css, open_tab }
import ../rules/samples { bridge_headline }
import ./audit { update_notes }

with test_tabs

const cracks = "Later changed | Engineers found 31 cracks in the steel beams at the northern end, the city’s roads authority said. | Evening Signal, 19:50"

const no_ferries =
  "Ferries between the Old Town and Northbank will not be free while the bridge is closed."

const wire_notes: List<Text> = [
  cracks,
  "Later changed | Drivers are being diverted through the Saltmarsh Tunnel, which adds about 90 minutes to the journey. | Commuter Daily, 07:40",
  "Later reversed | {no_ferries} | The Old Town Crier, 17:00",
  "Later reversed | The bridge is not expected to reopen before Monday, a council spokesman said. | The Dispatch, 15:30",
  "Later changed | Repairs are likely to cost £11 million, according to an early estimate. | The Ledger, 12:45",
]

test "the wire report is all new, and has a note for each sentence that was overtaken" {
  tab = open_tab("/")
  tab.type("Search the day’s news", each("", "whale"))
  tab.visit("/articles/kestrel-bridge-coastal-wire")
  expect tab.texts(css(".count")) == ["12 new of 12 sentences"]
  expect update_notes(tab) == wire_notes
  expect tab.texts(css(".update strong")) == ["31", "90", "not", "not", "£11"]
}

test "a reading list has the same notes, though its search leaves out the later reports" {
  tab = open_tab("/reading-list")
  tab.type("Search the day’s news", "upstream")
  expect tab.texts(css(".step h2")) == [bridge_headline]
  expect update_notes(tab) == wire_notes
}

test "each note leads to the sentence that it quotes, in an article that stays unread" {
  tab = open_tab(each("/articles/kestrel-bridge-coastal-wire", "/reading-list"))
  for note in wire_notes {
    [_, quote, place] = note.split_text(" | ") else panic("a note has three parts")
    tab.click(place)
    expect tab.texts(css("#spotlight:focus")) == [quote]
    expect tab.texts(css(".byline")) == ["{place.replace(", ", " · ")} · Kestrel Bridge"]
    expect tab.is_visible("Mark as read") and not tab.screen().contains("You saw")
    tab.click("Back to where you were")
    expect update_notes(tab) == wire_notes
  }

  tab.click("News")
  expect tab.count(css(".entry")) == 75
}

test "a sentence can have a note of each kind, until she reads its latest version anywhere" {
  tab = open_tab("/")
  tab.click("Mark read: Crack count rises to 23 as inspection goes on")
  tab.click("The bridge that stopped a city")
  second = ".paragraph:nth-child(2)"
  expect tab.texts(css("{second} .note b")) == ["Earlier figure"]
  expect tab.texts(css("{second} .note strong")) == ["23"]
  expect update_notes(tab, scope: second) == [cracks]
  tab.click("All articles")
  tab.click("Mark read: The bridge: your bedtime briefing")
  tab.click("The bridge that stopped a city")
  expect tab.texts(css(".note b")) == ["Earlier figure", "Earlier version"]
  expect not tab.screen().contains("Later")
}

test "a figure that has lost its aside is new, and has a note, but a dimmed sentence has none" {
  headline = "Skippers warned to steer clear of whale"
  tab = open_tab("/")
  tab.click("Mark read: Humpback whale swims into the Marle")
  expect tab.texts(css(".entry h2")).has(headline)
  tab.click(headline)
  expect tab.texts(css(".count")) == ["1 new of 4 sentences"]
  expect tab.texts(css(".copy mark")) == ["The animal is around nine metres long."]
  expect update_notes(tab) == [
    "Later changed | The animal, nicknamed Biscuit by dock workers, is about eleven metres long. | Estuary Live, 13:10",
  ]
  tab.visit("/articles/estuary-whale-the-daily-tide")
  expect tab.count(css("a.repeat")) == 5 and update_notes(tab) == []
}

test "pasted text has no notes, even if it's from the day's news" {
  tab = open_tab("/try")
  tab.type("And then you open this", "Dealers have valued the canvas at £2.4 million.")
  expect tab.count(css(".copy mark")) == 1 and update_notes(tab) == []
}

test "on a phone, a link brings its sentence into view, clear of the buttons" {
  tab = open_tab("/articles/attic-painting-coastal-wire")
  tab.resize(320, 600)
  tab.click(css(".update:nth-of-type(2) a"))
  sentence = tab.bounding_box(css("#spotlight"))
  expect 0.0 <= sentence.y and sentence.y + sentence.height <= tab.bounding_box(css("footer")).y
  expect not tab.overflows_horizontally(css("html"))
}
