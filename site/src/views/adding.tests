import json
import test_tabs { css, open_blank_tab, open_tab, role, wait }
import ../own_articles {
  add_each, chosen, fill_in, headlines, later_notes, open_with, refusals, typed,
}
import ../rules/samples { clipped, mill_a, mill_b, mill_c }

with test_tabs

test "an empty collection says how to begin" {
  tab = open_tab(each("/", "/reading-list"))
  tab.click("My articles")
  expect tab.texts(css("h1")) == ["You have no articles yet."]
  tab.click("Add your first article")
  expect tab.texts(css("h1")) == ["Add an article"]
}

test "adding an earlier report changes the notes in the others" {
  tab = open_tab("/")
  add_each(tab, [mill_b, mill_c])
  expect later_notes(tab, ["Herald", "Post"]) == [
    "Later changed | Crews rescued twelve people from the building. | Post, 5 January 2027, 09:00",
    "",
  ]

  add_each(tab, [Details { ..mill_a, story: " mill  FIRE" }])
  expect tab.texts(css(".topics button")) == ["All topics", "Mill fire"]
  expect headlines(tab) == ["Fire at the mill", "Mill fire latest", "Twelve saved"]
  herald = "Herald, 5 January 2027, 06:10"
  fifteen = "Later changed | Crews rescued 15 people from the building. | {herald}"
  expect later_notes(tab, ["Wire", "Herald", "Post"])
    == ["{fifteen}; Later reversed | The road is not open. | {herald}", "", fifteen]
}

test "she's told what's new to her, and the form is ready for another on that story" {
  tab = open_with([mill_a])
  tab.resize(320, 500)
  tab.click("Mark read: Fire at the mill")
  tab.click("Add an article")
  fill_in(tab, Details { ..mill_b, story: "MILL FIRE" })
  wait(5m)
  tab.click("Add it")
  expect tab.texts(css(".receipt")) == ["Added Mill fire latest. It has 2 new of 3 sentences."]
  expect typed(tab) == Details { story: "Mill fire", date: "2027-03-01", time: "09:05" }
  expect tab.is_focused("Outlet") and refusals(tab) == []
  expect 0.0 <= tab.bounding_box(css(".receipt")).y < 400.0
}

test "what she has read in Port Averil doesn't count" {
  tab = open_tab("/articles/kestrel-bridge-coastal-wire")
  tab.click("Mark as read")
  tab.visit("/add")
  text = "The rail bridge upstream is a separate structure, and trains are running as usual."
  fill_in(tab, Details { ..mill_a, text })
  tab.click("Add it")
  expect tab.texts(css(".receipt")) == ["Added Fire at the mill. It has 1 new of 1 sentence."]
  expect chosen(tab) == ["My articles"]
}

test "the date and time start as now where she is, and stay once she has begun" {
  tab = open_blank_tab()
  tab.set_time_zone("Pacific/Honolulu")
  tab.visit("/add")
  expect typed(tab) == Details { date: "2027-02-28", time: "23:00" }
  wait(1h)
  tab.reload()
  tab.type("Outlet", "Wire")
  wait(1h)
  tab.reload()
  expect typed(tab) == Details { outlet: "Wire", date: "2027-03-01", time: "00:00" }
}

test "the form offers her stories" {
  tab = open_with([mill_a, Details { ..mill_b, story: "Flood" }, mill_c])
  tab.click("Add an article")
  tab.click("Story")
  expect tab.texts(role(:option)) == ["Mill fire", "Flood"]
  tab.type("Story", "fl")
  tab.click(role(:option))
  expect tab.value("Story") == "Flood"
  tab.press("down")
  expect tab.texts(role(:option)) == ["Mill fire", "Flood"]
}

test "a refusal says what's wrong, adds nothing, and keeps what she typed through a reload" {
  (details, count, reason) = each(
    (Details { ..mill_b, outlet: "" }, 1, "The outlet is needed."),
    (Details { ..mill_b, text: "   " }, 1, "The text is needed."),
    (Details { ..mill_b, date: "" }, 1, "The date is needed."),
    (
      Details { ..mill_b, text: "Mill fire ".repeat(2000) + "." },
      1,
      "The text has 20,001 characters, and the limit is 20,000.",
    ),
    (mill_b, 50, "You already have 50 articles, which is the limit. Remove one to make room."),
  )
  tab = open_with(List.filled(count, mill_a))
  tab.click("Add an article")
  fill_in(tab, details)
  expect refusals(tab) == []
  tab.click("Add it")
  expect refusals(tab) == [reason] and typed(tab) == details and tab.count(css(".receipt")) == 0
  tab.reload()
  expect typed(tab) == details
  tab.click("News")
  expect headlines(tab) == List.filled(count, mill_a.headline)
}

test "a fiftieth article, with a text of 20,000 characters, is taken" {
  tab = open_with(List.filled(49, mill_a))
  add_each(tab, [Details { ..mill_b, text: "Mill fire ".repeat(2000) }])
  expect headlines(tab).size == 50
}

test "a browser that can't save says so, and she can try again" {
  tab = open_tab("/add")
  fill_in(tab, mill_a)
  tab.set_storage_full(true)
  tab.click("Add it")
  expect refusals(tab) == ["This browser couldn’t save it. Its storage may be full, or turned off."]
  expect typed(tab) == mill_a and tab.count(css(".receipt")) == 0
  tab.set_storage_full(false)
  tab.click("Add it")
  tab.visit("/")
  expect headlines(tab) == ["Fire at the mill"]
}

test "two tabs each keep their own draft, and both articles" {
  (first, second) = (open_tab("/add"), open_tab("/add"))
  fill_in(first, mill_a)
  fill_in(second, mill_b)
  first.click("Add it")
  second.click("Add it")
  for tab in [first, second] {
    tab.reload()
    tab.click("News")
    expect headlines(tab) == ["Fire at the mill", "Mill fire latest"]
  }
}

test "a tab that has missed another's articles still keeps them, and counts them" {
  all = clipped(List.filled(50, mill_a))
  tab = open_tab("/add")
  for it in all {
    tab.store(:unsent, "article/{it.id}", json.encode(it), is_heard: false)
  }

  fill_in(tab, mill_b)
  tab.click("Add it")
  expect refusals(tab)[0].starts_with("You already have 50 articles")
}
