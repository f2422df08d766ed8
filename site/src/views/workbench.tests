import test_tabs { css, open_tab }
import ../own_articles { open_story }

with test_tabs

const first = "Say you’ve read this"
const second = "And then you open this"

test "the example has one of everything" {
  tab = open_tab("/try")
  expect tab.texts(css(".count")) == ["4 new of 6 sentences"]
  expect tab.texts(css(".note b")) == ["Reversal", "Different wording", "Changed figure"]
  expect tab.texts(css("mark.changed strong")) == ["aren’t", "13"]
}

test "a note and a dimmed sentence's card name the first text, with no time" {
  tab = open_tab("/try")
  tab.type(first, "It rained. The toll is 12.")
  tab.type(second, "It rained. The toll is 3.")
  expect tab.texts(css(".note b, .note a, .update")) == ["Changed figure", "the first text"]
  tab.hover(css("a.repeat"))
  test_tabs.wait(1s)
  expect tab.texts(css(".sighting small")) == ["You read this in the first text"]
}

test "a sentence that shares just 65% of its words has a note in an article, but not here" {
  start =
    "Crews brought # ladders, ropes, lamps, pumps, saws, jacks, tents, boots, masks, maps, flares"
  seen = "{start.replace("#", "12")}, hot tea, dry socks, fresh bread, jam."
  (end, is_closer) = each(
    ("cold milk, thick coats, green apples, soup", false),
    ("cold milk, thick coats, green apples", true),
  )
  text = "{start.replace("#", "15")}, {end}."
  expect open_story([seen, text], read: ["A"]).texts(css(".flag")) == ["1 changed figure"]
  tab = open_tab("/try")
  tab.type(first, seen)
  tab.type(second, text)
  expect tab.texts(css(".copy mark")) == [text]
  expect tab.texts(css(".flag, .note b")).join(", ")
    == if is_closer { "1 changed figure, Changed figure" } else { "" }
}

fn is_dimmed(text: Str, seen: Str) -> Bool {
  tab = open_tab("/try")
  tab.type(first, seen)
  tab.type(second, text)
  dimmed = tab.texts(css("a.repeat"))
  expect dimmed + tab.texts(css(".copy mark")) == [text]
  not dimmed.is_empty()
}

test "a cut aside only makes a repeat of a sentence with no figure or negation" {
  expect not is_dimmed("The toll is £12.", "The toll, lorries aside, is £12.")
  expect not is_dimmed("The bridge is not open.", "The bridge, lorries aside, is not open.")
  expect is_dimmed(
    "The mayor has called a meeting.",
    "The mayor, Tobias Wren, has called a meeting.",
  )
}

test "\"not that safe\" doesn't hide \"not safe\", though another \"that\" can be dropped" {
  seen = each("The bridge is not that safe.", "The bridge isn't that safe.")
  expect not is_dimmed("The bridge is not safe.", seen)
  expect is_dimmed(
    "Police said the bridge is not safe.",
    "Police said that the bridge is not safe.",
  )
}

test "a repeat in her own text links to the original, until she edits that" {
  tab = open_tab("/try")
  tab.type(first, "It rained. Rates rose to 5%.")
  tab.type(second, "Rates rose to five per cent. Rates rose to 6%.")
  expect tab.texts(css("mark.changed")) == ["Rates rose to 6%."]
  tab.click("Rates rose to five per cent.")
  expect tab.texts(css("#spotlight")) == ["Rates rose to 5%."]
  tab.type(first, "It snowed. It thawed.")
  expect tab.count(css("#spotlight")) == 0 and tab.is_focused(first)
  expect tab.texts(css(".count")) == ["2 new of 2 sentences"]
}

test "each repeat links to its own original, in whichever paragraph that is" {
  (dimmed, original) = each(
    ("It rained.", "It rained."),
    ("Rates rose to five per cent.", "Rates rose to 5%."),
    ("Rates rose to six per cent.", "Rates rose to 6%."),
    ("The road was shut.", "The road was closed."),
  )
  tab = open_tab("/try")
  tab.type(first, "It rained. Rates rose to 5%.\n\nRates rose to 6%. The road was closed.")
  tab.type(second, "It snowed. {dimmed}")
  tab.click(dimmed)
  expect tab.texts(css("#spotlight")) == [original]
}

test "a link works again after she has gone back up to it" {
  tab = open_tab("/try")
  for _ in 0..2 {
    tab.click("The birds were last seen near the station.")
    expect tab.is_focused(css("#spotlight"))
  }
}

test "any link brings its sentence into view, whichever was followed before it" {
  links: List<(Text, Text)> = [
    (css("a.repeat", text: "It rained."), "It rained."),
    (css("a.repeat", text: "It snowed."), "It snowed."),
    (css(".note a"), "The toll is 3."),
  ]
  tab = open_tab("/try")
  tab.resize(800, 600)
  tab.type(first, "It rained. It snowed. The toll is 3.")
  tab.type(second, "")
  tab.paste(second, "It rained. It snowed. The toll is 12.\n{"More news came.\n".repeat(40)}")

  has_mouse = each(false, true)

  // This has each link after each, itself included.
  for i in [0, 0, 1, 1, 2, 2, 0, 2, 1, 0] {
    (link, original) = links[i]
    if has_mouse { tab.click(link) } else { tab.press_in(link, "enter") }
    expect tab.texts(css("#spotlight:focus")) == [original]
    expect 0.0 <= tab.bounding_box(css("#spotlight")).y < 600.0
  }
}

test "the boxes can be emptied, and the example put back" {
  tab = open_tab("/try")
  expect tab.is_disabled("Put the example back")
  tab.type(first, "")
  tab.type(second, " ")
  expect tab.is_visible("Write something in the second box.")
  tab.click("Put the example back")
  expect tab.texts(css(".count")) == ["4 new of 6 sentences"]
}

test "her texts outlast a reload, so the link still leads to the same sentence" {
  tab = open_tab("/try")
  tab.type(first, "It rained. It snowed.")
  tab.type(second, "It snowed.")
  tab.click(css("a.repeat"))
  tab.reload()
  expect tab.texts(css("#spotlight")) == ["It snowed."]
}

test "a paste that's too long isn't cut short and called a repeat" {
  tab = open_tab("/try")
  padding = "It rained all day long in the town and everybody got wet. ".repeat(345)
  for (box, end) in [(first, "The toll is 3."), (second, "The toll is 12.")] {
    tab.type(box, "")
    tab.paste(box, padding + end)
    expect tab.value(box).ends_with(end)
  }

  expect tab.count(css(".count")) == 0
  expect tab.texts(css("[role=alert].too-long"))
    == ["That’s too long to compare. Cut each text to 20,000 characters."]
}

test "each text is compared in full up to the limit, however many bytes that takes" {
  (box, extra) = (each(first, second), each(0, 1))
  tab = open_tab("/try")
  tab.type(box, "")
  tab.paste(box, "é".repeat(20_000 + extra))
  expect (tab.count(css(".count")), tab.count(css(".too-long"))) == (1 - extra, extra)
}

type Interruption = reload | other_screen | other_tab | follow_link | decline_example

test "nothing that she does away from the boxes changes them" {
  set_time_limit(120s)
  var tab = open_tab("/try")
  tab.type(first, "It rained. It snowed.")
  tab.type(second, "It snowed.")
  for step in [each(0..5), each(0..5)].map(i => Interruption.all[i]) {
    match step {
      :reload => tab.reload()
      :other_screen => {
        tab.click("Reading list")
        tab.click("Try to fool it")
      }
      :other_tab => tab = open_tab(tab.address())
      :follow_link => tab.click(css("a.repeat"))
      :decline_example => {
        tab.click("Put the example back")
        tab.press("escape")
      }
    }

    expect (tab.value(first), tab.value(second)) == ("It rained. It snowed.", "It snowed.")
  }
}

test "putting the example back asks first, if she'd lose something" {
  tab = open_tab("/try")
  tab.type(second, "It snowed.")
  tab.click("Put the example back")
  expect tab.value(second) == "It snowed."
  tab.click("Replace them")
  expect tab.texts(css(".count")) == ["4 new of 6 sentences"]
}
