const credit = "(Reporting by Ann Lee; Editing by Tom Ward)"

fn found_in(text: Str) -> List<Text> {
  pieces(text).filter(it => it.kind != :news).map(it => "{it.kind.name}: {it.text.trim()}")
}

fn news(text: Str) -> Text { news_in(pieces(text)) }

test "each kind is found, however the paragraphs are parted" {
  paragraphs: List<Text> = [
    "By Joe Bell", "HOLBECK (Wire) – 34 were hurt.", "ADVERTISEMENT", "LEEDS - Is it open?",
    "advertisement", "Not yet.", credit,
  ]
  expect found_in(paragraphs.join(each("\n\n", "\n", "\r\n\r\n", " \n\u{a0}\n\n"))) == [
    "byline: By Joe Bell", "dateline: HOLBECK (Wire) –", "advertisement: ADVERTISEMENT",
    "advertisement: advertisement", "credit: {credit}",
  ]
}

test "small print that's out of its place, or part of a paragraph, is news" {
  text = each(
    "It shut.\n\nBy Joe Bell\n\nIt rained.",
    "{credit}\n\nIt shut.",
    "It shut. {credit}",
    "It shut. HOLBECK (Wire) - It rained.",
    "It shut.\n\nHOLBECK (Wire) - It rained.",
    "It went to\nNATO (Brussels) - Britain objected.",
    "By Joe Bell It shut.",
    "By Joe Bell’s\ncount, it rose.",
    "He saw the\nadvertisement\nJones ran.",
    "Advertisement.",
    "Advertisement\nboards fell.",
    "Advertisement boards fell.",
    "Sign up for our newsletter",
  )
  expect found_in(text) == [] and news(text) == text
}

test "capitals are a dateline just when they have an agency or a date, and lead the news" {
  (above, is_first) = each(
    ("", true),
    ("Advertisement\n\nBy Joe Bell\n\n", true),
    ("It shut.\n", false),
    ("Train crash\n\n", false),
  )
  (front, is_marked) = each(
    ("HOLBECK", false),
    ("HOLBECK, England", false),
    ("HOLBECK, 52-47-1", false),
    ("HOLBECK, Jan 4", true),
    ("SMITH (Lab)", true),
    ("HOLBECK, England (AP)", true),
  )
  (rest, is_entry) = each(
    ("Two people died.", false),
    ("34 were hurt.", false),
    ("Bridge shut\n\nIt fell.", false),
    ("Two trains\ncollided on Monday.", false),
    ("\n\nA train derailed, injuring 34 people", false),
    ("12", true),
    ("None.", true),
    ("12,345 votes.", true),
    ("12,345 votes (45.2%, up 3.1 points)", true),
    ("At least 12\nFINES - 3", true),
    ("At least 12. Crews are still searching.", true),
    ("12,345 votes\nJONES (Con) - 12,301 votes\nTurnout was low.", true),
    ("\n\nAdvertisement\n\nAt least 12.", true),
  )
  found = found_in("{above}{front} - {rest}").filter(it => it.starts_with("dateline"))
  expect found.join("")
    == if is_first and is_marked and not is_entry { "dateline: {front} -" } else { "" }
}

test "a byline is still first, and a credit last, beside other small print" {
  text = "Advertisement\n\nBy Joe Bell\n\nBy Ann Lee\n\nIt shut.\n\n{credit}\n\nAdvertisement\n"
  expect news(text).trim() == "It shut."
}

test "a byline or a credit may take two lines" {
  (byline, wrapped) = ("By Joe Bell\nRail Editor", credit.replace("; ", ";\n"))
  expect found_in("{byline}\n\nIt shut.\n{wrapped}") == ["byline: {byline}", "credit: {wrapped}"]
}

const parts: List<Text> = [
  "By Joe Bell", "Advertisement", "advertisement", "HOLBECK, Jan 4 (Wire) -", "LEEDS —", credit,
  "It shut.", "They said:", "Is it open?", "Bridge shut", "and so on", "12", "No.", "Rail Editor",
]

const breaks: List<Text> = [" ", "\n", "\n\n", "\r\n"]

test "in any jumble, nothing is lost, and what's left has no more small print" (
  drawn: List<(u8, u8)>,
) {
  text = drawn.map(((part, gap)) => parts[Int(part) % parts.size] + breaks[gap % 4]).join("")
  expect pieces(text).map(it => "{it.text}").join("") == text
  expect found_in(news(text)) == []
}

test "nothing is lost from any other text" (text: Text) {
  expect pieces(text).map(it => "{it.text}").join("") == text
}
