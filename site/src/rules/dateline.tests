const text = "A train derailed - again - on Monday."

fn is_found(front: Str, rest: Str = text) -> Bool {
  found = text_after(front + rest) else return false
  expect found == rest
  true
}

test "a dateline is a place, perhaps a date, perhaps an agency, and a dash" {
  place = each("HOLBECK", "NORTH HOLBECK", "ST. JOHN’S", "SÃO PAULO/STOKE-ON-TRENT", "PARIS, TEXAS")
  date = each("", ", Jan 4", " Jan. 31", ", 4th January 2027")
  agency = each("", " (Wire)", " (Agence France-Presse)", " [AP]")
  expect is_found("{place}{date}{agency} {each("-", "--", "–", "—")} ")
}

test "a date can be written in several ways" {
  date = each(
    "January 4",
    "JAN 4",
    "Sept. 21st",
    "4 May",
    "May 4, 2027",
    "Monday",
    "Monday, Jan 4, 2027",
    "2027-01-04",
    "4/1/2027",
    "04.01.27",
  )
  expect is_found("CAPE MAY, {date}{each("", ",")} (Wire) - ")
}

test "any space will do, and the text may start on the next line" {
  expect is_found(each("\u{feff} HOLBECK\u{a0}(Wire)\u{a0}—\u{2009}", "\tHOLBECK  -\r\n"))
  expect is_found("HOLBECK, Jan 4 (Wire) -", rest: "")
}

test "other words before a dash aren't a dateline" {
  expect not is_found(
    each(
      "",
      "- ",
      "Holbeck - ",
      "HOLBECK-",
      "HOLBECK -",
      "HOLBECK— ",
      "HOLBECK: ",
      "(Wire) - ",
      "Jan 4 - ",
      "Q - ",
      "HOLBECK residents - ",
      "HOLBECK, England (AP) - ",
      "SHUT\nHOLBECK - ",
      "“HOLBECK - ",
      "HOLBECK (Wire - ",
      "HOLBECK (pictured) - ",
      "HOLBECK, Jan 32 - ",
      "WHY? - ",
      "THE BRIDGE OVER THE MARLE STAYS SHUT - ",
      "THE LINE IS SHUT - ",
      "UPDATE - ",
      "BREAKING NEWS — ",
      "MONDAY - ",
      "FALSE - ",
      "DEATH TOLL, Jan 4 - ",
    )
  )
}

test "nor is anything with a negation, or a figure that isn't its date" {
  front = each(
    "NOT SAFE",
    "NO TRAINS",
    "IT WON’T RUN",
    "12 TRAINS",
    "TWO TRAINS",
    "M62",
    "HOLBECK, 34",
    "HOLBECK, Jan 4, 52",
    "HOLBECK (34 Trains)",
    "HOLBECK (Not Verified)",
    "DEADLINE JAN 4",
  )
  expect not is_found("{front}{each("", " (Wire)")} - ")
}

test "capitals stay with an aside or a fact box's entry, unless they have a date or an agency" {
  rest = each("the space agency - said so.", "12", "None.", "At least 12\nFINES - 3")
  expect not is_found("NASA - ", rest: rest)
  expect is_found(each("HOLBECK (Wire) - ", "HOLBECK, Jan 4 - "), rest: rest)
}

test "a sentence after a dateline may start with a figure, a quote or a brand" {
  expect is_found("HOLBECK - ", rest: each("34 people died.", "“No,” he said.", "eBay has left."))
}
