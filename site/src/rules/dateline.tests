const text = "A train derailed - again - on Monday."

fn is_found(front: Str, rest: Str = text) -> Bool {
  found = text_after(front + rest) else return false
  expect found == rest
  true
}

test "a dateline is a place, a date or an agency or both, and a dash" {
  place = each("HOLBECK", "NORTH HOLBECK", "ST. JOHN’S", "SÃO PAULO/STOKE-ON-TRENT", "PARIS, TEXAS")
  date = each("", ", Jan 4", " Jan. 31", ", 4th January 2027")
  agency = each("", " (Wire)", " (Agence France-Presse)", " [AP]")
  expect is_found("{place}{date}{agency} {each("-", "--", "–", "—")} ") == (date + agency != "")
}

test "with an agency, the place may have a region" {
  region = each("England", "West Yorkshire", "Ill.", "N. Ireland", "Isle of Man", "D.C., America")
  agency = each("", " (AP)")
  expect is_found("NORTH HOLBECK, {region}{each("", ", Jan 5")}{agency} — ") == (agency != "")
}

test "a date can be written in several ways" {
  date = each(
    "January 4",
    "JAN 4",
    "Sept. 21st",
    "4 May",
    "May 4, 2027",
    "Monday",
    "Monday, Jan 4, 2027",
    "2027-01-04",
    "4/1/2027",
    "04.01.27",
  )
  expect is_found("CAPE MAY, {date}{each("", ",")} (Wire) - ")
}

test "figures are a date just when the calendar has one" {
  year = each(2027, 2028)
  days = time.Date { year, month: 1, day: 1 }.through(time.Date { year, month: 12, day: 31 })
  real = Set.of(days.map(it => (Int(it.month), Int(it.day))))
  for month in [0, 1, 2, 4, 12, 13, 47] {
    for day in [0, 1, 12, 13, 28, 29, 30, 31, 32, 52] {
      is_real = real.has((month, day))
      expect is_found("HOLBECK, {year}-{month}-{day} - ") == is_real
      expect is_found("HOLBECK, {day}/{month}/{year} - ") == (is_real or real.has((day, month)))
      expect is_found("HOLBECK, {month}.{day}.{year % 100} - ")
        == (is_real or real.has((day, month)))
      expect not is_found("SENATE, {day}-{month}-{year % 10} - ")
      name = time.month_names.get(month - 1) else continue
      expect is_found("HOLBECK, {name} {day}, {year} - ") == is_real
      expect is_found("HOLBECK, {day} {name} (Wire) - ") == (is_real or (month, day) == (2, 29))
    }
  }
}

test "any space will do, and the text may start on the next line" {
  expect is_found(each("\u{feff} HOLBECK\u{a0}(Wire)\u{a0}—\u{2009}", "\tHOLBECK  [AP]  -\r\n"))
  expect is_found("HOLBECK, Jan 4 (Wire) -", rest: "")
}

test "other words before a dash aren't a dateline" {
  expect not is_found(
    each(
      "",
      "- ",
      "HOLBECK - ",
      "HOLBECK (Wire)-",
      "HOLBECK (Wire) -",
      "HOLBECK (Wire)— ",
      "HOLBECK (Wire): ",
      "(Wire) - ",
      "Jan 4 - ",
      "HOLBECK (Wire - ",
      "HOLBECK (pictured) - ",
      "HOLBECK, Jan 32 - ",
      "HELPLINE, 0800-555-123 - ",
      "DEATH TOLL, Jan 4 - ",
    )
  )
}

test "nor are words that aren't a place, even with an agency" {
  front = each(
    "Holbeck",
    "Holbeck, England",
    "Q",
    "HOLBECK residents",
    "HOLBECK England",
    "HOLBECK, residents",
    "HOLBECK, Closed",
    "HOLBECK, Train Driver Dies In Hospital",
    "SHUT\nHOLBECK",
    "“HOLBECK",
    "WHY?",
    "THE BRIDGE OVER THE MARLE STAYS SHUT",
    "THE LINE IS SHUT",
    "UPDATE",
    "BREAKING NEWS",
    "MONDAY",
    "FALSE",
  )
  expect not is_found("{front}{each("", " (Wire)")} - ")
}

test "nor is anything with a negation, or a figure that isn't its date" {
  front = each(
    "NOT SAFE",
    "NO TRAINS",
    "IT WON’T RUN",
    "12 TRAINS",
    "TWO TRAINS",
    "M62",
    "HOLBECK, 34",
    "HOLBECK, Jan 4, 52",
    "HOLBECK, Feb 30",
    "HOLBECK, Platform Two",
    "HOLBECK, Not England",
    "HOLBECK (34 Trains)",
    "HOLBECK (Not Verified)",
    "DEADLINE JAN 4",
  )
  expect not is_found("{front}{each("", " (Wire)")} - ")
}

test "a sentence after a dateline may start with a figure, a quote, a brand or a small letter" {
  rest = each("34 people died.", "“No,” he said.", "eBay has left.", "the space agency - said so.")
  expect is_found(each("HOLBECK (Wire) - ", "HOLBECK, Jan 4 - "), rest: rest)
  expect not is_found("NASA - ", rest: rest)
}
