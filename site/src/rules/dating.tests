import ./samples { sample }

// The hour that each article's first sentence is dated with, if they're filed at these hours.
fn dated_at(hours: [Int], texts: [Str]) -> List<Int> {
  articles = List.filled_by(texts.size, i => sample("{i}", texts[i], filed: "{hours[i]}"))
  dates = traced(articles).map(it => it.first_reported(it.body.sentences[0]).to_int() else -1)
  expect traced(articles.reversed()) == traced(articles).reversed()
  dates
}

// The same, if they're filed at 0, 1, 2 and so on.
fn dated(texts: [Str]) -> List<Int> { dated_at(List.filled_by(texts.size, i => i), texts) }

const first = "A train derailed outside Holbeck on Monday, injuring 34 people."
const second = "A train derailed outside Holbeck on Monday, injuring 52 people."
const reprint = "A train derailed near Holbeck on Monday, injuring 34 people."
const second_again = "A train derailed near Holbeck on Monday, injuring 52 people."

test "a rewording is dated with the old report only once its figure has been changed" {
  expect dated([first, second, reprint]) == [0, 1, 0]
  expect dated([first, reprint, second]) == [0, 1, 2]
  expect dated([first, second, second_again]) == [0, 1, 2]
  expect dated([]) == []
}

test "reports that were filed at the same minute aren't later than each other" {
  expect dated_at([0, 1, 1], [first, second, reprint]) == [0, 1, 1]
  expect dated_at([0, 0, 1], [first, second, reprint]) == [0, 0, 1]
}

test "a copy of a reprint has its date, and so has a rewording that's close only to the reprint" {
  further = "A train came off near Holbeck, injuring 34 people."
  expect dated([first, second, reprint, reprint]) == [0, 1, 0, 0]
  expect dated([first, reprint, second, reprint]) == [0, 1, 2, 1]
  expect dated([first, second, further]) == [0, 1, 2]
  expect dated([first, second, reprint, further]) == [0, 1, 0, 0]
}

test "a reprint doesn't make the newer figure an old one" {
  expect dated([first, second, reprint, second_again]) == [0, 1, 0, 3]
}

test "a sentence goes back only if it gives the old figure as the old report did" {
  (text, hour) = each(
    ("A train derailed outside Holbeck on Monday, leaving thirty-four hurt.", 0),
    ("A train derailed outside Holbeck on Monday, injuring 34 people and killing 3 people.", 0),
    ("A train derailed outside Holbeck on Monday, injuring many people.", 2),
    ("A train derailed outside Holbeck on Monday, injuring 52 people, up from 34.", 2),
    ("A train derailed outside Holbeck on Monday, injuring 60 people, up from 34.", 2),
    ("A train derailed outside Holbeck on Monday, not injuring 34 people.", 2),
    ("Hospitals treated 34 passengers.", 2),
  )
  expect dated([first, second, text]) == [0, 1, hour]
}

test "of two figures, it's the one that was changed that has to come back" {
  (before, after) = ("The crash hurt 34 and killed 2.", "The crash hurt 52 and killed 2.")
  expect dated([before, after, "The crash hurt 34 and killed some."]) == [0, 1, 0]
  expect dated([before, after, "The crash hurt many and killed 2."]) == [0, 1, 2]
  expect dated([before, after, "The crash hurt 34 and killed 3."]) == [0, 1, 2]
}

test "a figure goes back only to its own count, and only once that has been changed" {
  (last, hour) = each(
    ("12 people were hurt", 0),
    ("3 people are missing and 12 were injured", 0),
    ("12 people were killed", 2),
    ("12 people were killed and some injured", 2),
    ("2 people have been killed", 2),
  )
  tolls: List<Text> = ["12 people were injured and 2 killed", "15 people were injured", last]
  texts = tolls.map(it => "Police in Holbeck said on Monday that {it}.")
  expect dated(texts.map(it => it[..])) == [0, 1, hour]
}

test "figures that were swapped can come back" {
  expect dated(["They won 3 and lost 5.", "They won 5 and lost 3.", "They have won 3 and lost 5."])
    == [0, 1, 0]
}

test "a reversal changes no figure, even if its sentence has one" {
  shut = each("The road is not open for 3 days.", "The road is not open for 5 days.")
  expect dated(["The road is open for 3 days.", shut, "The road is open again for 3 days."])
    == [0, 1, 2]
}

test "all three reports have to be on one story" {
  elsewhere = each(0..3)
  texts: List<Text> = [first, second, reprint]
  articles = List.filled_by(3, i => {
    sample("{i}", texts[i], filed: "{i}", topic: if i == elsewhere { "Other" } else { "Crash" })
  })

  expect traced(articles).all(it => it.earlier_dates.is_empty())
}
