import ./plan
import ./ranking
import ./samples { is_hidden, sample }

// The text in the order that a screen draws it, with each piece of small print in brackets.
fn drawn(body: Body) -> Text {
  var parts = List<Text>()
  for position in 0..body.sentences.size {
    for run in body.runs(position) {
      parts += body.small_print_at(position, run.start).map(it => "[{it.text}]")
      parts.push(run.text(body.sentences[position]))
    }
  }

  parts += body.small_print_at(body.sentences.size, 0).map(it => "[{it.text}]")
  parts.join(" ")
}

// Many of these run on from the paragraph above, or into the one below.
const news: List<Text> = [
  "It shut. Crews found 12 cracks.", "It shut. Crews found 13 cracks.", "34 people were hurt.",
  "Is it open?", "No. It is shut.", "They said:", "“It fell,” he said.", "It shut at 5 p.m.",
]

const dateline = "HOLBECK, Jan 4 (Wire) -"

data Drawn { news: u8, has_dateline: Bool, has_advertisement: Bool }

test "an article is the same with its small print as without it, which stays in place" (
  all: List<Drawn>,
  has_byline: Bool,
  has_credit: Bool,
) {
  // The small print is in brackets here.
  var marked = List<Text>(), plain = List<Text>()
  if has_byline { marked.push("[By Joe Bell]") }
  for it in all {
    text = news[it.news % 8]
    if it.has_advertisement { marked.push("[Advertisement]") }

    // After some news, or as the label of a bare "No.", the same words are news too.
    is_dateline = it.has_dateline and plain.is_empty() and not text.starts_with("No.")
    kept = if it.has_dateline and not is_dateline { "{dateline} {text}" } else { text }
    marked.push(if is_dateline { "[{dateline}] {text}" } else { kept })
    plain.push(kept)
  }

  if has_credit { marked.push("[(Reporting by Ann Lee)]") }
  gap = each("\n\n", "\n", "\r\n\r\n", "\n\u{a0}\n")
  pasted = sample("pasted", marked.join(gap).replace("[", "").replace("]", ""))
  clean = sample("clean", plain.join(gap))
  expect drawn(pasted.body) == marked.join(" ")
  expect (pasted.body.sentences, pasted.body.paragraphs)
    == (clean.body.sentences, clean.body.paragraphs)

  read = [sample("seen", "It shut. Crews found 12 cracks. Is it open? No.")]
  (with_it, without_it) = (ranking.assess(pasted, read), ranking.assess(clean, read))
  expect with_it.verdicts == without_it.verdicts
  expect plan.seconds_to_read(with_it) == plan.seconds_to_read(without_it)
}

test "a changed figure or an added negation isn't hidden as small print" {
  (seen, text) = each(
    ("GUILTY - The jury has gone home.", "NOT GUILTY - The jury has gone home."),
    ("TWO TRAINS - The line is shut.", "THREE TRAINS - The line is shut."),
    ("HOLBECK (34 Hurt) - The line is shut.", "HOLBECK (52 Hurt) - The line is shut."),
    ("DUE JAN 4 - Send in your claim.", "DUE JAN 5 - Send in your claim."),
    ("ARRESTS - 3\n\nIt shut.\n\nFINES - 12", "ARRESTS - 12"),
    ("DEAD - At least 3 people.\n\nHURT - At least 12 people.", "DEAD - At least 12 people."),
    ("By Ten Votes\n\nShe won.", "By Nine Votes\n\nShe won."),
    ("It shut.\n\n(Reporting by Ann Lee; Toll 34)", "It shut.\n\n(Reporting by Ann Lee; Toll 52)"),
    (
      "Is it open? Yes. Is the pub open?\n\nAdvertisement\n\nNot yet.",
      "Is it open?\n\nAdvertisement\n\nNot yet.",
    ),
  )
  expect not is_hidden(text, seen)
}
