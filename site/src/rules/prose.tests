import ./samples { Count, is_hidden }

fn split(text: Str) -> List<List<Text>> {
  paragraphs(text).map(paragraph => paragraph.map(sentence => sentence.text))
}

test "text is split into paragraphs and sentences" {
  expect split("It shut. Why? 14 cracks!\n\n“It is safe.” He left")
    == [["It shut.", "Why? 14 cracks!"], ["“It is safe.”", "He left"]]
  expect split(" \n").is_empty()
}

test "not every full stop ends a sentence" {
  text = each("Dr. J. Okafor paid £1.5m.", "It shut at 5 a.m. today.", "Take the No. 9 bus.")
  expect split(text) == [[text]]
}

test "an answer, an entry in a fact box or the rest of a name isn't hidden on its own" {
  (text, seen) = each(
    ("Is it open? Not yet.", "Is it open? Yes, since noon. Is the tunnel open? Not yet."),
    ("Dead\n\n12", "Dead\n\n3\n\nHurt\n\n12"),
    ("Calif. Governor vetoes 12.", "Calif. Governor vetoes 3. Fla. Governor vetoes 12."),
    ("Men back ex-Gov. Hood by 12.", "Men back ex-Gov. Hood by 3. Women back ex-Gov. Hood by 12."),
  )
  expect not is_hidden(text, seen)
}

// If the sentence were cut at `middle`, she would have seen both of its pieces.
fn is_hidden_in_pieces(middle: Str, seen: Str, changed: Str) -> Bool {
  is_hidden("Dead{middle}{changed}.", "Dead{middle}{seen}. Hurt{middle}{changed}.")
}

test "a changed figure or an added negation isn't hidden a piece at a time" {
  middles: List<Text> = [
    " ", ": ", "; ", ", ", " — ", "— ", " – ", " - ", "… ", "... ", " . . . ", " / ", " | ", ") ",
    "” ", " and ", " but ", " (", " “", ": “", ".” ", ". ", "? ", "! ", "\n", "\r\n", ":\n", "\n\n",
    ":\n\n", " on Jan. ", " in para. ", " at approx. ", " on No. ",
  ]
  middle = middles[each(0..middles.size)]
  (seen, changed) = each(("3", "12"), ("£3m", "£12m"), ("Three", "Twelve"), ("Some", "None"))
  expect not is_hidden_in_pieces(middle, seen, changed)
}

test "nor is one that has more words after it" {
  middles: List<Text> = [
    ": ", "; ", ", ", " — ", "… ", "... ", " . . . ", "\n", "\r\n", ":\n\n", " on Mt. ",
    " at 5 p.m. ", " in the U.N. ", " says Gov. ", " says “Dr. ", " says (Prof. ", " says A. ",
    " vs. ",
  ]
  middle = middles[each(0..middles.size)]
  (seen, changed) = each(("3 men", "12 men"), ("Hood has 3", "Hood has 12"), ("It is", "It isn’t"))
  expect not is_hidden_in_pieces(middle, seen, changed)
}

test "nor is the answer to a question, however long it is and wherever it starts" {
  middle = "{each("?", "?”", "?)", "?!")}{each(" ", "\n", "\n\n")}"
  (seen, changed) = each(("Yes, it is", "Not yet"), ("About 3 are", "About 12 are"), ("3", "12"))
  expect not is_hidden_in_pieces(middle, seen, changed)
}

test "nor is the entry under a label in a fact box" {
  frame = each("_", "_ people", "_ people.", "At least _", "about _ people.", "£_m")
  (seen, changed) = each(("3", "12"), ("Three", "Twelve"), ("Some", "No"))
  if frame == "£_m" and seen != "3" { return }
  box = "Dead\n\n{frame.replace("_", seen)}\n\nHurt\n\n{frame.replace("_", changed)}"
  expect not is_hidden("Dead\n\n{frame.replace("_", changed)}", box)
}

const entries: List<Text> = [
  "#", "# people", "At least #", "About # people", "More than # so far", "An estimated #",
  "Up to # injured", "Now #, police said", "Between # and 90", "Confirmed at #", "Over £#m",
  "At least #, including 2 children",
]

data Entry { frame: u8, stop: u8, has_comment: Bool }

fn Entry.text(self, figure: Int) -> Text {
  ending = ["", ".", "!", ".”"][@stop % 4]
  comment = if @has_comment and ending != "" { " Crews are still searching." } else { "" }
  entries[Int(@frame) % entries.size].replace("#", "{figure}") + ending + comment
}

test "a fact box is hidden just when each label has the figure that she read under it" (
  entry: Entry,
  seen: (Count, Count),
  next: (Count, Count),
) {
  gap = each("\n\n", "\n", "\r\n\r\n")
  boxes = [seen, next].map(((dead, hurt)) => {
    ["Deaths", entry.text(dead), "Injuries", entry.text(hurt)].join(gap)
  })

  expect is_hidden(boxes[1], boxes[0]) == (seen == next)
}

test "a heading stays apart from a full sentence, however short, that has a figure or a negation" {
  text = each(
    "At least 12 people died.",
    "About 12 are missing.",
    "Police arrested 3.",
    "Rovers won 3-0.",
    "It isn’t safe.",
    "The crash leaves at least 12 people in hospital.",
  )
  expect split("Train crash\n\n{text}") == [["Train crash"], [text]]
}

test "a figure stays with any full stop before it, and so does a small letter" {
  text = each("See para. 12 of it.", "It cost Rs. 400 each.", "He cried “Stop!” (not twice).")
  expect split(text) == [[text]]
}

test "no common abbreviation ends a sentence" {
  abbreviations = """
    Mr Mrs Ms Dr St Jr Lt Sgt Ltd Prof Gov Sen Rep Pres Rev Hon Gen Col Maj Capt Adm Det Insp Supt
    Inc Co Corp Bros Dept Ave Jan Feb Mar Apr Jun Jul Aug Sep Sept Oct Nov Dec etc approx e.g U.S U.K
    Ala Ariz Ark Calif Colo Conn Del Fla Ga Ill Ind Kan Ky La Mass Md Mich Minn Miss Mo Mont Neb Nev
    Okla Ore Pa Tenn Va Vt Wash Wis Wyo Mon Tue Tues Wed Thu Thur Thurs Fri Sat Amb Atty Brig Cmdr
    Cllr Messrs Mme Mlle Sec Assn Univ Hwy Fig Vol É
    """
  front = each("", "ex-", "him—", "him\u{a0}", "(")
  for word in abbreviations.words() {
    expect split("Ask {front}{word}. Hood now.")[0].size == 1
    expect split("ASK {front}{word.upper_ascii()}. HOOD NOW.")[0].size == 1
  }
}

test "no mark but a full stop or an exclamation mark ends a sentence" {
  var ends = ""
  for code in 0..0x3100 {
    mark = Char.of(u32(code)) else continue
    if split("It rained{mark} Then it snowed.").flat_map(it => it).size > 1 { ends.push_char(mark) }
  }

  expect ends == "!."
}

test "an ordinary sentence does end, whatever its last word" {
  last = each("it.", "£1.5m.", "4.30am.", "1964.", "12%.", "Wren.", "“safe”.", "safe.”", "(safe.)")
  next = each("He left.", "“He left.”", "Twelve left.", "No buses ran.")
  expect split("We said {last} {next}") == [["We said {last}", next]]
  expect split("We said {last}\n{next}") == [["We said {last}"], [next]]
}

test "a wrapped line runs on, and a heading doesn't" {
  expect split("Bridge shut\n\nThe toll is\r\nnot\n12 pounds. It\nrose.\nThey said:\n\nIt fell.\n")
    == [["Bridge shut"], ["The toll is not 12 pounds.", "It rose."], ["They said: It fell."]]
}

test "a very long sentence isn't cut" {
  text = "The list has {"Eggs, Ham and ".repeat(1000)}12 pies."
  expect split(text) == [[text]]
}

test "no word is lost" (text: Text) {
  kept = split(text).map(paragraph => paragraph.join(" ")).join(" ")
  expect kept.words().list() == text.words().list()
}

test "invisible characters from a paste are kept, and don't make a sentence new" {
  expect split("\u{feff}") == [["\u{feff}"]]
  expect paragraphs("\u{feff}It cost £4\u{a0}million.\r\n")[0][0].repeats(Sentence("It cost £4m."))
}
