// Splits running text into paragraphs and sentences.
import ./sentence { Sentence }

const closing = ascii_set("\"')]")

// Each line that has a word in it is a paragraph.
pub fn paragraphs(text: Str) -> List<List<Sentence>> {
  text.split_text("\n").map(sentences).filter(paragraph => not paragraph.is_empty())
}

fn sentences(paragraph: Str) -> List<Sentence> {
  words = paragraph.words().list()
  var found = List<Sentence>(), start = 0
  for i, word in words {
    if i == words.size - 1 or ends_sentence(word, words[i + 1]) {
      found.push(Sentence(words[start..i + 1].join(" ")))
      start = i + 1
    }
  }

  found
}

fn ends_sentence(word: Str, next: Str) -> Bool {
  bare = word.trim_suffix("”").trim_suffix("’").trim_end_chars(closing)
  if next[0] is 'a'..='z' { return false }
  if bare.ends_with("!") or bare.ends_with("?") { return true }
  stem = bare.strip_suffix(".") else return false
  not is_abbreviation(stem) and not (stem == "No" and next[0].is_digit())
}

fn is_abbreviation(stem: Str) -> Bool {
  is_initial = stem.size == 1 and stem[0] is 'A'..='Z'
  is_initial or stem is "Mr" | "Mrs" | "Ms" | "Dr" | "Prof" | "St" | "U.S" | "U.K"
}
