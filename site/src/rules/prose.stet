// Splits running text into paragraphs and sentences. A sentence that's cut in two can be hidden a
// piece at a time, as "Jan. 12" is by "Jan. 3" and "Feb. 12". So when in doubt, this doesn't cut.
import unicode
import ./fact_box
import ./sentence { Sentence }
import ./terms { ends_clause, has_digit }
import ./vocabulary

const opening = ascii_set("\"'([")
const closing = ascii_set("\"')]")
const consonants = ascii_set("bcdfghjklmnpqrstvwxz")

pub fn paragraphs(text: Str) -> List<List<Sentence>> {
  unwrapped(text).map(words => sentences(words).map(run => Sentence(run.join(" "))))
}

// The words of each paragraph. A line that stops partway through a sentence runs on to the next,
// unless it looks like a heading, with no pause at its end and a blank line below.
fn unwrapped(text: Str) -> List<List<Text>> {
  var found = List<List<Text>>(), open = List<Text>(), is_after_blank = false
  for line in text.split_text("\n") {
    words = line.words().list()
    if open.last() is some(last) and words.first() is some(next) {
      leads_on = ends_clause(last) or last.has('?') or starts_small(next)
      if ends_sentence(last, next)
          or (is_after_blank and not leads_on and not fact_box.stays_with_heading(line)) {
        found.push(replace(edit open, []))
      }
    }

    for word in words { open.push(word) }
    is_after_blank = words.is_empty()
  }

  if not open.is_empty() { found.push(open) }
  found
}

// The words of each sentence in a paragraph.
pub fn sentences(words: [Text]) -> List<List<Text>> {
  // No word is lost or moved, and a sentence only ends at a stop or with its paragraph. A question
  // is never parted from its answer.
  claim result.flat_map(run => run) == words
  claim every i in 1..result.size { result[i - 1].last() is some(word) and has_stop(word) }
  claim every i in 1..result.size { result[i - 1].last() is some(word) and not word.has('?') }

  var found = List<List<Text>>(), open = List<Text>()
  for word in words {
    if open.last() is some(last) and ends_sentence(last, word) {
      found.push(replace(edit open, []))
    }

    open.push(word)
  }

  if not open.is_empty() { found.push(open) }
  found
}

// Whether a word ends in a full stop or a "!", apart from any closing quotes and brackets.
spec fn has_stop(word: Str) -> Bool {
  bare = word.trim_suffix("”").trim_suffix("’").trim_end_chars(ascii_set("\"')]"))
  bare.ends_with(".") or bare.ends_with("!")
}

fn ends_sentence(word: Str, next: Str) -> Bool {
  if not ends_in_stop(word) or word.has('?') { return false }
  if starts_small(next) or fact_box.stays_with_sentence(next) { return false }
  stem = without_opening(without_closing(word)).strip_suffix(".") else return true

  // Any short word may be an abbreviation when a figure follows, as in "para. 12".
  not is_abbreviation(stem) and not has_digit(next)
}

pub fn starts_small(word: Str) -> Bool { without_opening(word).get(0) is some('a'..='z') }

fn without_opening(word: Str) -> Str {
  word.trim_prefix("“").trim_prefix("‘").trim_start_chars(opening)
}

fn without_closing(word: Str) -> Str {
  word.trim_suffix("”").trim_suffix("’").trim_end_chars(closing)
}

pub fn ends_in_stop(text: Str) -> Bool {
  bare = without_closing(text)
  bare.ends_with(".") or bare.ends_with("!")
}

fn is_abbreviation(stem: Str) -> Bool {
  // This is the "Gov" of "ex-Gov".
  (_, word) = unicode.split_suffix_where(stem, c => c is not '-' | '—' | '\u{a0}')
  first = word.first_chars(1)
  is_initial = word == first and first != unicode.lower(first)
  has_no_vowel = word.lower_ascii().bytes.all(letter => consonants.has(letter))
  is_dotted = stem.cut_last('.') is (_, some(end)) and not has_digit(end)  // "p.m." or "so..."
  is_listed = vocabulary.is_abbreviation(word.lower_ascii())
    or vocabulary.is_abbreviation(first + word[first.size..].lower_ascii())
  is_initial or has_no_vowel or is_dotted or is_listed
}
