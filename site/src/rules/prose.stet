// Splits running text into paragraphs and sentences. A sentence that's cut in two can be hidden a
// piece at a time, as "Jan. 12" is by "Jan. 3" and "Feb. 12". So when in doubt, this doesn't cut.
import ./sentence { Sentence }
import ./terms { ends_clause, has_digit, words_of }
import ./vocabulary

const opening = ascii_set("\"'([")
const closing = ascii_set("\"')]")
const consonants = ascii_set("bcdfghjklmnpqrstvwxz")

pub fn paragraphs(text: Str) -> List<List<Sentence>> {
  unwrapped(text).map(words => sentences(words).map(run => Sentence(run.join(" "))))
}

// The words of each paragraph. A line that stops partway through a sentence runs on to the next,
// unless it looks like a heading, with no pause at its end and a blank line below.
fn unwrapped(text: Str) -> List<List<Text>> {
  var found = List<List<Text>>(), open = List<Text>(), is_after_blank = false
  for line in text.split_text("\n") {
    words = line.words().list()
    if open.last() is some(last) and words.first() is some(next) {
      is_heading = is_after_blank and not ends_clause(last) and not is_bare_answer(next)
      if is_heading or ends_sentence(last, next) { found.push(replace(edit open, [])) }
    }

    for word in words { open.push(word) }
    is_after_blank = words.is_empty()
  }

  if not open.is_empty() { found.push(open) }
  found
}

// The words of each sentence in a paragraph.
fn sentences(words: [Text]) -> List<List<Text>> {
  // No word is lost or moved, and a sentence only ends at a stop or with its paragraph. A question
  // is never parted from its answer.
  claim result.flat_map(run => run) == words
  claim every i in 1..result.size { result[i - 1].last() is some(word) and has_stop(word) }
  claim every i in 1..result.size { result[i - 1].last() is some(word) and not word.has('?') }

  var found = List<List<Text>>(), open = List<Text>()
  for word in words {
    if open.last() is some(last) and ends_sentence(last, word) {
      found.push(replace(edit open, []))
    }

    open.push(word)
  }

  if not open.is_empty() { found.push(open) }
  found
}

// Whether a word ends in a full stop, a "!" or a "?", apart from any closing quotes and brackets.
spec fn has_stop(word: Str) -> Bool {
  bare = word.trim_suffix("”").trim_suffix("’").trim_end_chars(ascii_set("\"')]"))
  bare.ends_with(".") or bare.ends_with("!") or bare.ends_with("?")
}

fn ends_sentence(word: Str, next: Str) -> Bool {
  bare = without_closing(word)
  if not (bare.ends_with(".") or bare.ends_with("!") or bare.ends_with("?")) { return false }
  if without_opening(next).get(0) is some('a'..='z') or is_bare_answer(next) { return false }
  stem = without_opening(bare).strip_suffix(".") else return true

  // Any short word may be an abbreviation when a figure follows, as in "para. 12".
  not is_abbreviation(stem) and not has_digit(next)
}

fn without_opening(word: Str) -> Str {
  word.trim_prefix("“").trim_prefix("‘").trim_start_chars(opening)
}

fn without_closing(word: Str) -> Str {
  word.trim_suffix("”").trim_suffix("’").trim_end_chars(closing)
}

// A sentence such as "No." or "Twelve." means nothing without the one before it.
fn is_bare_answer(word: Str) -> Bool {
  bare = without_closing(word)
  (bare.ends_with(".") or bare.ends_with("!"))
    and words_of(word).any(it => it.terms.any(term => term.kind is :figure | :negation))
}

fn is_abbreviation(stem: Str) -> Bool {
  is_initial = stem.size == 1 and stem[0] is 'A'..='Z'
  has_no_vowel = stem.lower_ascii().bytes.all(letter => consonants.has(letter))
  is_dotted = stem.cut_last('.') is (_, some(end)) and not has_digit(end)  // "p.m." or "so..."
  is_initial or has_no_vowel or is_dotted or vocabulary.is_abbreviation(stem)
}
