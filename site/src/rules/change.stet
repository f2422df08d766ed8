// How a sentence differs from a similar one. This only labels sentences that are being shown, and
// has no say in what's hidden.
import ./sentence { Sentence }

pub type Change = figure | negation | wording | earlier_figure | earlier_negation

pub fn Change.is_correction(self) -> Bool { self is :figure | :negation }

// Whether she has already read a later version of the fact.
pub fn Change.is_superseded(self) -> Bool { self is :earlier_figure | :earlier_negation }

// Below this, two sentences are taken to be about different things.
pub const least_resemblance = 65

// The percentage of their words that two sentences share, leaving out figures and negations. It's
// 0 if they're about different things.
pub fn resemblance(a: Sentence, b: Sentence) -> Int {
  total = a.plain_words.size + b.plain_words.size
  if total == 0 { return 0 }
  most_shared = a.plain_words.size - a.sketch.surely_missing_from(b.sketch)
  if 200 * most_shared < least_resemblance * total { return 0 }
  var shared = 0
  for word in a.plain_words {
    if b.plain_words.has(word) { shared += 1 }
  }

  if 200 * shared < least_resemblance * total { 0 } else { 200 * shared / total }
}

// `is_earlier` says that `sentence` was first reported before the one that she has seen.
pub fn between(seen: Sentence, sentence: Sentence, is_earlier: Bool = false) -> Change {
  if seen.negations.size != sentence.negations.size {
    return if is_earlier { :earlier_negation } else { :negation }
  }

  if not has_changed_figure(seen, sentence) { return :wording }
  if is_earlier { :earlier_figure } else { :figure }
}

// A figure that's only added or cut is a detail, and not a correction.
fn has_changed_figure(seen: Sentence, sentence: Sentence) -> Bool {
  (before, after) = (numbers(seen), numbers(sentence))
  if before.size == after.size { return before != after }
  before.any(number => not after.has(number)) and after.any(number => not before.has(number))
}

// Figures that stand side by side make one number, as in "two hundred".
fn numbers(sentence: Sentence) -> List<Text> {
  var found = List<Text>(), open = ""
  for term in sentence.terms {
    if term.kind == :figure {
      open.add(" {term.text}")
    } else if not open.is_empty() {
      found.push(replace(edit open, ""))
    }
  }

  if not open.is_empty() { found.push(open) }
  found
}

pub data Piece { text: Text, differs: Bool }

// The words of a sentence, with those that the other sentence lacks picked out.
pub fn pieces(sentence: Sentence, other: Sentence) -> List<Piece> {
  sentence.words.map(word => Piece {
    text: word.written,
    differs: word.terms.any(term => not other.terms.has(term)),
  })
}
