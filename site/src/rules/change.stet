// How a sentence differs from a similar one. This only labels sentences that are being shown, and
// has no say in what's hidden.
import ./number { are_same }
import ./sentence { Sentence }

pub type Change = figure | negation | wording | earlier_figure | earlier_negation

pub fn Change.is_correction(self) -> Bool { self is :figure | :negation }

// Whether she has already read a later version of the fact.
pub fn Change.is_superseded(self) -> Bool { self is :earlier_figure | :earlier_negation }

// Below this, two sentences are taken to be about different things.
pub const least_resemblance = 65

// The percentage of their words that two sentences share, leaving out figures and negations. It's
// 0 if they're about different things.
pub fn resemblance(a: Sentence, b: Sentence) -> Int {
  total = a.plain_words.size + b.plain_words.size
  if total == 0 { return 0 }
  most_shared = a.plain_words.size - a.sketch.surely_missing_from(b.sketch)
  if 200 * most_shared < least_resemblance * total { return 0 }
  var shared = 0
  for word in a.plain_words {
    if b.plain_words.has(word) { shared += 1 }
  }

  if 200 * shared < least_resemblance * total { 0 } else { 200 * shared / total }
}

// `is_earlier` says that `sentence` was first reported before the one that she has seen.
pub fn between(seen: Sentence, sentence: Sentence, is_earlier: Bool = false) -> Change {
  if seen.negations.size != sentence.negations.size {
    return if is_earlier { :earlier_negation } else { :negation }
  }

  if not has_changed_figure(seen, sentence) { return :wording }
  if is_earlier { :earlier_figure } else { :figure }
}

// Whether two sentences are about the same thing, and differ in just the way that `how` says.
pub fn is_close(a: Sentence, b: Sentence, how: Change) -> Bool {
  between(a, b) == how and resemblance(a, b) >= least_resemblance
}

// A figure that's only added or cut is a detail, and not a correction.
fn has_changed_figure(seen: Sentence, sentence: Sentence) -> Bool {
  (before, after) = (seen.numbers, sentence.numbers)
  if before.size == after.size { return not are_same(before, after) }
  before.any(number => not number.is_among(after))
    and after.any(number => not number.is_among(before))
}

pub data Piece { text: Text, differs: Bool }

// The words of a sentence, with those that the other sentence lacks picked out.
pub fn pieces(sentence: Sentence, other: Sentence) -> List<Piece> {
  sentence.words.map(word => Piece {
    text: word.written,
    differs: word.terms.any(term => not other.terms.has(term)),
  })
}
