// How a sentence differs from a similar one. This only labels sentences that are being shown, and
// has no say in what's hidden.
import ./sentence { Sentence }

pub table Change | is_factual: Bool {
  figure         | true
  negation       | true
  wording        | false
}

// Below this, two sentences are taken to be about different things.
pub const least_resemblance = 65

// The percentage of their words that two sentences share, leaving out figures and negations.
pub fn resemblance(a: Sentence, b: Sentence) -> Int {
  total = a.plain_words.size + b.plain_words.size
  if total == 0 { return 0 }
  var shared = 0
  for word in a.plain_words {
    if b.plain_words.has(word) { shared += 1 }
  }

  200 * shared / total
}

pub fn between(before: Sentence, after: Sentence) -> Change {
  if before.negations.size != after.negations.size { return :negation }
  if has_changed_figure(before, after) { :figure } else { :wording }
}

// A figure that's only added or cut is a detail, and not a correction.
fn has_changed_figure(before: Sentence, after: Sentence) -> Bool {
  if before.figures.size == after.figures.size { return before.figures != after.figures }
  before.figures.any(figure => not after.figures.has(figure))
    and after.figures.any(figure => not before.figures.has(figure))
}

pub data Piece { text: Text, differs: Bool }

// The words of a sentence, with those that the other sentence lacks picked out.
pub fn pieces(sentence: Sentence, other: Sentence) -> List<Piece> {
  sentence.words.map(word => Piece {
    text: word.written,
    differs: word.terms.any(term => not other.terms.has(term)),
  })
}
