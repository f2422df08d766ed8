// The numbers in a sentence, and where each one stands.
import ./phrases { Phrase }
import ./terms { Term }
import ./toll { Counted }

// `before` and `after` are the words on each side of it, where there are any.
pub data Number { text: Text, before: Text?, after: Text?, counted: Counted }

// Figures that stand side by side make one number, as in "two hundred". `parts` have to be the
// phrases of `terms`.
pub fn numbers_in(terms: [Term], parts: [Phrase]) -> List<Number> {
  var found = List<Number>()
  for i, term in terms {
    if term.kind != :figure { continue }
    if i == 0 or terms[i - 1].kind != :figure {
      found.push(Number {
        text: "",
        before: terms.get(i - 1).map(it => it.text),
        after: none,
        counted: phrases.counted_at(parts, i),
      })
    }

    edit number = found[found.size - 1]
    number.text.add(" {term.text}")
    number.after = terms.get(i + 1).map(it => it.text)
  }

  found
}

pub fn Number.may_count_same(self, other: Number) -> Bool { @counted.may_be(other.counted) }

// The 12 of "12 killed" isn't the 12 of "12 injured".
fn Number.is_same(self, other: Number) -> Bool { @text == other.text and @may_count_same(other) }

pub fn Number.is_among(self, numbers: [Number]) -> Bool { numbers.any(it => it.is_same(self)) }

// Whether two sentences have the same numbers in the same order.
pub fn are_same(a: [Number], b: [Number]) -> Bool {
  if a.size != b.size { return false }
  for i, number in a {
    if not number.is_same(b[i]) { return false }
  }

  true
}

// Whether another sentence's `numbers` have this one, and haven't put another in its place. So the
// 34 of "injuring 34" is kept by "Jan 5 - injuring 34", and isn't by "injuring 60, up from 34".
pub fn Number.is_kept_by(self, numbers: [Number]) -> Bool {
  numbers.any(it => it.is_same(self) and it.has_place_of(self))
    or (@is_among(numbers) and not numbers.any(it => it.has_place_of(self)))
}

fn Number.has_place_of(self, other: Number) -> Bool {
  has_same_neighbor = (@before is not none and @before == other.before)
    or (@after is not none and @after == other.after)
  has_same_neighbor and @may_count_same(other)
}
