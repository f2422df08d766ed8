// The numbers in a sentence, and where each one stands.
import ./terms { Term }

// `before` and `after` are the words on each side of it, where there are any.
pub data Number { text: Text, before: Text?, after: Text? }

// Figures that stand side by side make one number, as in "two hundred".
pub fn numbers_in(terms: [Term]) -> List<Number> {
  var found = List<Number>()
  for i, term in terms {
    if term.kind != :figure { continue }
    if i == 0 or terms[i - 1].kind != :figure {
      found.push(Number { text: "", before: terms.get(i - 1).map(it => it.text), after: none })
    }

    edit number = found[found.size - 1]
    number.text.add(" {term.text}")
    number.after = terms.get(i + 1).map(it => it.text)
  }

  found
}

pub fn Number.is_among(self, numbers: [Number]) -> Bool { numbers.any(it => it.text == @text) }

// Whether two sentences have the same numbers in the same order.
pub fn are_same(a: [Number], b: [Number]) -> Bool {
  if a.size != b.size { return false }
  for i, number in a {
    if number.text != b[i].text { return false }
  }

  true
}

// Whether another sentence's `numbers` have this one, and haven't put another in its place. So the
// 34 of "injuring 34" is kept by "Jan 5 - injuring 34", and isn't by "injuring 60, up from 34".
pub fn Number.is_kept_by(self, numbers: [Number]) -> Bool {
  numbers.any(it => it.text == @text and it.has_place_of(self))
    or (@is_among(numbers) and not numbers.any(it => it.has_place_of(self)))
}

fn Number.has_place_of(self, other: Number) -> Bool {
  (@before is not none and @before == other.before)
    or (@after is not none and @after == other.after)
}
