// How a sentence differs from a similar one. This only labels sentences that are being shown, and
// has no say in what's hidden.
import ./number { Number, are_same }
import ./phrases
import ./sentence { Sentence }
import ./toll { Counted, Toll }

pub type Change = figure | negation | wording | earlier_figure | earlier_negation

pub fn Change.is_correction(self) -> Bool { self is :figure | :negation }

// Whether she has already read a later version of the fact.
pub fn Change.is_superseded(self) -> Bool { self is :earlier_figure | :earlier_negation }

// Below this, two sentences are taken to be about different things.
const least_resemblance = 65

// The percentage of their words that two sentences share, leaving out figures and negations.
pub fn resemblance(a: Sentence, b: Sentence) -> Int {
  var shared = 0
  for word in a.plain_words {
    if b.plain_words.has(word) { shared += 1 }
  }

  if shared == 0 { 0 } else { 200 * shared / (a.plain_words.size + b.plain_words.size) }
}

// The resemblance of two sentences that are about the same thing, and none for any other two.
pub fn closeness(a: Sentence, b: Sentence) -> Int? {
  // A look at the sketches rules out most pairs, and never one that's close.
  most_shared = a.plain_words.size - a.sketch.surely_missing_from(b.sketch)
  total = a.plain_words.size + b.plain_words.size
  if 200 * most_shared < least_resemblance * total { return none }

  if give_different_tolls(a, b) { return none }
  percent = resemblance(a, b)
  if percent < least_resemblance { none } else { percent }
}

pub inline fn are_close(a: Sentence, b: Sentence) -> Bool { closeness(a, b) is not none }

pub fn are_barely_close(a: Sentence, b: Sentence) -> Bool { closeness(a, b) == least_resemblance }

// With no figure or negation, "The driver was killed" is still like "The driver was hurt".
fn give_different_tolls(a: Sentence, b: Sentence) -> Bool {
  both_name_tolls(a, b)
    and not a.tolls.any(it => b.tolls.has(it))
    and (a.terms.any(term => term.is_fact()) or b.terms.any(term => term.is_fact()))
}

// The figures and negations to compare: all of them, or only those that may count one toll.
type Scope = whole | only(Toll)

// Sentences that both name tolls are compared on each that they share, leaving the others aside.
// Any other two are compared whole.
fn scopes(a: Sentence, b: Sentence) -> List<Scope> {
  if not both_name_tolls(a, b) { return [:whole] }
  a.tolls.filter(it => b.tolls.has(it)).map(it => :only(it))
}

fn both_name_tolls(a: Sentence, b: Sentence) -> Bool {
  not a.tolls.is_empty() and not b.tolls.is_empty()
}

fn Scope.covers(self, counted: Counted) -> Bool {
  :only(toll) = self else return true
  counted.may_be(:known(toll))
}

// `is_earlier` says that `sentence` was first reported before the one that she has seen.
pub fn between(seen: Sentence, sentence: Sentence, is_earlier: Bool = false) -> Change {
  shared = scopes(seen, sentence)
  if shared.any(scope => is_reversed(seen, sentence, scope)) {
    if is_earlier { :earlier_negation } else { :negation }
  } else if shared.any(scope => has_changed_figure(seen, sentence, scope)) {
    if is_earlier { :earlier_figure } else { :figure }
  } else {
    :wording
  }
}

// Whether two sentences are about the same thing, and differ in just the way that `how` says.
pub fn differ_in(a: Sentence, b: Sentence, how: Change) -> Bool {
  are_close(a, b) and between(a, b) == how
}

fn is_reversed(seen: Sentence, sentence: Sentence, scope: Scope) -> Bool {
  negation_count(seen, scope, sentence) != negation_count(sentence, scope, seen)
}

// A negation in an extra clause at the end is about something that `other` doesn't say.
fn negation_count(sentence: Sentence, scope: Scope, other: Sentence) -> Int {
  if sentence.placed_negations.is_empty() { return 0 }
  end = phrases.start_of_extras(sentence.phrases, other.plain_words, other.tolls)
  sentence.placed_negations.count(it => it.position < end and scope.covers(it.counted))
}

fn has_changed_figure(seen: Sentence, sentence: Sentence, scope: Scope) -> Bool {
  // This only saves copying them, since thousands of pairs may be compared.
  if scope == :whole { return has_changed_number(seen.numbers, sentence.numbers) }
  has_changed_number(numbers_within(seen, scope), numbers_within(sentence, scope))
}

fn numbers_within(sentence: Sentence, scope: Scope) -> List<Number> {
  sentence.numbers.filter(it => scope.covers(it.counted))
}

// A figure that's only added or cut is a detail, and not a correction.
fn has_changed_number(before: [Number], after: [Number]) -> Bool {
  if before.size == after.size { return not are_same(before, after) }
  before.any(number => not number.is_among(after))
    and after.any(number => not number.is_among(before))
}

pub data ComparedWord { text: Text, differs: Bool }

// The words of a sentence, with those that the other sentence lacks picked out.
pub fn compared_words(sentence: Sentence, other: Sentence) -> List<ComparedWord> {
  sentence.words.map(word => ComparedWord {
    text: word.written,
    differs: word.terms.any(term => not other.terms.has(term)),
  })
}
