// Parts a sentence into the things that it says, to tell which of them another sentence is about.
// Only labels, notes and dates go by this, so it can part more freely than clauses.stet.
import ./clauses { Clause }
import ./terms { Term }
import ./toll { Counted, Toll }
import ./vocabulary

pub data Phrase {
  end: Int,  // The position in the sentence after its last term.
  // What it's about: its plain words, apart from any that only link it or qualify a figure.
  words: List<Text>,
  toll: Toll?,  // It names one at most, since a second starts another phrase.
  // Those of each that no earlier phrase has, leaving out words such as "is".
  new_words: List<Text>,
  new_toll: Toll?,
  // Whether it only says who said what came before it.
  is_source: Bool,
}

pub fn split(parts: [Clause]) -> List<Phrase> {
  var found = List<Phrase>(), end = 0, earlier_words = Set<Text>(), earlier_tolls = List<Toll>()
  for i, run in runs(parts) {
    end += run.size
    words = run.filter(is_telling).map(term => term.text)
    named = toll.named_in(run).first()
    new_words =
      words.filter(word => not earlier_words.has(word) and not vocabulary.is_auxiliary(word))
    new_toll = if earlier_tolls.any(it => named == it) { none } else { named }
    for word in new_words { earlier_words.add(word) }
    if new_toll is some(it) { earlier_tolls.push(it) }
    is_source = i > 0 and names_a_source(run)
    found.push(Phrase { end, words, toll: named, new_words, new_toll, is_source })
  }

  found
}

// A phrase starts with each clause, at a word such as "and" or "which", after "Police said", and at
// a second toll, as in "12 were hurt in the crash that killed the driver".
fn runs(parts: [Clause]) -> List<List<Term>> {
  var found = List<List<Term>>()
  for part in parts {
    var start = 0, last_toll: Toll? = none
    for i, term in part.terms {
      is_after_source = i > start + 1 and part.terms[i - 1].text == "said"
      named = toll.named_by(term.text)
      is_second_toll = named is not none and last_toll is not none and named != last_toll
      if is_after_source or is_second_toll or (i > start and vocabulary.links_clauses(term.text)) {
        add_run(edit found, part.terms[start..i])
        start = i
        last_toll = none
      }

      if named is not none { last_toll = named }
    }

    add_run(edit found, part.terms[start..])
  }

  found
}

// A run with no words of its own belongs to the one before, as in "Deaths: at least 12".
fn add_run(edit found: List<List<Term>>, run: [Term]) {
  if found.is_empty() or run.any(is_telling) { found.push([]) }
  found[found.size - 1].extend(run)
}

fn is_telling(term: Term) -> Bool {
  term.kind == :word
    and not vocabulary.links_clauses(term.text)
    and not vocabulary.is_qualifier(term.text)
}

fn names_a_source(run: [Term]) -> Bool {
  not run.any(term => term.is_fact())
    and (vocabulary.is_attribution(run[0].text)
      or vocabulary.is_attribution(run[run.size - 1].text))
}

// Whether two sentences have the same phrases, whatever their figures and negations, or one just
// has more. So "the northbound line" isn't "the southbound line", nor even "the line".
pub fn have_same_subject(a: [Phrase], b: [Phrase]) -> Bool { are_among(a, b) or are_among(b, a) }

fn are_among(own: [Phrase], others: [Phrase]) -> Bool {
  own.all(phrase => phrase.is_source or others.any(it => it.words == phrase.words))
}

// The position where any extra phrases begin, at the end of a sentence. They speak of nothing more
// that the other sentence does, by its `words` and `tolls`. So "and should not be used" is extra,
// unless the other says whether it should be used. The first phrase never is.
pub fn start_of_extras(own: [Phrase], words: Set<Text>, tolls: [Toll]) -> Int {
  for i, phrase in reverse own {
    is_shared = phrase.new_words.any(it => words.has(it))
      or (phrase.new_toll is some(named) and tolls.has(named))
      or phrase.words.all(it => words.has(it))
    if i == 0 or (is_shared and not phrase.is_source) { return phrase.end }
  }

  0
}

// What the figure or the negation at `position` counts.
pub fn counted_at(all: [Phrase], position: Int) -> Counted {
  named = all[all.partition_point(it => it.end <= position)].toll else return :unknown
  :known(named)
}

// Where a negation stands in its sentence, and what it counts.
pub data PlacedNegation { position: Int, counted: Counted }

// `all` have to be the phrases of `terms`.
pub fn negations_in(terms: [Term], all: [Phrase]) -> List<PlacedNegation> {
  var found = List<PlacedNegation>()
  for position, term in terms {
    if term.kind == :negation {
      found.push(PlacedNegation { position, counted: counted_at(all, position) })
    }
  }

  found
}
