// A sentence, and the rule for when one repeats another.
import ./clauses
import ./number { Number, numbers_in }
import ./phrases { Phrase, PlacedNegation }
import ./sketch { Sketch }
import ./terms { Term, TermKind, Word, words_of }
import ./toll { Toll }

pub type Sentence {
  pub readonly text: Text,
  pub readonly words: List<Word>,
  pub readonly terms: List<Term>,
  // The rest is worked out once, since each sentence is compared with hundreds of others.
  pub readonly plain_words: Set<Text>,
  pub readonly sketch: Sketch,  // Of the plain words.

  // These tell a repeat, which has just the same figures and negations, term for term.
  pub readonly figure_terms: List<Term>,
  pub readonly negation_terms: List<Term>,
  wordings: List<List<Term>>,
  shortenings: List<List<Term>>,

  // These tell what has changed, so they have where each one stands and what it counts. "Two
  // hundred" is two figure terms, and one number.
  pub readonly numbers: List<Number>,
  pub readonly placed_negations: List<PlacedNegation>,
  pub readonly phrases: List<Phrase>,
  pub readonly tolls: List<Toll>,  // Those that it names.
}
  claim @figure_terms == of_kind(@terms, :figure)
  claim @negation_terms == of_kind(@terms, :negation)
  claim not @wordings.is_empty()
  claim every wording in @wordings { clauses.is_in_order(wording, @terms) }
  claim every wording in @wordings { is_permutation(wording, @terms) }
  claim every wording in @shortenings { clauses.is_cut_from(wording, @terms) }
  claim if @terms.any(term => term.is_fact()) { @shortenings.is_empty() }
  claim every wording in @shortenings { clauses.keeps_attributions(wording, @terms) }

pub fn Sentence.new(text: Str) -> Sentence {
  words = words_of(text)
  all_terms = words.flat_map(word => word.terms)
  parts = clauses.split(words)
  all_phrases = phrases.split(parts)
  plain_words = Set.of(of_kind(all_terms, :word).map(term => term.text))
  Sentence {
    text,
    words,
    terms: all_terms,
    plain_words,
    sketch: Sketch(plain_words),
    figure_terms: of_kind(all_terms, :figure),
    negation_terms: of_kind(all_terms, :negation),
    wordings: clauses.wordings(parts),
    shortenings: clauses.shortenings(parts),
    numbers: numbers_in(all_terms, all_phrases),
    placed_negations: phrases.negations_in(all_terms, all_phrases),
    phrases: all_phrases,
    tolls: toll.named_in(all_terms),
  }
}

fn of_kind(all_terms: [Term], kind: TermKind) -> List<Term> {
  all_terms.filter(term => term.kind == kind)
}

// Whether someone who has read `seen` can skip this sentence. When in doubt, the answer is no,
// since showing a repeat costs her seconds and hiding news defeats the page.
pub fn Sentence.repeats(self, seen: Sentence) -> Bool {
  // No number was changed, added, dropped or swapped with another.
  claim if result {
    @terms.filter(term => term.kind == :figure) == seen.terms.filter(term => term.kind == :figure)
  }

  // No negation was added or dropped.
  claim if result {
    @terms.filter(term => term.kind == :negation)
      == seen.terms.filter(term => term.kind == :negation)
  }

  // She misses no word, even one that the vocabulary doesn't know to be a number or a negation.
  claim if result {
    every term in @terms { seen.terms.has(term) }
  }

  // Any word may say what a figure or a negation is about, so beside one, none is missing.
  claim if result and @terms.any(term => term.kind is :figure | :negation) {
    is_permutation(@terms, seen.terms)
  }

  // What she read as someone's word doesn't pass for the fact.
  claim if result { clauses.keeps_attributions(@terms, seen.terms) }

  // The words are in the same order, apart from a run moved between the ends or an aside that's
  // cut.
  claim if result {
    any wording in @wordings {
      clauses.is_in_order(wording, @terms)
        and (clauses.is_in_order(wording, seen.terms) or clauses.is_cut_from(wording, seen.terms))
    }
  }

  // An exact copy is always a repeat, so the rules can't be met by matching nothing.
  claim if self == seen { result }

  @sketch.surely_missing_from(seen.sketch) == 0
    and @figure_terms == seen.figure_terms
    and @negation_terms == seen.negation_terms
    and @terms.all(term => seen.terms.has(term))
    and @wordings.any(wording => seen.wordings.has(wording) or seen.shortenings.has(wording))
}
