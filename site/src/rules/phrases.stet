// Parts a sentence into the things that it says, to tell which of them another sentence is about.
// Only labels, notes and dates go by this, so it can part more freely than clauses.stet.
import ./clauses { Clause }
import ./terms { Term }
import ./toll { Toll }
import ./vocabulary

pub data Phrase {
  end: Int,  // The position in the sentence after its last term.
  // What it's about: its plain words, apart from any that only link it or qualify a figure.
  words: List<Text>,
  tolls: List<Toll>,
  negations: Int,
  // Whether it only says who said what came before it.
  is_source: Bool,
}

pub fn split(parts: [Clause]) -> List<Phrase> {
  var found = List<Phrase>(), end = 0
  for i, run in runs(parts) {
    end += run.size
    found.push(Phrase {
      end,
      words: run.filter(is_telling).map(term => term.text),
      tolls: toll.named_in(run),
      negations: run.count(term => term.kind == :negation),
      is_source: i > 0 and names_a_source(run),
    })
  }

  found
}

// A phrase starts with each clause, at a word such as "and" or "which", and after "Police said".
fn runs(parts: [Clause]) -> List<List<Term>> {
  var found = List<List<Term>>()
  for part in parts {
    var start = 0
    for i, term in part.terms {
      is_after_source = i > start + 1 and part.terms[i - 1].text == "said"
      if is_after_source or (i > start and vocabulary.links_clauses(term.text)) {
        add_run(edit found, part.terms[start..i])
        start = i
      }
    }

    add_run(edit found, part.terms[start..])
  }

  found
}

// A run with no words of its own belongs to the one before, as in "Deaths: at least 12".
fn add_run(edit found: List<List<Term>>, run: [Term]) {
  if found.is_empty() or run.any(is_telling) { found.push([]) }
  found[found.size - 1].extend(run)
}

fn is_telling(term: Term) -> Bool {
  term.kind == :word
    and not vocabulary.links_clauses(term.text)
    and not vocabulary.is_qualifier(term.text)
}

fn names_a_source(run: [Term]) -> Bool {
  not run.any(term => term.is_fact())
    and (vocabulary.is_attribution(run[0].text)
      or vocabulary.is_attribution(run[run.size - 1].text))
}

// Whether two sentences have the same phrases, whatever their figures and negations, or one just
// has more. So "the northbound line" isn't "the southbound line", nor even "the line".
pub fn have_same_subject(a: [Phrase], b: [Phrase]) -> Bool { are_among(a, b) or are_among(b, a) }

fn are_among(own: [Phrase], others: [Phrase]) -> Bool {
  own.all(phrase => phrase.is_source or others.any(it => it.words == phrase.words))
}

// A sentence's phrases, without any at its end that speak of nothing more that `others` do. So
// "and should not be used" is left out, unless the other sentence says whether it should be used.
pub fn without_extras(own: [Phrase], others: [Phrase]) -> [Phrase] {
  for i in reverse 1..own.size {
    if not own[i].is_source and has_more_in_common(own[i], own[..i], others) { return own[..=i] }
  }

  own[..min(own.size, 1)]
}

// Whether a phrase has a word or a toll that's in `others`, and isn't in the phrases before it.
fn has_more_in_common(phrase: Phrase, before: [Phrase], others: [Phrase]) -> Bool {
  phrase.words.any(word => {
    not vocabulary.is_auxiliary(word) and has_word(others, word) and not has_word(before, word)
  }) or phrase.tolls.any(it => has_toll(others, it) and not has_toll(before, it))
}

fn has_word(all: [Phrase], word: Text) -> Bool { all.any(phrase => phrase.words.has(word)) }

fn has_toll(all: [Phrase], named: Toll) -> Bool { all.any(phrase => phrase.tolls.has(named)) }
