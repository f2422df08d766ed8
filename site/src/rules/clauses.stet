// The ways in which a desk can rearrange a sentence without changing what it says. They all work
// on whole clauses, since moving or dropping single words can turn a sentence into its opposite.
import ./terms { Term, Word, ends_clause, ends_statement }
import ./vocabulary

// A longer run of clauses is a list, and trying a cut of each would take too long.
const most_clauses_to_shorten = 12

// `has_break` says that one statement ends in this clause, and the sentence goes on to another.
pub data Clause { terms: List<Term>, has_break: Bool }

// Whether `wording` is `terms` in the same order, apart from a run moved from one end to the other.
pub spec fn is_in_order(wording: [Term], terms: [Term]) -> Bool {
  any at in 0..=terms.size { wording == terms[at..] + terms[..at] }
}

// The same, once a run of plain words has been cut that's less than half of the sentence.
pub spec fn is_cut_from(wording: [Term], terms: [Term]) -> Bool {
  any start in 0..=terms.size {
    any end in start..=terms.size {
      2 * (end - start) < terms.size
        and terms[start..end].all(term => term.kind == :word)
        and is_in_order(wording, terms[..start] + terms[end..])
    }
  }
}

// Whether `wording` still has each word of `terms` that tells who said something.
pub spec fn keeps_attributions(wording: [Term], terms: [Term]) -> Bool {
  every term in terms {
    if vocabulary.is_attribution(term.text) { wording.has(term) }
  }
}

spec fn terms_in(parts: [Clause]) -> [Term] { parts.flat_map(part => part.terms) }

pub fn split(words: [Word]) -> List<Clause> {
  claim terms_in(result) == words.flat_map(word => word.terms)
  claim result.size <= 1 + words.count(word => ends_clause(word.written))

  var found = List<Clause>(), open = List<Term>(), has_break = false
  for i, word in words {
    invariant terms_in(found) + open == words[..i].flat_map(it => it.terms)
    invariant if i == words.size { open.is_empty() }
    invariant found.size
      <= words[..i].count(it => ends_clause(it.written)) + if i == words.size { 1 } else { 0 }

    is_last = i == words.size - 1
    open.extend(word.terms)
    if not is_last and ends_statement(word.written) { has_break = true }
    if (is_last or ends_clause(word.written)) and not open.is_empty() {
      found.push(Clause {
        terms: replace(edit open, []),
        has_break: replace(edit has_break, false),
      })
    }
  }

  found
}

// The sentence as it stands and, if it has two clauses, with those swapped. That makes "It closed,
// police said" the same as "Police said it closed". Moving one of several would make "In Leeds, 3
// died, in York, 12 died" the same as "3 died in York, 12 died in Leeds".
pub fn wordings(parts: [Clause]) -> List<List<Term>> {
  claim not result.is_empty()
  claim every wording in result { is_in_order(wording, terms_in(parts)) }
  claim every wording in result { is_permutation(wording, terms_in(parts)) }

  // Whatever the words are, a clause never ends up beside one that it wasn't beside before.
  claim if parts.size != 2 { result == [terms_in(parts)] }

  if parts.size != 2 or parts.any(part => part.has_break) { return [joined(parts)] }
  (front, back) = (joined(parts[..1]), joined(parts[1..]))
  prove back + front == terms_in(parts)[front.size..] + terms_in(parts)[..front.size]
  [joined(parts), back + front]
}

fn is_plain(part: Clause) -> Bool { part.terms.all(term => term.kind == :word) }

// The wordings that are left when one clause is cut for space. There are none if the sentence has a
// figure or a negation, since any clause may limit that, as in "The toll, lorries aside, is £12".
pub fn shortenings(parts: [Clause]) -> List<List<Term>> {
  claim every wording in result { is_cut_from(wording, terms_in(parts)) }
  claim if terms_in(parts).any(term => term.is_fact()) { result.is_empty() }
  claim every wording in result { keeps_attributions(wording, terms_in(parts)) }

  if joined(parts).any(term => term.is_fact()) { return [] }
  if parts.size > most_clauses_to_shorten or parts.any(part => part.has_break) { return [] }
  size = joined(parts).size
  var found = List<List<Term>>()
  for i, part in parts {
    is_aside = 2 * part.terms.size < size
      and is_plain(part)
      and not part.terms.any(term => vocabulary.is_proviso(term.text))
      and not part.terms.any(term => vocabulary.is_attribution(term.text))
      and not (part.terms.first() is some(term) and vocabulary.sets_scope(term.text))
      and can_follow_a_cut(parts[i + 1..])
    if is_aside { found.append(wordings_without(parts, i)) }
  }

  found
}

// A later hedge may be about the clause that's cut, as in "Police held Smith, who hit Jones,
// allegedly". It isn't if the sentence picks up with its verb, as in "Smith, a cook, may be held".
fn can_follow_a_cut(rest: [Clause]) -> Bool {
  rest.all(is_plain) or (joined(rest).first() is some(term) and vocabulary.is_auxiliary(term.text))
}

fn wordings_without(parts: [Clause], aside: Int) -> List<List<Term>> {
  require 0 <= aside < parts.size
  proved require is_plain(parts[aside]) and 2 * parts[aside].terms.size < terms_in(parts).size
  proved require not parts[aside].terms.any(term => vocabulary.is_attribution(term.text))
  claim every wording in result { is_cut_from(wording, terms_in(parts)) }
  claim every wording in result { keeps_attributions(wording, terms_in(parts)) }

  rest = parts[..aside] + parts[aside + 1..]
  spec terms = terms_in(parts)
  spec start = terms_in(parts[..aside]).size
  spec end = start + parts[aside].terms.size
  prove terms[start..end] == parts[aside].terms
  prove terms_in(rest) == terms[..start] + terms[end..]
  wordings(rest)
}

fn joined(parts: [Clause]) -> List<Term> { parts.flat_map(part => part.terms) }
