// The ways in which a desk can rearrange a sentence without changing what it says. They all work
// on whole clauses, since moving or dropping single words can turn a sentence into its opposite.
import ./terms { Term, Word, ends_clause, ends_statement }
import ./vocabulary

// A longer run of clauses is a list, and trying a cut of each would take too long.
const most_clauses_to_shorten = 12

// `has_break` says that one statement ends in this clause, and the sentence goes on to another.
pub data Clause { terms: List<Term>, has_break: Bool }

pub fn split(words: [Word]) -> List<Clause> {
  var found = List<Clause>(), open = List<Term>(), has_break = false
  for i, word in words {
    is_last = i == words.size - 1
    open.extend(word.terms)
    if not is_last and ends_statement(word.written) { has_break = true }
    if (is_last or ends_clause(word.written)) and not open.is_empty() {
      found.push(Clause {
        terms: replace(edit open, []),
        has_break: replace(edit has_break, false),
      })
    }
  }

  found
}

// The sentence as it stands, then with its first clause moved to the end, and with its last moved
// to the front. That makes "It closed, police said" the same as "Police said it closed".
pub fn wordings(parts: [Clause]) -> List<Text> {
  if not can_move(parts) { return [joined(parts)] }
  last = parts.size - 1
  [joined(parts), joined(parts[1..] + parts[..1]), joined(parts[last..] + parts[..last])]
}

// Moving a clause past several could pair a figure or a negation with another one. That would make
// "In Leeds, 3 died, in York, 12 died" the same as "3 died in York, 12 died in Leeds".
fn can_move(parts: [Clause]) -> Bool {
  if parts.size < 2 or parts.any(part => part.has_break) { return false }
  parts.size == 2 or parts.all(is_plain)
}

fn is_plain(part: Clause) -> Bool { part.terms.all(term => term.kind == :word) }

// The wordings that are left when one clause is cut for space.
pub fn shortenings(parts: [Clause]) -> List<Text> {
  if parts.size > most_clauses_to_shorten or parts.any(part => part.has_break) { return [] }
  size = parts.sum(part => part.terms.size)
  var found = List<Text>()
  for i, part in parts {
    is_aside = 2 * part.terms.size < size
      and is_plain(part)
      and not part.terms.any(term => vocabulary.is_proviso(term.text))
    if is_aside { found.append(wordings(parts[..i] + parts[i + 1..])) }
  }

  found
}

fn joined(parts: [Clause]) -> Text {
  parts.flat_map(part => part.terms).map(term => term.text).join(" ")
}
