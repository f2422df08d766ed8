// The ways in which a desk can rearrange a sentence without changing what it says. They all work
// on whole clauses, since moving or dropping single words can turn a sentence into its opposite.
import ./terms { Term, Word, ends_clause }

// A longer run of clauses is a list, and trying a cut of each would take too long.
const most_clauses_to_shorten = 12

pub data Clause { terms: List<Term> }

pub fn split(words: [Word]) -> List<Clause> {
  var found = List<Clause>(), open = List<Term>()
  for i, word in words {
    open.extend(word.terms)
    if (ends_clause(word.written) or i == words.size - 1) and not open.is_empty() {
      found.push(Clause { terms: replace(edit open, []) })
    }
  }

  found
}

// The sentence as it stands, then with its first clause moved to the end, and with its last moved
// to the front. That makes "It closed, police said" the same as "Police said it closed".
pub fn wordings(parts: [Clause]) -> List<Text> {
  if parts.size < 2 { return [joined(parts)] }
  last = parts.size - 1
  [joined(parts), joined(parts[1..] + parts[..1]), joined(parts[last..] + parts[..last])]
}

// The wordings that are left when one clause is cut for space.
pub fn shortenings(parts: [Clause]) -> List<Text> {
  if parts.size > most_clauses_to_shorten { return [] }
  size = parts.sum(part => part.terms.size)
  var found = List<Text>()
  for i, part in parts {
    is_aside = 2 * part.terms.size < size and part.terms.all(term => term.kind == :word)
    if is_aside { found.append(wordings(parts[..i] + parts[i + 1..])) }
  }

  found
}

fn joined(parts: [Clause]) -> Text {
  parts.flat_map(part => part.terms).map(term => term.text).join(" ")
}
