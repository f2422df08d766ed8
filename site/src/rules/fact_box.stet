// A figure or a negation that isn't in a full sentence means nothing without its label, so the two
// are never parted. The label may be a sentence, a heading, or capitals that look like a dateline,
// and there's a question here for each.
import ./prose { ends_in_stop }
import ./terms { Term, has_fact, words_of }
import ./vocabulary

const most_entry_words = 5

// Whether the word after a full stop is a bare answer, such as "No." or "Twelve."
pub fn stays_with_sentence(word: Str) -> Bool { ends_in_stop(word) and has_fact(word) }

// Whether the line below a heading is an entry, or starts with a figure or a negation, or has one
// and no full stop.
pub fn stays_with_heading(line: Str) -> Bool {
  has_fact(if ends_in_stop(line.trim()) { line.trim().cut(' ').0 } else { line })
    or starts_with_entry(line)
}

// Whether the line after capitals and a dash is their entry, as in "SMITH (Lab) - 12,345 votes".
// This asks more than a heading does, since the news after a real dateline may start with a figure.
pub fn stays_with_capitals(line: Str) -> Bool { starts_with_entry(line) }

// An entry, such as "At least 12.", has a figure or a negation, a few other words at most, and no
// verb.
fn starts_with_entry(line: Str) -> Bool {
  first = prose.sentences(line.words().map(word => "{word}")).first() else return false
  terms = words_of(first.join(" ")).flat_map(word => word.terms)
  terms.any(term => term.is_fact())
    and terms.count(term => term.kind == :word) <= most_entry_words
    and not has_verb(terms)
}

// A past tense needs a subject before it, so "12 injured" and "an estimated 12" have none.
fn has_verb(terms: [Term]) -> Bool {
  var has_subject = false
  for term in terms {
    if vocabulary.is_auxiliary(term.text) { return true }
    if has_subject and vocabulary.is_past_tense(term.text) { return true }
    has_subject = term.kind == :word and term.text is not "a" | "an"
  }

  false
}
