// Turns a written word into the terms that sentences are compared by.
import unicode
import ./house_style
import ./vocabulary

pub type Kind = word | figure | negation | hedge
pub data Term { text: Text, kind: Kind }
pub data Word { written: Text, terms: List<Term> }

// Only punctuation that's known to be harmless comes off. Signs and currency symbols stay, as does
// a full stop at the start, which may be a decimal point.
const opening = ascii_set("\"'([")
const closing = ascii_set("\"')].,;:!?")
const digits = ascii_set("0123456789")

// The words of one sentence, whose end counts as a pause even if there's no full stop.
pub fn words_of(text: Str) -> List<Word> {
  all_written = text.words().list()
  var words = List<Word>(), before: Term? = none
  for i, written in all_written {
    terms =
      terms_of(if i == all_written.size - 1 { "{written} ." } else { written }, before: before)
    if terms.last() is some(last) { before = copy last }
    words.push(Word { written, terms })
  }

  words
}

// A word can have no terms, as "the" does, or several, as "isn't" and "£4m" do. `before` is the
// last term so far in its sentence.
fn terms_of(written: Str, before: Term? = none) -> List<Term> {
  var terms = List<Term>()
  for piece in plain_spelling(with_minus_sign(written)).words() {
    opened = piece.trim_start_chars(opening)
    bare = opened.trim_end_chars(closing)

    // "No 1" is short for "number 1", and mustn't be read as "no one".
    is_numbered = (terms.last() else before)?.text == "no" and has_digit(bare)
    if is_numbered or has_pause(piece[..piece.size - opened.size]) {
      note_pause(edit terms, before)
    }

    for word in spelled_out(bare).words() {
      if classify(word) is some(term) { terms.push(term) }
    }

    if feet_or_inches(piece) is some(mark) { terms.push(Term { text: mark, kind: :hedge }) }
    if bare.is_empty() or has_pause(opened[bare.size..]) { note_pause(edit terms, before) }
  }

  if written.has('?') { terms.push(Term { text: "?", kind: :hedge }) }
  terms
}

fn has_pause(marks: Str) -> Bool { marks.bytes.any(mark => mark is not '"' | '\'') }

// A pause is all that tells "No, ferries are running" from "No ferries are running".
fn note_pause(edit terms: List<Term>, before: Term?) {
  if (terms.last() else before)?.kind == Kind.negation {
    terms.push(Term { text: ",", kind: :hedge })
  }
}

// Whether a word is followed by a comma or a like pause.
pub fn ends_clause(written: Str) -> Bool {
  claim if plain_spelling(written).bytes.last() is some('a'..='z' | '0'..='9') { not result }

  bare = plain_spelling(written).trim_end_chars(ascii_set("\"') "))
  bare.is_empty() or bare.ends_with(",") or bare.ends_with(";") or bare.ends_with(":")
}

// Whether what follows a word may be a statement of its own, as after a colon or a semicolon.
pub fn ends_statement(written: Str) -> Bool {
  bare = plain_spelling(written).trim_end_chars(ascii_set("\"')] "))
  bare.bytes.last() is some(':' | ';' | '.' | '!' | '?')
}

fn plain_spelling(written: Str) -> Text {
  // In plain ASCII, nothing changes but capitals.
  spec lower = unicode.lower(written)
  claim if lower.bytes.all(byte => byte < 0x80) { result == lower }

  unicode.lower(written)
    .replace("’", "'")
    .replace("‘", "'")
    .replace("“", "\"")
    .replace("”", "\"")
    .replace("—", ", ")
    .replace("\u{a0}", " ")
    .replace("\u{feff}", "")
}

// A dash at the front of a figure may be its sign.
fn with_minus_sign(written: Str) -> Text {
  (before, some(after)) = written.cut_text("—") else return written
  is_sign = has_digit(after) and plain_spelling(before).trim_start_chars(opening).is_empty()
  if is_sign { "{before}−{after}" } else { written }
}

// A quote straight after a digit may be its unit, as in 6' and 6".
fn feet_or_inches(piece: Str) -> Str? {
  bare = piece.trim_end_chars(closing)
  if not (try bare.bytes.last()).is_digit() { return none }
  mark = piece[bare.size..].first_bytes(1)
  if mark is "'" | "\"" { mark } else { none }
}

fn spelled_out(word: Str) -> Text {
  // A contraction always keeps its "not", and any other word can only become a listed synonym.
  claim if has_digit(word) {
    result == figure_spelled_out(word)
  } else if house_style.is_contraction(word) {
    result == "{house_style.verb_of(word)} not"
  } else {
    result == word or house_style.is_synonym(word, result)
  }

  if has_digit(word) { return figure_spelled_out(word) }
  usual = vocabulary.usual_form(word)
  if usual.strip_suffix("n't") is some(verb) { "{verb} not" } else { usual }
}

fn figure_spelled_out(written: Str) -> Text {
  spec joined = without_separators(written)
  claim result == joined or house_style.is_written_out(joined, result)

  figure = without_separators(written)
  if figure.strip_suffix("%") is some(number) { return "{number} per cent" }

  // Without a currency, "4m" could be four metres.
  if figure.starts_with("£") or figure.starts_with("$") or figure.starts_with("€") {
    if figure.strip_suffix("m") is some(sum) { return "{sum} million" }
    if figure.strip_suffix("bn") is some(sum) { return "{sum} billion" }
  }

  figure
}

// Takes the commas out of "38,000", but leaves one that could be a decimal point, as in "1,5"
// or "1234,567".
fn without_separators(figure: Str) -> Text {
  groups = figure.split_text(",")
  are_thousands = groups[1..].all(group => group.bytes.skip(0, digits) == 3)
    and groups[..groups.size - 1].all(group => {
      1 <= group.size - group.trim_end_chars(digits).size <= 3 and not group.has('.')
    })

  if are_thousands { groups.join("") } else { figure }
}

pub fn has_digit(word: Str) -> Bool { word.bytes.any(byte => byte.is_digit()) }

// Returns none for a word that carries no news.
fn classify(word: Str) -> Term? {
  // A figure or a negation is never passed over, or mistaken for another kind of word.
  claim if word.bytes.any(byte => '0' <= byte <= '9') {
    result == Term { text: word, kind: :figure }
  }

  claim if vocabulary.is_negation(word) { result == Term { text: word, kind: :negation } }

  claim (result is none) == house_style.is_dropped(word)

  // A word keeps its spelling, unless it names a number. Then it becomes that number and no other.
  claim if result is some(term) {
    match house_style.number_named(word) {
      some(number) => term == Term { text: "{number}", kind: :figure }
      none => term.text == word
    }
  }

  if has_digit(word) { return Term { text: word, kind: :figure } }
  if vocabulary.is_negation(word) { return Term { text: word, kind: :negation } }
  if vocabulary.is_filler(word) { return none }
  if vocabulary.is_amount(word) { return Term { text: word, kind: :figure } }
  if vocabulary.spelled_number(word) is some(n) { return Term { text: "{n}", kind: :figure } }
  Term { text: word, kind: if vocabulary.is_hedge(word) { :hedge } else { :word } }
}
