// Turns a written word into the terms that sentences are compared by.
import unicode
import ./house_style
import ./vocabulary

// A hedge, such as "may" or "?", makes a statement uncertain. A mark, such as a pause after "No" or
// the capitals of a unit, isn't a word but mustn't be lost or cut.
pub type TermKind = word | figure | negation | hedge | mark
pub data Term { text: Text, kind: TermKind }
pub data Word { written: Text, terms: List<Term> }

pub fn Term.is_fact(self) -> Bool { @kind is :figure | :negation }

// Only punctuation that's known to be harmless comes off. Signs and currency symbols stay, as does
// a full stop at the start, which may be a decimal point.
const opening = ascii_set("\"'([")
const closing = ascii_set("\"')].,;:!?")
const digits = ascii_set("0123456789")

// The words of one sentence, whose end counts as a pause even if there's no full stop.
pub fn words_of(text: Str) -> List<Word> {
  all_written = text.words().list()
  var words = List<Word>(), context = Context {}
  for i, written in all_written {
    is_last = i == all_written.size - 1
    terms = context.read(if is_last { "{written} ." } else { written })
    words.push(Word { written, terms })
  }

  words
}

// Whether a text has a figure or a negation.
pub fn has_fact(text: Str) -> Bool {
  words_of(text).any(word => word.terms.any(term => term.is_fact()))
}

// The last term so far in a sentence, and whether there has been a pause since.
type Context { last: Term? = none, has_paused: Bool = false }

// A word can have no terms, as "the" does, or several, as "isn't" and "£4m" do.
fn Context.read(edit self, written: Str) -> List<Term> {
  var terms = List<Term>()
  for piece in plain_marks(with_figure_dash(written)).words() {
    opened = piece.trim_start_chars(opening)
    bare = opened.trim_end_chars(closing)
    (front, back) = (piece[..piece.size - opened.size], opened[bare.size..])
    is_after_figure = @last?.kind == TermKind.figure
    may_be_unit = is_after_figure and not @has_paused
    is_after_not = @last?.text == "not"
    own = spelled_out(unicode.lower(bare))
      .words()
      .list()
      .filter_map(word => classify(word, is_after_not))

    // "No 1" is short for "number 1", and mustn't be read as "no one".
    if has_pause(front) or (@last?.text == "no" and has_digit(bare)) { @pause(edit terms) }

    // "Two hundred, fifty" is two figures, and "two hundred fifty" is one.
    if is_after_figure and @has_paused and own.first()?.kind == TermKind.figure {
      @add(edit terms, mark(","))
    }

    // In accounts, a figure in brackets is a loss.
    if front.has('(') and has_digit(bare) { @add(edit terms, mark("(")) }
    for term in own { @add(edit terms, term) }

    // A scale, such as the "M" of "£4M", has been spelled out already.
    is_scale = own.any(term => vocabulary.is_amount(term.text))
    if not is_scale and unit_in_capitals(bare, may_be_unit) is some(unit) {
      @add(edit terms, mark(unit))
    }

    if feet_or_inches(bare, back) is some(unit) { @add(edit terms, mark(unit)) }
    if bare.is_empty() or has_pause(back) { @pause(edit terms) }
  }

  if written.has('?') { @add(edit terms, Term { text: "?", kind: :hedge }) }
  terms
}

fn Context.add(edit self, edit terms: List<Term>, term: Term) {
  terms.push(term)
  @last = term
  @has_paused = false
}

// A pause is all that tells "No, ferries are running" from "No ferries are running". The same goes
// for "Not that, ferries are running", and "that" is only ever a term after "not".
fn Context.pause(edit self, edit terms: List<Term>) {
  if @last?.kind == TermKind.negation or @last?.text == "that" { @add(edit terms, mark(",")) }
  @has_paused = true
}

fn mark(text: Str) -> Term { Term { text, kind: :mark } }

fn has_pause(marks: Str) -> Bool { marks.bytes.any(mark => mark is not '"' | '\'') }

// Whether a word is followed by a comma or a like pause.
pub fn ends_clause(written: Str) -> Bool {
  claim if plain_spelling(written).bytes.last() is some('a'..='z' | '0'..='9') { not result }

  bare = plain_spelling(written).trim_end_chars(ascii_set("\"') "))
  bare.is_empty() or bare.ends_with(",") or bare.ends_with(";") or bare.ends_with(":")
}

// Whether what follows a word may be a statement of its own, as after a colon or a semicolon.
pub fn ends_statement(written: Str) -> Bool {
  bare = plain_spelling(written).trim_end_chars(ascii_set("\"')] "))
  bare.bytes.last() is some(':' | ';' | '.' | '!' | '?')
}

fn plain_spelling(written: Str) -> Text {
  // In plain ASCII, nothing changes but capitals.
  spec lower = unicode.lower(written)
  claim if lower.bytes.all(byte => byte < 0x80) { result == lower }

  plain_marks(unicode.lower(written))
}

fn plain_marks(written: Str) -> Text {
  written
    .replace("’", "'")
    .replace("‘", "'")
    .replace("“", "\"")
    .replace("”", "\"")
    .replace("—", ", ")
    .replace("\u{a0}", " ")
    .replace("\u{feff}", "")
}

// A dash at the front of a figure may be its sign, and one between two figures may make a range.
fn with_figure_dash(written: Str) -> Text {
  (before, some(after)) = written.cut_text("—") else return written
  if not has_digit(after) { return written }
  if has_digit(before) and not before.ends_with("\u{a0}") { return "{before}–{after}" }
  if plain_marks(before).trim_start_chars(opening).is_empty() {
    "{before}−{after}"
  } else {
    written
  }
}

// Capitals matter in a unit, as in "5mW" and "5 MW".
fn unit_in_capitals(bare: Str, may_be_unit: Bool) -> Str? {
  unit = match bare.cut_in(digits) {
    (_, some(rest)) => rest.trim_start_chars(ascii_set("0123456789,."))
    (_, none) => if may_be_unit { bare } else { return none }
  }

  if unit == unicode.lower(unit) { none } else { unit }
}

// Quotes straight after a digit may be its unit, as in 6', 6" and 6''.
fn feet_or_inches(bare: Str, back: Str) -> Str? {
  if not (try bare.bytes.last()).is_digit() { return none }
  quotes = back[..back.bytes.skip(0, ascii_set("\"'"))]
  if quotes.is_empty() { none } else { quotes }
}

fn spelled_out(word: Str) -> Text {
  // A contraction always keeps its "not", and any other word can only become a listed synonym.
  claim if has_digit(word) {
    result == figure_spelled_out(word)
  } else if house_style.is_contraction(word) {
    result == "{house_style.verb_of(word)} not"
  } else {
    result == word or house_style.is_synonym(word, result)
  }

  if has_digit(word) { return figure_spelled_out(word) }
  usual = vocabulary.usual_form(word)
  if usual.strip_suffix("n't") is some(verb) { "{verb} not" } else { usual }
}

fn figure_spelled_out(written: Str) -> Text {
  spec joined = without_separators(written)
  claim result == joined or house_style.is_written_out(joined, result)

  figure = without_separators(written)
  if figure.strip_suffix("%") is some(number) { return "{number} per cent" }

  // Without a currency, "4m" could be four metres.
  if figure.starts_with("£") or figure.starts_with("$") or figure.starts_with("€") {
    if figure.strip_suffix("m") is some(sum) { return "{sum} million" }
    if figure.strip_suffix("bn") is some(sum) { return "{sum} billion" }
  }

  figure
}

// Takes the commas out of "38,000", but leaves one that could be a decimal point, as in "1,5"
// or "1234,567".
fn without_separators(figure: Str) -> Text {
  groups = figure.split_text(",")
  are_thousands = groups[1..].all(group => group.bytes.skip(0, digits) == 3)
    and groups[..groups.size - 1].all(group => {
      1 <= group.size - group.trim_end_chars(digits).size <= 3 and not group.has('.')
    })

  if are_thousands { groups.join("") } else { figure }
}

pub fn has_digit(word: Str) -> Bool { word.bytes.any(byte => byte.is_digit()) }

// Returns none for a word that carries no news.
fn classify(word: Str, is_after_not: Bool) -> Term? {
  // A figure or a negation is never passed over, or mistaken for another kind of word.
  claim if word.bytes.any(byte => '0' <= byte <= '9') {
    result == Term { text: word, kind: :figure }
  }

  claim if vocabulary.is_negation(word) { result == Term { text: word, kind: :negation } }

  claim (result is none) == house_style.is_dropped(word, is_after_not)

  // A word keeps its spelling, unless it names a number. Then it becomes that number and no other.
  claim if result is some(term) {
    match house_style.number_named(word) {
      some(number) => term == Term { text: "{number}", kind: :figure }
      none => term.text == word
    }
  }

  if has_digit(word) { return Term { text: word, kind: :figure } }
  if vocabulary.is_negation(word) { return Term { text: word, kind: :negation } }
  if vocabulary.is_filler(word, is_after_not) { return none }
  if vocabulary.is_amount(word) { return Term { text: word, kind: :figure } }
  if vocabulary.spelled_number(word) is some(n) { return Term { text: "{n}", kind: :figure } }
  if vocabulary.holds_number(word) { return Term { text: word, kind: :figure } }
  Term { text: word, kind: if vocabulary.is_hedge(word) { :hedge } else { :word } }
}
