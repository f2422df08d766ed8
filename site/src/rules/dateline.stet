// Finds a dateline, such as "HOLBECK, Jan 4 (Wire) - ". Whatever is taken for one can be hidden, so
// when in doubt, this finds none.
import time
import unicode
import ./names { are_names, bare, has_capital, has_small_letter, is_label, is_weekday }
import ./prose { ends_in_stop, has_fact, starts_small }

const most_place_words = 6
const most_date_words = 4
const most_agency_words = 4

// The rest of a paragraph, if it starts with a dateline.
pub fn text_after(paragraph: Str) -> Str? {
  var words = List<Str>(), rest = unicode.split_prefix_where(paragraph, is_gap).1
  for _ in 0..=most_place_words + most_date_words + most_agency_words {
    (word, after_word) = unicode.split_prefix_where(rest, c => not is_gap(c))
    (gap, after_gap) = unicode.split_prefix_where(after_word, is_gap)
    if is_dash(word) {
      return if is_dateline(words, after_gap) { after_gap } else { none }
    }

    if gap.is_empty() or gap.has('\n') { return none }
    words.push(word)
    rest = after_gap
  }

  none
}

fn is_gap(c: Char) -> Bool { c.is_space() or c == '\u{feff}' }

fn is_dash(word: Str) -> Bool { word is "-" | "--" | "‐" | "‑" | "‒" | "–" | "—" | "―" | "−" }

// `words` are those before the dash, and `text` is what follows it.
fn is_dateline(words: [Str], text: Str) -> Bool {
  // No figure or negation is set aside, apart from those in one date.
  claim if result {
    any start in 0..=words.size {
      any end in start..=words.size { has_facts_only_in_date(words, start, end) }
    }
  }

  dated = without_agency(words)
  place = without_date(dated)
  if not is_place(place) { return false }
  prove identical(words[place.size..dated.size], dated[place.size..])
  place.size < words.size or not continues(text)
}

spec fn has_facts_only_in_date(words: [Str], start: Int, end: Int) -> Bool {
  0 <= start <= end <= words.size
    and (start == end or is_date(words[start..end]))
    and words[..start].all(word => not has_fact(word))
    and words[end..].all(word => not has_fact(word))
}

fn without_agency(words: [Str]) -> [Str] {
  claim result.size <= words.size and identical(result, words[..result.size])
  claim words[result.size..].all(word => not has_fact(word))

  start = words.find_where(word => word.get(0) is some('(' | '[')) else return words
  is_closed = words[words.size - 1].bytes.last() is some(')' | ']')
  if is_closed and are_names(words[start..]) { words[..start] } else { words }
}

fn without_date(words: [Str]) -> [Str] {
  claim result.size <= words.size and identical(result, words[..result.size])
  claim result.size == words.size or is_date(words[result.size..])

  for start in 1..words.size {
    // Without one of these, it may be the end of a phrase such as "DEADLINE JAN 4".
    is_set_off = words[start - 1].ends_with(",") or words[start..].any(has_small_letter)
    if is_set_off and is_date(words[start..]) { return words[..start] }
  }

  words
}

fn is_place(words: [Str]) -> Bool {
  words.size <= most_place_words
    and words.sum(word => bare(word).char_count()) > 1  // It isn't the "Q" or "A" of an interview.
    and words.all(word => word.char_list().all(is_in_place))
    and not words.any(word => has_small_letter(word) or is_label(bare(word)))
    and are_names(words)
}

fn is_in_place(c: Char) -> Bool {
  unicode.is_word_char(c) or c is '.' | ',' | '\'' | '’' | '-' | '/' | '&'
}

// Whether the text needs the capitals before it, as in "NASA - the space agency - said" or a fact
// box's "ARRESTS - 12".
fn continues(text: Str) -> Bool {
  line = text.cut('\n').0.trim()
  words = line.words_n(5)
  first = words.first() else return false
  is_short = words.size <= if ends_in_stop(line) { 1 } else { 4 }
  (starts_small(first) and not has_capital(first)) or (is_short and has_fact(line))
}

type DatePart = weekday | month | day | year | digits

fn is_date(words: [Str]) -> Bool {
  parts = words.filter_map(date_part)
  if parts.size < words.size { return false }
  match if parts.first() == DatePart.weekday { parts[1..] } else { parts[..] } {
    [] | [:digits] => true
    [:month, :day] | [:day, :month] | [:month, :day, :year] | [:day, :month, :year] => true
    else => false
  }
}

fn date_part(written: Str) -> DatePart? {
  word = written.trim_end_chars(ascii_set(".,")).lower_ascii()
  if is_weekday(word) { return :weekday }
  if word.size >= 3 and time.month_names.any(name => name.lower_ascii().starts_with(word)) {
    return :month
  }

  if word.split_in(ascii_set("-/.")).map(it => it.parse_digits(10) is not none)
      == [true, true, true] {
    return :digits
  }

  (digits, ending) = unicode.split_prefix_where(word, c => c.is_digit())
  match (try digits.to_int(), ending) {
    (1..=31, "" | "st" | "nd" | "rd" | "th") => :day
    (1000..=9999, "") => :year
    else => none
  }
}
