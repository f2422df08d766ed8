// Finds a dateline, such as "HOLBECK, Jan 4 (Wire) - ". Whatever is taken for one can be hidden, so
// when in doubt, this finds none.
import time
import unicode
import ./names { are_names, bare, has_small_letter, is_label, is_weekday }
import ./terms { has_fact }

const most_place_words = 6
const most_region_words = 4
const most_date_words = 4
const most_agency_words = 4

// A date with no year could be in this one, which has every day that any has.
const leap_year = 2000

// The rest of a block of text, if it starts with a dateline.
pub fn text_after(block: Str) -> Str? {
  var words = List<Str>(), rest = unicode.split_prefix_where(block, is_gap).1
  for _ in 0..=most_place_words + most_region_words + most_date_words + most_agency_words {
    (word, after_word) = unicode.split_prefix_where(rest, c => not is_gap(c))
    (gap, after_gap) = unicode.split_prefix_where(after_word, is_gap)
    if is_dash(word) {
      return if is_dateline(words) { after_gap } else { none }
    }

    if gap.is_empty() or gap.has('\n') { return none }
    words.push(word)
    rest = after_gap
  }

  none
}

fn is_gap(c: Char) -> Bool { c.is_space() or c == '\u{feff}' }

fn is_dash(word: Str) -> Bool { word is "-" | "--" | "‐" | "‑" | "‒" | "–" | "—" | "―" | "−" }

// `words` are those before the dash.
fn is_dateline(words: [Str]) -> Bool {
  // No figure or negation is set aside, apart from those in one date.
  claim if result {
    any start in 0..=words.size {
      any end in start..=words.size { has_facts_only_in_date(words, start, end) }
    }
  }

  dated = without_agency(words)
  place = without_date(dated)
  prove identical(words[place.size..dated.size], dated[place.size..])
  (has_agency, has_date) = (dated.size < words.size, place.size < dated.size)
  ((has_agency or has_date) and is_place(place)) or (has_agency and is_place_in_region(place))
}

spec fn has_facts_only_in_date(words: [Str], start: Int, end: Int) -> Bool {
  0 <= start <= end <= words.size
    and (start == end or is_date(words[start..end]))
    and words[..start].all(word => not has_fact(word))
    and words[end..].all(word => not has_fact(word))
}

fn without_agency(words: [Str]) -> [Str] {
  claim result.size <= words.size and identical(result, words[..result.size])
  claim words[result.size..].all(word => not has_fact(word))

  start = words.find_where(word => word.get(0) is some('(' | '[')) else return words
  is_closed = words[words.size - 1].bytes.last() is some(')' | ']')
  if is_closed and are_names(words[start..]) { words[..start] } else { words }
}

fn without_date(words: [Str]) -> [Str] {
  claim result.size <= words.size and identical(result, words[..result.size])
  claim result.size == words.size or is_date(words[result.size..])

  for start in 1..words.size {
    // Without one of these, it may be the end of a phrase such as "DEADLINE JAN 4".
    is_set_off = words[start - 1].ends_with(",") or words[start..].any(has_small_letter)
    if is_set_off and is_date(words[start..]) { return words[..start] }
  }

  words
}

fn is_place(words: [Str]) -> Bool {
  words.size <= most_place_words
    and words.sum(word => bare(word).char_count()) > 1  // It isn't the "Q" or "A" of an interview.
    and not words.any(has_small_letter)
    and could_name_a_place(words)
}

// Such as "HOLBECK, West Yorkshire".
fn is_place_in_region(words: [Str]) -> Bool {
  comma = words.find_where(word => word.ends_with(",")) else return false
  words[comma + 1..].size <= most_region_words
    and is_place(words[..=comma])
    and could_name_a_place(words)
}

fn could_name_a_place(words: [Str]) -> Bool {
  words.all(word => word.char_list().all(is_in_place) and not is_label(bare(word)))
    and are_names(words)
}

fn is_in_place(c: Char) -> Bool {
  unicode.is_word_char(c) or c is '.' | ',' | '\'' | '’' | '-' | '/' | '&'
}

type DatePart = weekday | month(Int) | day(Int) | year(Int) | digits

// Whether the words are a date that could be real.
fn is_date(words: [Str]) -> Bool {
  parts = words.filter_map(date_part)
  if parts.size < words.size { return false }
  match if parts.first() == DatePart.weekday { parts[1..] } else { parts[..] } {
    [] | [:digits] => true
    [:month(month), :day(day)] | [:day(day), :month(month)] => exists(leap_year, month, day)
    [:month(month), :day(day), :year(year)] => exists(year, month, day)
    [:day(day), :month(month), :year(year)] => exists(year, month, day)
    else => false
  }
}

fn exists(year: Int, month: Int, day: Int) -> Bool { time.Date.of(year, month, day) is not none }

fn date_part(written: Str) -> DatePart? {
  word = written.trim_end_chars(ascii_set(".,")).lower_ascii()
  if is_weekday(word) { return :weekday }
  month = time.month_names.find_where(name => name.lower_ascii().starts_with(word))
  if word.size >= 3 and month is some(at) { return :month(at + 1) }
  if is_date_in_digits(word) { return :digits }

  (digits, ending) = unicode.split_prefix_where(word, c => c.is_digit())
  number = try digits.to_int()
  match (number, ending) {
    (1..=31, "" | "st" | "nd" | "rd" | "th") => :day(number)
    (1000..=9999, "") => :year(number)
    else => none
  }
}

// Such as "2027-01-04", or "4/1/2027" or "04.01.27" with the day and the month either way round.
fn is_date_in_digits(word: Str) -> Bool {
  parts = word.split_in(ascii_set("-/.")).list()
  numbers = parts.map(part => part.parse_digits(10))
  [some(first), some(second), some(third)] = numbers else return false
  match (parts[0].size, parts[1].size, parts[2].size) {
    (4, 1..=2, 1..=2) => first >= 1000 and exists(first, second, third)
    (1..=2, 1..=2, 2 | 4) => exists(third, second, first) or exists(third, first, second)
    else => false
  }
}
