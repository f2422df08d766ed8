// Tells the names in small print from words that may be news.
import unicode
import ./terms { has_fact }

// A word in small letters, without the marks around it.
pub fn bare(word: Str) -> Text {
  unicode.lower(unicode.trim_where(word, c => not unicode.is_word_char(c)))
}

pub fn has_capital(word: Str) -> Bool { word != unicode.lower(word) }

pub fn has_small_letter(word: Str) -> Bool { word != unicode.upper(word) }

// Whether the words only name people, places and jobs, as "Ann de Vries, rail reporter in Leeds"
// does.
pub fn are_names(words: [Str]) -> Bool {
  claim if result { words.all(word => not has_fact(word)) }

  last = words.last() else return false
  for i, word in words {
    is_in_job = is_job(bare(word)) or (words.get(i + 1) is some(next) and is_job(bare(next)))
    if not (has_capital(word) or is_in_job or is_link(bare(word))) { return false }
  }

  (has_capital(last) or is_job(bare(last))) and not words.any(may_be_news)
}

// Capitals alone don't make a name, since a whole sentence may be in capitals.
fn may_be_news(word: Str) -> Bool {
  has_fact(word)
    or word.has('?')
    or word.has('!')
    or bare(word) is "is" | "are" | "was" | "were" | "has" | "have" | "had" | "been"
}

// The empty word is a mark that stands alone, such as "&" or "|".
fn is_link(word: Str) -> Bool {
  word is "" | "and" | "in" | "at" | "for" | "of" | "the" | "de" | "del" | "della" | "da" | "di"
    | "dos" | "du" | "la" | "le" | "van" | "von" | "den" | "der" | "bin" | "al"
}

fn is_job(word: Str) -> Bool {
  word.trim_suffix("s") is "reporter" | "correspondent" | "editor" | "writer" | "staff" | "newsroom"
    | "bureau"
}

pub fn is_weekday(word: Str) -> Bool {
  word is "monday" | "tuesday" | "wednesday" | "thursday" | "friday" | "saturday" | "sunday"
}

// These start a line in capitals, or follow "By", and name neither a place nor a writer.
pub fn is_label(word: Str) -> Bool {
  word is "update" | "updated" | "breaking" | "latest" | "urgent" | "alert" | "exclusive"
      | "correction" | "corrected" | "warning" | "confirmed" | "unconfirmed" | "true" | "false"
      | "yes" | "open" | "closed" | "cancelled" | "canceled" | "guilty" | "dead" | "deaths" | "died"
      | "killed" | "injured" | "hurt" | "wounded" | "missing" | "toll" | "total" | "before"
      | "after" | "now" | "then" | "today" | "tonight" | "tomorrow" | "yesterday" | "morning"
      | "noon" | "afternoon" | "evening" | "nightfall" | "midnight"
    or is_weekday(word)
}
