// Recognizes the blocks of text that only say who wrote an article.
import unicode
import ./names { are_names, bare, has_small_letter, is_label }
import ./terms { has_fact }

const most_byline_characters = 200

// Such as "By Joe Bell", but not "By Monday" or "BY LAW ROADS MUST SHUT."
pub fn is_byline(block: Str) -> Bool {
  // No figure or negation is set aside.
  claim if result {
    unicode.words(unicode.trim(block))[1..].all(word => not has_fact(word))
  }

  text = unicode.trim(block)
  if text.first_chars(most_byline_characters).size < text.size { return false }
  words = unicode.words(text)
  [by, first, ..] = words else return false
  by.lower_ascii() == "by"
    and not is_label(bare(first))
    and (has_small_letter(text) or not text.ends_with("."))
    and are_names(words[1..])
}

// Such as "(Reporting by Ann Lee; Editing by Tom Ward)".
pub fn is_credit(block: Str) -> Bool {
  // Nor is one here.
  claim if result {
    every word in unicode.words(block) {
      is_task(word) or word.lower_ascii() == "by" or not has_fact(word)
    }
  }

  words = unicode.words(block)
  by = words.find_where(word => not is_task(word) and word.lower_ascii() != "and") else return false
  is_task(words[0])
    and words[by].lower_ascii() == "by"
    and are_names(words.filter(word => not is_task(word) and word.lower_ascii() != "by"))
}

fn is_task(word: Str) -> Bool {
  bare(word) is "additional" | "reporting" | "reported" | "writing" | "written" | "editing"
    | "edited" | "compiled" | "translated" | "translation"
}
