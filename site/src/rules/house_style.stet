// All the ways in which two different words may be read as the same, for the claims in terms.stet.
// It's written apart from vocabulary.stet on purpose, so that a slip in one is caught by the other.

// The number that a word such as "seventy" or "seventy-two" names.
pub spec fn number_named(word: Str) -> Int? {
  (first, rest) = word.cut('-')
  second = rest else return one_word_number(word)
  tens = try one_word_number(first)
  units = try one_word_number(second)
  if tens >= 20 and 1 <= units <= 9 { tens + units } else { none }
}

spec fn one_word_number(word: Str) -> Int? {
  match word {
    "zero" => 0
    "one" => 1
    "two" => 2
    "three" => 3
    "four" => 4
    "five" => 5
    "six" => 6
    "seven" => 7
    "eight" => 8
    "nine" => 9
    "ten" => 10
    "eleven" => 11
    "twelve" => 12
    "thirteen" => 13
    "fourteen" => 14
    "fifteen" => 15
    "sixteen" => 16
    "seventeen" => 17
    "eighteen" => 18
    "nineteen" => 19
    "twenty" => 20
    "thirty" => 30
    "forty" => 40
    "fifty" => 50
    "sixty" => 60
    "seventy" => 70
    "eighty" => 80
    "ninety" => 90
    else => none
  }
}

// Whether `long` is `short` with the mark at its end spelled out.
pub spec fn is_written_out(short: Str, long: Str) -> Bool {
  is_money = short.starts_with("£") or short.starts_with("$") or short.starts_with("€")
  swaps_ending(short, "%", long, " per cent")
    or (is_money and swaps_ending(short, "m", long, " million"))
    or (is_money and swaps_ending(short, "bn", long, " billion"))
}

spec fn swaps_ending(word: Str, ending: Str, other: Str, other_ending: Str) -> Bool {
  word.strip_suffix(ending) is some(stem) and other == "{stem}{other_ending}"
}

pub spec fn is_dropped(word: Str, is_after_not: Bool) -> Bool {
  match word {
    "the" | "also" | "meanwhile" => true
    "that" => not is_after_not
    else => false
  }
}

// Whether `word` may be read as `usual`, which is another word or several.
pub spec fn is_synonym(word: Str, usual: Str) -> Bool {
  match usual {
    "about" => word is "approximately" | "around" | "roughly"
    "began" => word == "started"
    "bought" => word == "purchased"
    "closed" => word == "shut"
    "found" => word == "discovered"
    "homes" => word == "households"
    "per cent" => word == "percent"
    "said" => word is "say" | "says" | "stated"
    "told" => word == "advised"
    "until" => word == "till"
    "while" => word == "whilst"
    else => false
  }
}

// Whether a word has a "not" folded into it.
pub spec fn is_contraction(word: Str) -> Bool { word == "cannot" or word.ends_with("n't") }

// The verb that's left when the "not" is taken out of a contraction.
pub spec fn verb_of(contraction: Str) -> Str {
  match contraction {
    "cannot" | "can't" => "can"
    "shan't" => "shall"
    "won't" => "will"
    else => contraction.trim_suffix("n't")
  }
}
