// The English that the matcher knows. Any word that isn't here is compared by its spelling.
import ./house_style

// These carry no news, so adding or dropping one doesn't make a sentence new. "A" isn't one,
// since it can be a number, and it's all that tells "a few" from "few". Nor is the "that" of
// "not that safe", which says less than "not safe".
pub fn is_filler(word: Str, is_after_not: Bool) -> Bool {
  word is "the" | "also" | "meanwhile" or (word == "that" and not is_after_not)
}

pub fn is_negation(word: Str) -> Bool {
  word is "no" | "not" | "never" | "none" | "nobody" | "nothing" | "nowhere" | "neither" | "nor"
    | "no-one" | "without" | "deny" | "denies" | "denied"
}

// These make a statement uncertain, so a sentence that drops one says more than it did.
pub fn is_hedge(word: Str) -> Bool {
  word is "if" | "unless" | "may" | "might" | "could" | "perhaps" | "possibly" | "allegedly"
    | "reportedly" | "claim" | "claims" | "claimed" | "?"
}

// These limit or overturn the rest of a sentence, so a clause that has one isn't an aside. "The
// road is open" doesn't repeat "The road is open, except to lorries".
pub fn is_proviso(word: Str) -> Bool {
  word is "except" | "excluding" | "apart" | "besides" | "but" | "or" | "only" | "until" | "least"
    | "most" | "less" | "more" | "plus" | "minus" | "almost" | "nearly" | "barely" | "hardly"
    | "scarcely" | "seldom" | "rarely" | "false" | "falsely" | "untrue" | "wrong" | "wrongly"
}

// A clause that starts with one of these says where, when or for whom the rest is true, so it isn't
// an aside either. "The road is closed" doesn't repeat "The road, for lorries, is closed".
pub fn sets_scope(word: Str) -> Bool {
  word is "for" | "in" | "on" | "at" | "to" | "from" | "by" | "with" | "per" | "among" | "under"
    | "over" | "within" | "outside" | "between" | "after" | "before" | "during" | "since" | "when"
    | "where" | "while" | "last" | "next" | "this" | "today" | "yesterday" | "tomorrow"
    | "previously"
}

// A clause that has one of these tells who said something, or who thinks it. It isn't an aside
// either, since "He took a bribe" says more than "He took a bribe, critics say".
pub fn is_attribution(word: Str) -> Bool {
  word is "said" | "saying" | "according" | "told" | "wrote" | "thought" | "heard" | "swore"
      | "lied" | "lies" | "testified" | "testifies" | "admitted" | "understood"
    or is_reporting_verb(word)
    or is_reporting_verb(word.trim_suffix("s"))
    or is_reporting_verb(word.trim_suffix("d"))
    or is_reporting_verb(word.trim_suffix("ed"))
}

fn is_reporting_verb(stem: Str) -> Bool {
  stem is "accuse" | "acknowledge" | "add" | "admit" | "allege" | "announce" | "argue" | "assert"
    | "believe" | "cite" | "complain" | "concede" | "confirm" | "contend" | "declare" | "estimate"
    | "explain" | "fear" | "hear" | "indicate" | "insist" | "maintain" | "note" | "predict" | "put"
    | "quote" | "recall" | "reckon" | "report" | "reveal" | "rumor" | "rumour" | "suggest"
    | "suspect" | "swear" | "tell" | "testify" | "think" | "understand" | "warn" | "write"
}

// These may start a clause even where there's no comma.
pub fn links_clauses(word: Str) -> Bool {
  word is "and" | "but" | "or" | "nor" | "so" | "yet" | "which" | "who" | "whose" | "where" | "when"
    | "while" | "as" | "because" | "although" | "though" | "despite" | "after" | "if" | "unless"
    | "with" | "without" | "-" | "--" | "–"
}

// These only say how exact a figure is, as in "at least 12" or "an estimated 12".
pub fn is_qualifier(word: Str) -> Bool {
  word is "at" | "least" | "about" | "some" | "nearly" | "almost" | "over" | "more" | "fewer"
    | "than" | "up" | "to" | "a" | "an" | "estimated" | "now"
}

pub fn is_auxiliary(word: Str) -> Bool {
  word is "is" | "are" | "was" | "were" | "has" | "have" | "had" | "do" | "does" | "did" | "will"
    | "would" | "can" | "could" | "may" | "might" | "must" | "should"
}

// "Said" is left out, since "At least 12, police said" is no more a full sentence than "At least
// 12".
pub fn is_past_tense(word: Str) -> Bool {
  word.ends_with("ed")
    or word is "beat" | "began" | "bought" | "broke" | "came" | "caught" | "cost" | "cut" | "fell"
      | "found" | "gave" | "got" | "held" | "hit" | "hurt" | "kept" | "left" | "lost" | "made"
      | "met" | "paid" | "put" | "ran" | "rose" | "sank" | "saw" | "sent" | "set" | "shot" | "sold"
      | "spent" | "struck" | "took" | "went" | "won"
}

// These are figures that have no usual spelling in digits.
pub fn is_amount(word: Str) -> Bool {
  word is "hundred" | "hundreds" | "thousand" | "thousands" | "million" | "millions" | "billion"
    | "billions" | "trillion" | "dozen" | "dozens" | "half" | "quarter" | "twice" | "double"
    | "triple" | "first" | "second" | "third" | "fourth" | "fifth" | "sixth" | "seventh" | "eighth"
    | "ninth" | "tenth" | "eleventh" | "twelfth" | "thirteenth" | "fourteenth" | "fifteenth"
    | "sixteenth" | "seventeenth" | "eighteenth" | "nineteenth" | "twentieth" | "thirtieth"
    | "fortieth" | "fiftieth" | "sixtieth" | "seventieth" | "eightieth" | "ninetieth" | "hundredth"
}

// Whether there's a number inside a word, as in "two-year", "twenty-first" or "¾-mile".
pub fn holds_number(word: Str) -> Bool {
  word.split_text("-").any(part => is_amount(part) or spelled_number(part) is not none)
    or word.char_list().any(c => c is '¼'..='¾' | '⅐'..='⅞')
}

// A full stop after one of these doesn't end a sentence. Those with no vowel, such as "Mr", needn't
// be listed.
pub fn is_abbreviation(word: Str) -> Bool {
  word is "Prof" | "Gov" | "Sen" | "Rep" | "Pres" | "Rev" | "Hon" | "Gen" | "Col" | "Maj" | "Capt"
      | "Adm" | "Det" | "Insp" | "Supt" | "Inc" | "Co" | "Corp" | "Bros" | "Dept" | "Ave" | "Jan"
      | "Feb" | "Mar" | "Apr" | "Jun" | "Jul" | "Aug" | "Sep" | "Sept" | "Oct" | "Nov" | "Dec"
      | "etc" | "approx" | "Mon" | "Tue" | "Tues" | "Wed" | "Thu" | "Thur" | "Thurs" | "Fri" | "Sat"
      | "Amb" | "Atty" | "Brig" | "Messrs" | "Mme" | "Mlle" | "Sec" | "Assn" | "Univ" | "Hwy"
      | "Fig" | "Vol"
    or is_state(word)
}

// American wire reports shorten the names of states.
fn is_state(word: Str) -> Bool {
  word is "Ala" | "Ariz" | "Ark" | "Calif" | "Colo" | "Conn" | "Del" | "Fla" | "Ga" | "Ill" | "Ind"
    | "Kan" | "Ky" | "La" | "Mass" | "Mich" | "Minn" | "Miss" | "Mo" | "Mont" | "Neb" | "Nev"
    | "Okla" | "Ore" | "Pa" | "Tenn" | "Va" | "Wash" | "Wis" | "Wyo"
}

const small_numbers: List<Text> = [
  "zero", "one", "two", "three", "four", "five", "six", "seven", "eight", "nine", "ten", "eleven",
  "twelve", "thirteen", "fourteen", "fifteen", "sixteen", "seventeen", "eighteen", "nineteen",
]

const tens: List<Text> = [
  "twenty", "thirty", "forty", "fifty", "sixty", "seventy", "eighty", "ninety",
]

// Reads a number from "zero" to "ninety-nine".
pub fn spelled_number(word: Str) -> Int? {
  claim result == house_style.number_named(word)

  if small_numbers.find(word) is some(number) { return number }
  (first, rest) = word.cut('-')
  round = 20 + 10 * (try tens.find(first))
  second = rest else return round
  units = try small_numbers.find(second)
  if 1 <= units <= 9 { round + units } else { none }
}

// Outlets swap these words for house style. Each is mapped to one spelling, or to several words.
pub fn usual_form(word: Str) -> Str {
  match word {
    "says" | "say" | "stated" => "said"
    "shut" => "closed"
    "around" | "roughly" | "approximately" => "about"
    "discovered" => "found"
    "started" => "began"
    "purchased" => "bought"
    "advised" => "told"
    "households" => "homes"
    "whilst" => "while"
    "till" => "until"
    "percent" => "per cent"
    "cannot" | "can't" => "can not"
    "won't" => "will not"
    "shan't" => "shall not"
    else => word
  }
}
