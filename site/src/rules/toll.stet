// The counts of people that a report may give. They're worded alike, but one doesn't change
// another.
import ./terms { Term }

pub type Toll = killed | injured | missing | arrested

// The tolls that these terms speak of, once each.
pub fn named_in(terms: [Term]) -> List<Toll> {
  var found = List<Toll>()
  for term in terms {
    if named_by(term.text) is some(toll) and not found.has(toll) { found.push(toll) }
  }

  found
}

pub fn named_by(word: Str) -> Toll? {
  match word {
    "kill" | "kills" | "killed" | "killing" | "die" | "dies" | "died" | "dead" => :killed
    "death" | "deaths" | "fatality" | "fatalities" => :killed
    "injure" | "injures" | "injured" | "injuring" | "injury" | "injuries" => :injured
    "hurt" | "hurts" | "hurting" | "wounds" | "wounded" | "wounding" => :injured
    "missing" | "unaccounted" => :missing
    "arrest" | "arrests" | "arrested" | "arresting" | "detained" | "detaining" => :arrested
    else => none
  }
}

// What a figure or a negation counts. It's unknown if its phrase names no toll.
pub type Counted = known(Toll) | unknown

// An unknown one may be any, since its phrase may use a word that isn't known here.
pub fn Counted.may_be(self, other: Counted) -> Bool {
  self == :unknown or other == :unknown or self == other
}
