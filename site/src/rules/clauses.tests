import ./samples { are_both_shown, is_hidden }

test "moving a clause never pairs a figure or a negation with something else" {
  (first, second) = each(
    ("3 died", "12 died"),
    ("some died", "none died"),
    ("schools are open", "schools are not open"),
    ("schools are not open", "schools are open"),
  )
  (label, between) = (each(",", ":"), each(",", ";", " —"))
  expect are_both_shown(
    "In Leeds{label} {first}{between} in York{label} {second}.",
    "{first} in York{between} {second} in Leeds.",
  )
}

test "even one that the vocabulary doesn't know" {
  (first, second) = each(
    ("two-thirds agreed", "one-third agreed"),
    ("no-one died", "many died"),
    ("schools are open", "schools are closed"),
  )
  expect are_both_shown(
    "In Leeds, {first}, in York, {second}.",
    "{first} in York, {second} in Leeds.",
  )
}

test "nor does it reach across two statements" {
  expect are_both_shown("3 hurt, 12 dead.", "Dead: 3, hurt: 12.")
  expect are_both_shown("In Leeds, 3 died. 12 died.", "3 died. 12 died in Leeds.")
  expect are_both_shown("Open Tuesday, closed Monday.", "Monday: open, Tuesday: closed.")
}

test "a label isn't an aside" {
  expect are_both_shown("Monday: closed, no service.", "Monday: closed, Tuesday: no service.")
  expect are_both_shown("It rained in Leeds; 12 died.", "It rained in Leeds; in York, 12 died.")
}

test "nor is a clause that limits or overturns the rest" {
  provisos = """
    except excluding apart besides but or only until least most less more plus minus almost nearly
    barely hardly scarcely seldom rarely false falsely untrue wrong wrongly not never 12 twelve if
    """
  amount = each("no", "slight")
  start = "There were {amount} injuries to people"
  short = "{start} in the crash."
  expect is_hidden(short, "{start}, luckily drivers, in the crash.") == (amount == "slight")
  for word in provisos.words() {
    expect are_both_shown(short, "{start}, {word} drivers, in the crash.")
  }
}

test "cutting a clause doesn't give a figure or a negation to something else" {
  (text, seen) = each(
    ("Police arrested John Smith, 45.", "Police arrested John Smith, who attacked Jones, 45."),
    ("The toll is £12.", "The toll, for lorries, is £12."),
    ("12 people died on the bridge.", "Last year, 12 people died on the bridge."),
    ("No ferries are running.", "On Sundays, no ferries are running."),
  )
  expect not is_hidden(text, seen)
}

test "a figure or a negation is never cut loose from the clause before it" {
  middle = each("who attacked Jones", "and questioned Jones", "the brother of Jones", "then Jones")
  end = each("45", "aged 45", "who is 45", "now forty-five", "who was not hurt", "with no injuries")
  start = "Police in the town have arrested John Smith"
  expect not is_hidden("{start}, {end}.", "{start}, {middle}, {end}.")
}

test "a clause that says where, when or for whom is never cut, wherever it stands" {
  scopes: List<Text> = [
    "for lorries", "in York", "on Sundays", "at night", "to walkers", "from Monday", "by then",
    "after dark", "before noon", "during storms", "since May", "under this plan", "with a permit",
    "per axle", "among locals", "outside town", "when it rains", "where it floods",
    "while it lasts", "last year", "next week", "this month", "today", "yesterday", "tomorrow",
    "previously",
  ]
  scope = scopes[each(0..scopes.size)]
  (subject, rest) = ("the old road bridge", each("is £12 to cross", "is not free", "is closed"))
  seen =
    each("{scope}, {subject} {rest}", "{subject}, {scope}, {rest}", "{subject} {rest}, {scope}")
  expect not is_hidden("{subject} {rest}", seen)
}

test "no clause is cut beside a figure or a negation, whatever it says and wherever it stands" {
  aside = each("lorries aside", "a city landmark", "which is old", "built of steel", "police said")
  frame = each(
    "ASIDE, the old road bridge _",
    "the old road bridge, ASIDE, _",
    "the old road bridge — ASIDE — _",
    "the old road bridge _, ASIDE",
  )
  facts: List<Text> = [
    "is £12 to cross", "has fourteen cracks", "is the first of its kind", "has a two-year lease",
    "was not closed", "won’t open", "has no tolls", "is open without charge",
  ]
  for rest in facts + ["is closed to traffic"] {
    is_repeat =
      is_hidden("the old road bridge {rest}", frame.replace("ASIDE", aside).replace("_", rest))
    expect is_repeat == (not facts.has(rest) and aside != "police said")
  }
}

test "a clause that tells who said something is never cut, wherever it stands, but can be moved" {
  sources: List<Text> = [
    "critics say",
    "his rival said",
    "says Jones",
    "the police stated",
    "according to Jones",
    "Jones told us",
    "prosecutors allege",
    "it is alleged",
    "Jones claims",
    "some believe",
    "she insisted",
    "Jones wrote",
    "the paper reports",
    "a witness testified",
    "the jury heard",
    "it is thought",
    "critics argue",
    "Jones suggested",
    "he admitted",
    "he lied",
    "as Jones put it",
    "in her view",
    "it is rumoured",
    "we understand",
    "Jones added",
    "a source confirmed",
  ]
  source = sources[each(0..sources.size)]
  (subject, rest) = ("the mayor of Holbeck", "took a large bribe from builders")
  seen = each(
    "{source}, {subject} {rest}",
    "{subject}, {source}, {rest}",
    "{subject} — {source} — {rest}",
    "{subject} {rest}, {source}",
  )
  expect are_both_shown("{subject} {rest}", seen)
  expect is_hidden("{source}, {subject} {rest}", "{subject} {rest}, {source}")
}

test "a hedge after a cut needs the sentence to pick up with its verb" {
  expect is_hidden("The old road bridge may close.", "The old road bridge, a landmark, may close.")
  start = "Police in the town have arrested John Smith"
  expect not is_hidden("{start}, allegedly drunk.", "{start}, who hit Jones, allegedly drunk.")
}

// Every way to put some or all of `items` in a row.
fn arrangements(items: [Text]) -> List<List<Text>> {
  var found = List<List<Text>>()
  for i, item in items {
    found.push([copy item])
    for rest in arrangements(items[..i] + items[i + 1..]) { found.push([copy item] + rest) }
  }

  found
}

fn hidden_arrangements(items: [Text], between: Str) -> List<Text> {
  arrangements(items)
    .map(row => row.join(between))
    .filter(text => is_hidden(text, items.join(between)))
}

test "no single word can be moved or cut" {
  text = each("rovers beat united today", "3 fans saw 12 goals", "rovers did not beat united")
  expect hidden_arrangements(text.split_text(" ").map(word => "{word}"), " ") == [text]
}

test "with a figure or a negation, clauses only swap when there are two" {
  fact = each("12 died", "none died")
  expect hidden_arrangements(["on monday", fact, "police said"], ", ")
    == ["on monday, {fact}, police said"]
  expect hidden_arrangements([fact, "police said"], ", ")
    == ["{fact}, police said", "police said, {fact}"]
}
