fn texts(written: Str) -> List<Text> { terms_of(written).map(term => term.text) }
fn kinds(written: Str) -> List<Kind> { terms_of(written).map(term => term.kind) }

test "case, punctuation and house style make no difference" {
  expect texts("“Bridge,”") == ["bridge"]
  expect texts("Shut.") == ["closed"]
  expect texts("The").is_empty()
}

test "two spellings of a figure are the same figure" {
  expect texts("38,000") == ["38000"]
  expect texts("Fourteen") == ["14"]
  expect texts("twenty-three") == ["23"]
  expect texts("ninety") == ["90"]
  expect texts("£4.5m.") == ["£4.5", "million"]
  expect texts("12%") == ["12", "per", "cent"]
  expect kinds("dozens") == [:figure]
}

test "whatever changes a figure's value is kept" {
  figure = each("-3", "+3", "−3", ".5", "1.5", "1,5", "1,5000", "$4", "4m", "5:40", "3-1", "½")
  expect texts("({figure}),") == [figure]
}

test "different numbers never get the same terms" (a: Int, b: Int) {
  expect (terms_of(a.with_commas()) == terms_of("{b}")) == (a == b)
}

test "a negation is found inside a contraction or beside a dash" {
  expect texts("isn’t") == ["is", "not"]
  expect texts("Won't") == ["will", "not"]
  expect kinds("cannot") == [:word, :negation]
  expect kinds("open—not") == [:word, :negation]
}

test "a question mark is a hedge" { expect kinds("safe?") == [:word, :hedge] }

test "a clause ends at a pause" {
  expect ["Tuesday,", "safe,”", "said:", "—"].all(word => ends_clause(word))
  expect not ["38,000", "Tuesday", "safe”"].any(word => ends_clause(word))
}

test "any text can be read" (written: Text) {
  expect terms_of(written).all(term => not term.text.is_empty())
}
