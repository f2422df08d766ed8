import ./samples { sample }

fn is_found(words: Str, topic: Text? = none) -> Bool {
  text = "Police said the city’s café lost £38,000. “Ferries are free,” said a night-shift cook."
  Search { topic, words }.matches(sample("Gazette", text))
}

test "a search finds the starts of words, however they're typed" {
  expect is_found(each("", " ", "POLI", "cafe", "city's", "38000", "£38,000", "ferries", "shift"))
  expect is_found("gazette bridge news cook")
}

test "every word has to be there, and the topic too" {
  expect not is_found(each("ice", "police whale"))
  expect is_found("police", topic: "Bridge") and not is_found("police", topic: "Whale")
}
