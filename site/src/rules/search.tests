import ./samples { sample }

fn is_found(words: Str, topic: Text? = none) -> Bool {
  text = "Police said the city’s café lost £38,000. “Ferries are free,” said a night-shift cook."
  Search { topic, words }.matches(sample("Gazette", text))
}

test "a search finds the starts of words, however they're typed" {
  expect is_found(each("", " ", "POLI", "cafe", "city's", "38000", "£38,000", "ferries", "shift"))
  expect is_found("gazette bridge news cook")
}

test "every word has to be there, and the topic too" {
  expect not is_found(each("ice", "police whale"))
  expect is_found("police", topic: "Bridge") and not is_found("police", topic: "Whale")
}

test "no mark around a word makes a difference, in the search or in the article" {
  marks = "!\"#$%&'()*+,-./:;<=>?@[\\]^_\{|}~£€‘’“”«»–—…".char_list()
  for mark in marks {
    for word in ["{mark}police", "police{mark}", "{mark}police{mark}"] {
      expect is_found(word) and not is_found(word.replace("police", "ice"))
      expect Search { words: "police" }.matches(sample("Gazette", "Ask {word} now."))
    }
  }
}

test "a figure keeps its point, and a comma or a dash parts two words" {
  article = sample("Gazette", "It is 4.2 metres—too low.")
  found = ["4.2", "low,metres", "too", "42", "2.4"].map(words => Search { words }.matches(article))
  expect found == [true, true, true, false, false]
}

test "a search finds the words of small print" {
  text = "By Joe Bell\n\nLEEDS (Wire) - It shut.\n\nAdvertisement\n\n(Editing by Tom Ward)"
  expect Search { words: "joe leeds wire shut advert ward" }.matches(sample("Gazette", text))
}
