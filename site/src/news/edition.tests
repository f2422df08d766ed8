import ../rules/change
import ../rules/ranking
import ../rules/sentence { Sentence }
import ../rules/updates

test "thirty outlets cover the bridge, and no two articles share an id" {
  articles = load()
  expect Set.of(story.articles(bridge).map(article => article.outlet)).size == 30
  expect Set.of(articles.map(article => article.id)).size == articles.size
}

// The labels say which sentences were written as one fact, so they're an answer key.
test "the matcher finds every rewording in the shared copy, and nothing else" {
  shared = story.shared_copy(files[each(0..files.size)])
  for label, text in shared {
    (fact, _) = label.cut('.')
    for other_label, other_text in shared {
      is_repeat = Sentence(text).repeats(Sentence(other_text))

      // These two have a figure, and have had an aside cut.
      if other_label == fact { expect is_repeat == (label is not "size.cut" | "deal.cut") }
      if other_label.cut('.').0 != fact { expect not is_repeat }
    }
  }
}

test "each piece of shared copy is one whole sentence, in every article that uses it" {
  file = files[each(0..files.size)]
  sentences = story.articles(file).flat_map(article => article.body.sentences)
  for label, text in story.shared_copy(file) {
    expect sentences.count(sentence => sentence.text == text) == file.count("\{{label}}")
  }
}

// Headlines aren't matched, so a figure that was only in one could be hidden with its article.
test "every number in a headline is in its article too" {
  for article in load() {
    for figure in Sentence(article.headline).figure_terms {
      expect article.body.sentences.any(sentence => sentence.figure_terms.has(figure))
    }
  }
}

test "the wire report leaves twelve outlets with nothing to add on the bridge" {
  articles = story.articles(bridge)
  expect ranking.rank(articles, articles[..1]).hidden.map(entry => entry.article.outlet) == [
    "Newsflash 24", "Radio Marle", "Averil Gazette", "The Daily Tide", "Metro Averil",
    "Channel Six", "Southside Echo", "The Courier", "Harbour FM", "County Herald", "The Bulletin",
    "The Lookout",
  ]
}

// The label of the fact that a sentence was written to state. An outlet's own sentence is its own
// fact.
fn fact_of(sentence: Sentence, labels: Map<Text, Text>) -> Text {
  label = labels.get(sentence.text) else return sentence.text
  label.cut('.').0
}

test "across the whole day, no sentence repeats one that states another fact" {
  var labels = Map<Text, Text>()
  for i, file in files {
    for label, text in story.shared_copy(file) { labels[text] = "{i} {label}" }
  }

  sentences = load().flat_map(article => article.body.sentences)
  for sentence in sentences {
    for other in sentences {
      if sentence.repeats(other) { expect fact_of(sentence, labels) == fact_of(other, labels) }
    }
  }
}

// Which fact a sentence of shared copy states, and which version of it, counting from 0. A story
// lists the versions in the order that they came to light, as in "cracks", "cracks_23",
// "cracks_31".
fn versions(file: Str) -> Map<Text, (Text, Int)> {
  var found = Map<Text, (Text, Int)>(), labels = List<Text>()
  for label, text in story.shared_copy(file) {
    version = label.cut('.').0
    fact = version.cut('_').0
    if not labels.has(version) { labels.push(version) }
    found[text] = (fact, labels.count(known => known.cut('_').0 == fact) - 1)
  }

  found
}

test "a sentence is called an earlier version just when she has read a later one" {
  set_time_limit(120s)
  file = files[each(0..files.size)]
  key = versions(file)
  articles = load().filter(article => file.starts_with(article.topic))
  for i, first in articles {
    for read in [
      articles[i..=i].map(it => it),
      [copy first, copy articles[7 * i % articles.size]],
    ] {
      known =
        read.flat_map(it => it.body.sentences).filter_map(it => key.get(it.text).map(v => copy v))
      for entry in ranking.rank(articles, read).listed {
        for at, verdict in entry.verdicts {
          (fact, version) = key.get(entry.article.body.sentences[at].text) else continue
          newest = known.filter(it => it.0 == fact).map(it => it.1).max() else continue
          if not verdict.is_new() { continue }
          expect verdict.is_superseded() == (version < newest)
          expect verdict.is_correction() == (version > newest)
        }
      }
    }
  }
}

test "each of the day's sentences is overtaken by just the last version of its fact" {
  set_time_limit(120s)
  file = files[each(0..files.size)]
  key = versions(file)
  edition = load()
  articles = edition.filter(article => file.starts_with(article.topic))
  for article in articles {
    for sentence in article.body.sentences {
      update = updates.latest_version(sentence, article, edition)
      (fact, version) = key.get(sentence.text) else {
        expect update is none
        continue
      }

      last = (fact, key.values().filter(it => it.0 == fact).map(it => it.1).max() else version)
      expect (update is none) == (version == last.1)
      found = update else continue

      // A story's file has its articles in the order that they were filed.
      first = articles.first_where(it => it.body.sentences.any(own => key.get(own.text) == last))
        else panic("no article has {last.0}")
      expect (found.article, found.outlet, found.filed) == (first.id, first.outlet, first.filed)
      expect first.body.sentences[found.position] == found.latest
      expect key.get(found.latest.text) == last
      expect found.is_reversal() == found.latest.text.contains(" not ")
    }
  }
}

test "the sketches rule out no pair of the day's sentences that a look at their words would match" {
  set_time_limit(120s)
  sentences = story.articles(files[each(0..files.size)]).flat_map(article => article.body.sentences)
  for a in sentences {
    for b in sentences {
      var shared = 0
      for word in a.plain_words {
        if b.plain_words.has(word) { shared += 1 }
      }

      percent = 200 * shared / max(a.plain_words.size + b.plain_words.size, 1)
      expect change.resemblance(a, b) == percent
      expect change.closeness(a, b) == if percent < 65 { none } else { some(percent) }
      if a.terms.all(term => b.terms.has(term)) {
        expect a.sketch.surely_missing_from(b.sketch) == 0
      }
    }
  }
}

test "nothing in the day's news is taken for small print" {
  expect load().all(article => article.body.small_print.is_empty())
}
