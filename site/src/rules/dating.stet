// Works out when each sentence was first reported on its story.
import ./article { Article }
import ./change
import ./number { Number, are_same }
import ./search
import ./sentence { Sentence }

// The same articles, each with the dates of the sentences that it has from earlier ones.
pub fn traced(articles: [Article]) -> List<Article> {
  // Only dates change, so this can't dim a sentence or alter a count.
  claim result.size == articles.size
  claim every i, article in articles {
    identical(result[i], Article { ..article, borrowed: result[i].borrowed })
  }

  stories = Map.of(search.topics(articles), topic => {
    (topic, first_reports(articles.filter(it => it.topic == topic)))
  })

  articles.map(article => {
    var borrowed = Map<Text, Text>()
    for sentence in article.body.sentences {
      reported = stories[article.topic][sentence.text]
      if reported < article.filed { borrowed[sentence.text] = reported }
    }

    Article { ..article, borrowed }
  })
}

// A sentence of a story, and a time when it was reported.
data Version { sentence: read Sentence, reported: Str }

// The date of each of a story's sentences, by its text.
fn first_reports(take story: List<Article>) -> Map<Text, Text> {
  story.sort_by(it => it.filed[..])
  all = appearances(story)

  // Each sentence is dated by those that appeared before it, which have their own dates by then.
  var dated = List<Version>(), figures = Map<Text, List<Figure>>()
  for version in all {
    sentence = version.sentence
    earlier = dated[..all.partition_point(it => it.reported < version.reported)]
    var reported = version.reported
    for number in sentence.numbers {
      edit same = figures.get_or_insert(number.text, [])
      for edit figure in same {
        old_version = earlier.get(figure.version) else break
        if old_version.reported < reported
            and figure.was_changed(earlier)
            and figure.comes_back(sentence, old_version.sentence) {
          reported = old_version.reported
        }
      }

      same.push(Figure { number, version: dated.size })
    }

    dated.push(Version { sentence, reported })
  }

  Map.of(dated, it => (it.sentence.text, it.reported))
}

// Each sentence once, in order of the first article to have a repeat of it. `story` has to be in
// the order of filing.
fn appearances(story: [Article]) -> List<Version> {
  var found = List<Version>(), texts = Set<Text>()
  for at, article in story {
    for sentence in article.body.sentences {
      if texts.has(sentence.text) { continue }
      texts.add(sentence.text)
      first = story[..at].first_where(it => it.reports(sentence)) else article
      found.push(Version { sentence, reported: first.filed })
    }
  }

  found.sort_by(it => it.reported)
  found
}

// A number in one of a story's versions. It keeps what was found in the first `compared` of those,
// so that however often it's asked about, it's compared with each of them once.
data Figure { number: Number, version: Int, compared: Int = 0, is_changed: Bool = false }

// Whether one of `versions`, first reported later than this figure, changed it. Each call has to be
// given at least the versions that the last was.
fn Figure.was_changed(edit self, versions: [Version]) -> Bool {
  while not @is_changed and @compared < versions.size {
    own = versions[@version]
    other = versions[@compared]
    @is_changed = not @number.is_kept_by(other.sentence.numbers)
      and other.reported > own.reported
      and change.differ_in(own.sentence, other.sentence, :figure)
      and other.sentence.numbers.any(it => it.may_count_same(@number))
    @compared += 1
  }

  @is_changed
}

// Whether `sentence` gives this figure again, in much the same words as `original`.
fn Figure.comes_back(self, sentence: Sentence, original: Sentence) -> Bool {
  (are_same(original.numbers, sentence.numbers) or @number.is_kept_by(sentence.numbers))
    and change.differ_in(original, sentence, :wording)
}
