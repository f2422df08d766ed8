// Works out when each sentence was first reported on its story.
import ./article { Article }
import ./change
import ./number { Number, are_same }
import ./search
import ./version { Version }

// The same articles, each with the dates of the sentences that it has from earlier ones.
pub fn traced(articles: [Article]) -> List<Article> {
  // Only dates change, so this can't dim a sentence or alter a count.
  claim result.size == articles.size
  claim every i, article in articles {
    identical(result[i], Article { ..article, earlier_dates: result[i].earlier_dates })
  }

  // No sentence is dated after its article, which novelty.stet relies on to pass over old articles.
  claim every article in result {
    every _, reported in article.earlier_dates { reported < article.filed }
  }

  stories = Map.of(search.topics(articles), topic => {
    (topic, first_reports(articles.filter(it => it.topic == topic)))
  })

  articles.map(it => Article { ..it, earlier_dates: earlier_dates(it, stories[it.topic]) })
}

fn earlier_dates(article: Article, dates: Map<Text, Text>) -> Map<Text, Text> {
  claim every _, reported in result { reported < article.filed }

  var found = Map<Text, Text>()
  for sentence in article.body.sentences {
    reported = dates[sentence.text]
    if reported < article.filed { found[sentence.text] = reported }
  }

  found
}

// The date of each of a story's sentences, by its text.
fn first_reports(take story: List<Article>) -> Map<Text, Text> {
  story.sort_by(it => it.filed[..])
  all = appearances(story)
  last_given = Map.of(figures_in(all), it => (it.number.text, all[it.version].reported))

  // Sentences that appeared in the same minute are dated together, by those that came before.
  var past = Past {}
  for together in all.chunks_by(it => it.reported) {
    dated = together.map(version => past.dated(version))
    past.add(dated, together[0].reported, last_given)
  }

  Map.of(past.versions, it => (it.sentence.text, it.reported))
}

// Each sentence once, in order of the first article to have a repeat of it. `story` has to be in
// the order of filing.
fn appearances(story: [Article]) -> List<Version> {
  var found = List<Version>(), texts = Set<Text>()
  for at, article in story {
    for sentence in article.body.sentences {
      if texts.has(sentence.text) { continue }
      texts.add(sentence.text)
      first = story[..at].first_where(it => it.reports(sentence)) else article
      found.push(Version { sentence, topic: article.topic, reported: first.filed })
    }
  }

  found.sort_by(it => it.reported[..])
  found
}

// A number, and the position of the version that gives it.
data Figure { number: Number, version: Int }

fn figures_in(versions: [Version], since: Int = 0) -> List<Figure> {
  var found = List<Figure>()
  for version in since..versions.size {
    for number in versions[version].sentence.numbers { found.push(Figure { number, version }) }
  }

  found
}

// The versions that have been dated so far, and those of their figures that may yet come back.
data Past {
  versions: List<Version> = [],
  unchanged: List<Figure> = [],
  changed: Map<Text, List<Figure>> = Map(),  // By the text of their numbers.
}

// A version that goes back to a changed figure is dated with the first report that it goes back to.
fn Past.dated(self, version: Version) -> Version {
  from version

  var reported = version.reported[..]
  for number in version.sentence.numbers {
    same = @changed.get(number.text) else continue
    for figure in same {
      original = @versions[figure.version]
      if original.reported < reported and comes_back(figure.number, original, version) {
        reported = original.reported
      }
    }
  }

  Version { ..version, reported }
}

// Adds the versions that appeared at `now`. `last_given` has the time when each number last
// appears, and a figure is only followed until then, since comparing each with every sentence is
// slow.
fn Past.add(edit self, take latest: List<Version>, now: Str, last_given: Map<Text, Text>) {
  from latest

  start = @versions.size
  @versions.append(latest)
  for figure in take replace(edit @unchanged, []) {
    if last_given[figure.number.text] > now { @follow(figure, since: start) }
  }

  for figure in take figures_in(@versions, since: start) {
    if last_given[figure.number.text] <= now { continue }

    // Only one that has been dated back can have been changed already.
    is_dated_back = @versions[figure.version].reported < now
    if is_dated_back { @follow(figure, since: 0) } else { @unchanged.push(figure) }
  }
}

// Keeps a figure as changed or unchanged, by the versions from the position `since` on.
fn Past.follow(edit self, take figure: Figure, since: Int) {
  original = @versions[figure.version]
  if @versions[since..].any(other => is_changed(figure.number, original, other)) {
    @changed.get_or_insert(figure.number.text, []).push(figure)
  } else {
    @unchanged.push(figure)
  }
}

// Whether `other` was first reported later than `original`, and changed its `number`.
fn is_changed(number: Number, original: Version, other: Version) -> Bool {
  other.reported > original.reported
    and not number.is_kept_by(other.sentence.numbers)
    and change.differ_in(original.sentence, other.sentence, :figure)
    and other.sentence.numbers.any(it => it.may_count_same(number))
}

// Whether `other` gives the `number` of `original` again, in much the same words.
fn comes_back(number: Number, original: Version, other: Version) -> Bool {
  (are_same(original.sentence.numbers, other.sentence.numbers)
      or number.is_kept_by(other.sentence.numbers))
    and change.differ_in(original.sentence, other.sentence, :wording)
}
