// Proposes what to read in the time that there is.
import ./article { Article, Body }
import ./ranking { Entry, is_accurate, is_read }

// A careful pace, since news is dense with names and figures.
const words_a_minute = 150
const seconds_to_skim_a_repeat = 2
const seconds_to_compare_versions = 5
const seconds_to_settle_in = 20

pub fn seconds_to_read(entry: Entry) -> Int {
  claim result > 0

  var words: Size = 0
  for i, sentence in entry.article.body.sentences {
    if entry.verdicts[i].is_new() { words += sentence.words.size }
  }

  seconds_to_settle_in
    + (60 * words).ceil_div(words_a_minute)
    + seconds_to_compare_versions * entry.verdicts.count(verdict => verdict is :revised(_, _))
    + seconds_to_skim_a_repeat * entry.repeat_count()
}

// An article's counts, labels and reading time go by its sentences, whatever small print it has.
pub proof fn small_print_changes_nothing(article: Article, other: Body, read: [Article]) {
  require identical(other.sentences, article.body.sentences)

  spec before = ranking.assess(article, read)
  spec after = ranking.assess(Article { ..article, body: other }, read)
  claim after.verdicts == before.verdicts
  claim seconds_to_read(after) == seconds_to_read(before)
}

spec fn is_worth_reading(entry: Entry, seen: [Article]) -> Bool {
  is_accurate(entry, seen) and entry.new_count() > 0 and not is_read(entry.article, seen)
}

// Each entry is judged as it will be when she reaches it, having read those before it.
pub fn propose(candidates: [Article], read: [Article], seconds: Int) -> List<Entry> {
  claim result.sum(seconds_to_read) <= max(seconds, 0)
  claim every i, entry in result {
    is_worth_reading(entry, read + result[..i].map(it => it.article))
  }

  var steps = List<Entry>(), seen: List<Article> = copy read, left = seconds
  loop {
    invariant left == seconds - steps.sum(seconds_to_read) and (steps.is_empty() or left >= 0)
    invariant identical(seen, read + steps.map(it => it.article))

    next = best_next(candidates, seen, left) else return steps
    left -= seconds_to_read(next)
    seen.push(next.article)
    steps.push(next)
  }
}

// Of the articles that fit, the one that's worth the most. That makes for a few full articles,
// where going by worth for each second would make for many scraps.
fn best_next(candidates: [Article], seen: [Article], seconds: Int) -> Entry? {
  claim if result is some(entry) {
    is_worth_reading(entry, seen) and seconds_to_read(entry) <= seconds
  }

  ranking.rank(candidates, seen).listed
    .filter(entry => worth(entry) > 0 and seconds_to_read(entry) <= seconds)
    .min_by(entry => -worth(entry))
}

// Of the articles that a list would propose if it had the time, the one that takes the least.
pub fn shortest(listed: [Entry]) -> Entry? {
  claim (result is none) == listed.all(entry => worth(entry) <= 0)
  claim if result is some(found) {
    listed.has(found) and worth(found) > 0 and every entry in listed {
      if worth(entry) > 0 { seconds_to_read(found) <= seconds_to_read(entry) }
    }
  }

  listed.filter(entry => worth(entry) > 0).min_by(entry => seconds_to_read(entry))
}

// An earlier version counts against an article here, since it could leave her with the wrong
// figure.
pub fn worth(entry: Entry) -> Int { entry.score() - 2 * entry.superseded_count() }
