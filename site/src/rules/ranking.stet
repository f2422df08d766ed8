// Decides which articles are listed, and in what order.
import ./article { Article }
import ./change { Change }
import ./novelty { Verdict }
import ./sentence { Sentence }
import ./version { version_of }

// A changed figure or negation corrects something that she believes, so it counts as this many
// ordinary new sentences.
pub const correction_weight = 4

// An article with a verdict on each of its sentences.
pub data Entry { article: Article, verdicts: List<Verdict> }

pub fn Entry.new_count(self) -> Int { @verdicts.count(verdict => verdict.is_new()) }

pub fn Entry.repeat_count(self) -> Int { @verdicts.size - @new_count() }

pub fn Entry.correction_count(self) -> Int { @verdicts.count(verdict => verdict.is_correction()) }

pub fn Entry.superseded_count(self) -> Int { @verdicts.count(verdict => verdict.is_superseded()) }

pub fn Entry.change_count(self, change: Change) -> Int {
  @verdicts.count(verdict => verdict is :revised(_, how) and how == change)
}

pub fn Entry.score(self) -> Int { @new_count() + (correction_weight - 1) * @correction_count() }

// The position of the sentence to quote in the list: a correction if there is one, and otherwise
// something that she hasn't seen in any form.
pub fn Entry.highlight(self) -> Int? {
  // A quote is highlighted and has no link, so it's never a repeat.
  claim match result {
    some(i) => 0 <= i < @verdicts.size and @verdicts[i].is_new()
    none => @new_count() == 0
  }

  if @verdicts.find_where(verdict => verdict.is_correction()) is some(i) { return i }
  if @verdicts.find(:fresh) is some(i) { return i }
  @verdicts.find_where(verdict => verdict.is_new())
}

// Whether an entry's count is right, and each of its repeats leads to a sentence that she has read.
pub spec fn is_accurate(entry: Entry, read: [Article]) -> Bool {
  sentences = entry.article.body.sentences
  entry.verdicts.size == sentences.size
    and entry.new_count() == novelty.new_count(entry.article, read)
    and every i, verdict in entry.verdicts {
      if verdict is :repeat(source) {
        novelty.is_original(source, sentences[i], entry.article.topic, read)
      }
    }
}

pub fn assess(article: Article, read: [Article]) -> Entry {
  claim result.article == article and is_accurate(result, read)

  // Each link, from a dimmed sentence or a note, leads to what she has read on this story.
  claim every verdict in result.verdicts {
    if verdict is :repeat(source) | :revised(source, _) {
      any known in read { known.id == source.article and known.topic == article.topic }
    }
  }

  Entry {
    article,
    verdicts: article.body.sentences.map(
      sentence => novelty.judge(version_of(sentence, article), read)
    ),
  }
}

// What she reads on one story changes nothing in another story's articles. Every count, label,
// score and reading time is worked out from an Entry alone.
pub proof fn other_stories_change_no_verdict(
  article: Article,
  before: [Article],
  after: [Article],
) {
  require identical(
    before.filter(it => it.topic == article.topic),
    after.filter(it => it.topic == article.topic),
  )
  claim assess(article, before) == assess(article, after)
}

pub fn is_read(article: Article, read: [Article]) -> Bool {
  read.any(known => known.id == article.id)
}

// Whether she has read a sentence on `topic` with just the same figures and negations.
spec fn has_known_facts(sentence: Sentence, topic: Str, read: [Article]) -> Bool {
  any article in read {
    article.topic == topic and any other in article.body.sentences {
      other.figure_terms == sentence.figure_terms
        and other.negation_terms == sentence.negation_terms
    }
  }
}

// The unread articles: those that have something to add, best first, and those that don't.
pub data Ranking { listed: List<Entry>, hidden: List<Entry> }

pub fn rank(articles: [Article], read: [Article]) -> Ranking {
  // One new sentence is enough to keep an article in the list.
  claim every article in articles {
    if not is_read(article, read) and novelty.new_count(article, read) > 0 {
      any entry in result.listed { entry.article == article }
    }
  }

  claim every entry in result.listed {
    is_accurate(entry, read) and entry.new_count() > 0 and not is_read(entry.article, read)
  }

  claim every entry in result.hidden { is_accurate(entry, read) and entry.new_count() == 0 }

  // No article is hidden over a figure or a negation that she hasn't read.
  claim every entry in result.hidden {
    every sentence in entry.article.body.sentences {
      has_known_facts(sentence, entry.article.topic, read)
    }
  }

  claim every i in 1..result.listed.size {
    result.listed[i - 1].score() >= result.listed[i].score()
  }

  var listed = List<Entry>(), hidden = List<Entry>()
  for at, article in articles {
    // Each article so far that has news is listed. Saying so here keeps the proof quick.
    invariant every done in articles[..at] {
      if not is_read(done, read) and novelty.new_count(done, read) > 0 {
        any entry in listed { entry.article == done }
      }
    }

    if is_read(article, read) { continue }
    entry = assess(article, read)
    if entry.new_count() > 0 { listed.push(entry) } else { hidden.push(entry) }
  }

  listed.sort_by(entry => (-entry.score(), entry.repeat_count()))
  Ranking { listed, hidden }
}
