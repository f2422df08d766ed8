// Judges each sentence of an article against the articles that have been read on its story.
import ./article { Article }
import ./change { Change }
import ./phrases { have_same_subject }
import ./sentence { Sentence }

// A sentence of an article that has been read. Only this file can make one, so a screen can't pass
// on one that's been altered.
pub type Source { pub readonly article: Text, pub readonly position: Int }

// Only a repeat is dimmed, and there's no way to write one without the sentence that it repeats.
pub type Verdict = fresh | revised(Source, Change) | repeat(Source)

pub fn Verdict.is_new(self) -> Bool { self is not :repeat(_) }

pub fn Verdict.is_correction(self) -> Bool { self is :revised(_, how) and how.is_correction() }

pub fn Verdict.is_superseded(self) -> Bool { self is :revised(_, how) and how.is_superseded() }

// Whether she has read the sentence on the story `topic`.
pub spec fn is_seen(sentence: Sentence, topic: Str, read: [Article]) -> Bool {
  any article in read {
    article.topic == topic and is_repeated_from(sentence, article)
  }
}

spec fn is_repeated_from(sentence: Sentence, article: Article) -> Bool {
  any other in article.body.sentences { sentence.repeats(other) }
}

pub spec fn new_count(article: Article, read: [Article]) -> Int {
  article.body.sentences.count(sentence => not is_seen(sentence, article.topic, read))
}

// Whether `source` leads to a sentence that she has read on `topic`, and that this one repeats.
pub spec fn is_original(source: Source, sentence: Sentence, topic: Str, read: [Article]) -> Bool {
  any article in read {
    article.topic == topic and is_original_in(source, sentence, article)
  }
}

spec fn is_original_in(source: Source, sentence: Sentence, article: Article) -> Bool {
  is_in(source, article) and sentence.repeats(article.body.sentences[source.position])
}

spec fn is_in(source: Source, article: Article) -> Bool {
  article.id == source.article and 0 <= source.position < article.body.sentences.size
}

// `topic` is the sentence's story, and `reported` is the time when it was first reported.
pub fn judge(sentence: Sentence, topic: Str, reported: Str, read: [Article]) -> Verdict {
  claim result.is_new() == not is_seen(sentence, topic, read)
  claim if result is :repeat(source) { is_original(source, sentence, topic, read) }
  claim if result is :revised(source, _) {
    any article in read { article.topic == topic and is_in(source, article) }
  }

  known = on_story(topic, read)
  if first_sighting(sentence, known) is some(source) { return :repeat(source) }
  (source, how) = closest(sentence, reported, known) else return :fresh
  if how.is_correction() and later_version(sentence, reported, known) is some((later, earlier)) {
    return :revised(later, earlier)
  }

  :revised(source, how)
}

pub fn has_seen(sentence: Sentence, topic: Str, read: [Article]) -> Bool {
  claim result == is_seen(sentence, topic, read)

  first_sighting(sentence, on_story(topic, read)) is not none
}

// This borrows the articles, where `filter` would copy them for every sentence.
fn on_story(topic: Str, read: [Article]) -> List<read Article> {
  claim identical(result, read.filter(it => it.topic == topic))

  var found = List<read Article>()
  for article in read {
    if article.topic == topic { found.push(article) }
  }

  found
}

fn first_sighting(sentence: Sentence, known: [read Article]) -> Source? {
  claim (result is none) == every article in known { not is_repeated_from(sentence, article) }
  claim if result is some(source) {
    any article in known { is_original_in(source, sentence, article) }
  }

  for article in known {
    if article.body.sentences.find_where(other => sentence.repeats(other)) is some(position) {
      return Source { article: article.id, position }
    }
  }

  none
}

// Of equally close sentences this takes the last to be reported, so that a figure is compared with
// the most recent one that she knows.
fn closest(sentence: Sentence, reported: Str, known: [read Article]) -> (Source, Change)? {
  claim if result is some((source, _)) {
    any article in known { is_in(source, article) }
  }

  var best: (Source, Change)? = none
  var best_resemblance = 0, best_reported = ""
  for article in known {
    for position, other in article.body.sentences {
      resemblance = change.closeness(sentence, other) else continue
      if resemblance < best_resemblance { continue }
      other_reported = article.first_reported(other)
      if resemblance > best_resemblance or other_reported > best_reported {
        how = change.between(other, sentence, is_earlier: reported < other_reported)
        best = (Source { article: article.id, position }, how)
        best_resemblance = resemblance
        best_reported = other_reported
      }
    }
  }

  best
}

// The last sentence that she has read which overtakes this one, and is surely about the same thing.
// It needn't be the closest in wording, since it may name a source or say more.
fn later_version(sentence: Sentence, reported: Str, known: [read Article]) -> (Source, Change)? {
  claim if result is some((source, how)) {
    how.is_superseded() and any article in known { is_in(source, article) }
  }

  var last: (Source, Change)? = none, last_reported = reported
  for article in known {
    if article.filed <= last_reported { continue }
    for position, other in article.body.sentences {
      if not have_same_subject(sentence.phrases, other.phrases) { continue }
      if not change.are_close(sentence, other) { continue }
      how = change.between(other, sentence, is_earlier: true)
      if how.is_superseded() and article.first_reported(other) > last_reported {
        last = (Source { article: article.id, position }, how)
        last_reported = article.first_reported(other)
      }
    }
  }

  last
}

// Reading more never raises any article's count of new sentences, whatever is read and in
// whatever order.
pub proof fn reading_never_adds_news(article: Article, before: [Article], after: [Article]) {
  require every known in before { after.has(known) }
  claim new_count(article, after) <= new_count(article, before)
}
