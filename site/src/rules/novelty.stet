// Judges each sentence of an article against the articles that have been read on its story.
import ./article { Article }
import ./change { Change }
import ./phrases { have_same_subject }
import ./sentence { Sentence }
import ./version { Version, version_of }

// A sentence of an article that has been read. Only this file can make one, so a screen can't pass
// on one that's been altered.
pub type Source { pub readonly article: Text, pub readonly position: Int }

// Only a repeat is dimmed, and there's no way to write one without the sentence that it repeats.
pub type Verdict = fresh | revised(Source, Change) | repeat(Source)

pub fn Verdict.is_new(self) -> Bool { self is not :repeat(_) }

pub fn Verdict.is_correction(self) -> Bool { self is :revised(_, how) and how.is_correction() }

pub fn Verdict.is_superseded(self) -> Bool { self is :revised(_, how) and how.is_superseded() }

// Whether she has read the sentence on the story `topic`.
pub spec fn is_seen(sentence: Sentence, topic: Str, read: [Article]) -> Bool {
  any article in read {
    article.topic == topic and is_repeated_from(sentence, article)
  }
}

spec fn is_repeated_from(sentence: Sentence, article: Article) -> Bool {
  any other in article.body.sentences { sentence.repeats(other) }
}

pub spec fn new_count(article: Article, read: [Article]) -> Int {
  article.body.sentences.count(sentence => not is_seen(sentence, article.topic, read))
}

// Whether `source` leads to a sentence that she has read on `topic`, and that this one repeats.
pub spec fn is_original(source: Source, sentence: Sentence, topic: Str, read: [Article]) -> Bool {
  any article in read {
    article.topic == topic and is_original_in(source, sentence, article)
  }
}

spec fn is_original_in(source: Source, sentence: Sentence, article: Article) -> Bool {
  is_in(source, article) and sentence.repeats(article.body.sentences[source.position])
}

spec fn is_in(source: Source, article: Article) -> Bool {
  article.id == source.article and 0 <= source.position < article.body.sentences.size
}

pub fn judge(own: Version, read: [Article]) -> Verdict {
  claim result.is_new() == not is_seen(own.sentence, own.topic, read)
  claim if result is :repeat(source) { is_original(source, own.sentence, own.topic, read) }
  claim if result is :revised(source, _) {
    any article in read { article.topic == own.topic and is_in(source, article) }
  }

  known = on_story(own.topic, read)
  if first_sighting(own.sentence, known) is some(source) { return :repeat(source) }
  seen = counterpart(own, known) else return :fresh
  :revised(seen.source, own.change_from(seen.version))
}

pub fn has_seen(sentence: Sentence, topic: Str, read: [Article]) -> Bool {
  claim result == is_seen(sentence, topic, read)

  first_sighting(sentence, on_story(topic, read)) is not none
}

// This borrows the articles, where `filter` would copy them for every sentence.
fn on_story(topic: Str, read: [Article]) -> List<read Article> {
  claim identical(result, read.filter(it => it.topic == topic))

  var found = List<read Article>()
  for article in read {
    if article.topic == topic { found.push(article) }
  }

  found
}

fn first_sighting(sentence: Sentence, known: [read Article]) -> Source? {
  claim (result is none) == every article in known { not is_repeated_from(sentence, article) }
  claim if result is some(source) {
    any article in known { is_original_in(source, sentence, article) }
  }

  for article in known {
    if article.body.sentences.find_where(other => sentence.repeats(other)) is some(position) {
      return Source { article: article.id, position }
    }
  }

  none
}

// A version that she has read, and where she read it.
data Seen { version: Version, source: Source }

fn seen_at(article: Article, position: Int) -> Seen {
  Seen {
    version: version_of(article.body.sentences[position], article),
    source: Source { article: article.id, position },
  }
}

// What a new sentence is labeled by and shown beside. That's the closest that she has read, unless
// it would pass for a correction of that when she has already read a later version.
fn counterpart(own: Version, known: [read Article]) -> Seen? {
  claim if result is some(seen) {
    any article in known { is_in(seen.source, article) }
  }

  nearest = try closest(own, known)
  if not own.change_from(nearest.version).is_correction() { return nearest }
  last_to_overtake(own, known) else nearest
}

// Of equally close sentences this takes the last to be reported, so that a figure is compared with
// the most recent one that she knows.
fn closest(own: Version, known: [read Article]) -> Seen? {
  claim if result is some(seen) {
    any article in known { is_in(seen.source, article) }
  }

  var best: Seen? = none, best_closeness = 0, best_reported = ""
  for article in known {
    for position, other in article.body.sentences {
      closeness = change.closeness(own.sentence, other) else continue
      if closeness < best_closeness { continue }
      reported = article.first_reported(other)
      if closeness > best_closeness or reported > best_reported {
        best = seen_at(article, position)
        best_closeness = closeness
        best_reported = reported
      }
    }
  }

  best
}

// The last sentence that she has read which overtakes this one, and is surely about the same thing.
// It needn't be the closest in wording, since it may name a source or say more.
fn last_to_overtake(own: Version, known: [read Article]) -> Seen? {
  claim if result is some(seen) {
    own.change_from(seen.version).is_superseded()
      and any article in known { is_in(seen.source, article) }
  }

  var last: Seen? = none, last_reported = own.reported
  for article in known {
    // No sentence is dated after its article, so this one has nothing later and needn't be read.
    if article.filed <= last_reported { continue }
    for position, other in article.body.sentences {
      if have_same_subject(own.sentence.phrases, other.phrases)
          and own.is_overtaken_by(other, article)
          and article.first_reported(other) > last_reported {
        last = seen_at(article, position)
        last_reported = article.first_reported(other)
      }
    }
  }

  last
}

// Reading more never raises any article's count of new sentences, whatever is read and in
// whatever order.
pub proof fn reading_never_adds_news(article: Article, before: [Article], after: [Article]) {
  require every known in before { after.has(known) }
  claim new_count(article, after) <= new_count(article, before)
}
