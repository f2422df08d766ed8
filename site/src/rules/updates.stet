// Finds the later reports that overtake a sentence. Nothing that counts, ranks or plans uses this.
import ./article { Article }
import ./change
import ./novelty { has_seen, is_seen }
import ./sentence { Sentence }
import ./version { Version, version_of }

// The latest version of a sentence, and where that was first reported.
pub type Update {
  pub readonly overtaken: Sentence,
  pub readonly latest: Sentence,
  pub readonly article: Text,
  pub readonly position: Int,
  pub readonly outlet: Text,
  pub readonly filed: Text,
}

pub fn Update.is_reversal(self) -> Bool { change.between(@overtaken, @latest) == :negation }

// The note, if there is one, beside each sentence of an open article.
pub fn notes(article: Article, edition: [Article], read: [Article]) -> List<Update?> {
  claim result.size == article.body.sentences.size

  // She's never shown an overtaken sentence as new without its latest version, unless she has read
  // that.
  claim every i, sentence in article.body.sentences {
    if is_overtaken(sentence, article, edition) and not is_seen(sentence, article.topic, read) {
      latest_version(sentence, article, edition) is some(update)
        and (identical(result[i], some(update)) or is_seen(update.latest, article.topic, read))
    }
  }

  // There's no other note.
  claim every i, sentence in article.body.sentences {
    if result[i] is some(update) {
      identical(latest_version(sentence, article, edition), some(update))
        and not is_seen(sentence, article.topic, read)
        and not is_seen(update.latest, article.topic, read)
    }
  }

  article.body.sentences.map(sentence => {
    update = try unread_update(sentence, article, edition, read)
    if has_seen(sentence, article.topic, read) { none } else { update }
  })
}

// What she reads on one story neither adds a note to another story's articles nor takes one away.
pub proof fn other_stories_change_no_note(
  article: Article,
  edition: [Article],
  before: [Article],
  after: [Article],
) {
  require identical(
    before.filter(it => it.topic == article.topic),
    after.filter(it => it.topic == article.topic),
  )
  claim if notes(article, edition, before) returns first {
    if notes(article, edition, after) returns second { identical(first, second) }
  }

  prove every sentence: Sentence {
    is_seen(sentence, article.topic, before) == is_seen(sentence, article.topic, after)
  }
}

// What has changed since the articles that she finished, in the order of the edition.
pub fn changed_since(finished: [Article], edition: [Article], read: [Article]) -> List<Update> {
  // No latest version that she hasn't read is left out, even if its sentence was dimmed.
  claim every article in finished {
    every sentence in article.body.sentences {
      if latest_version(sentence, article, edition) is some(update) {
        is_seen(update.latest, article.topic, read) or result.any(it => it.has_same_place(update))
      }
    }
  }

  // Nothing else is given, and nothing twice.
  claim every update in result {
    any article in finished {
      any sentence in article.body.sentences {
        identical(latest_version(sentence, article, edition), some(update))
          and not is_seen(update.latest, article.topic, read)
      }
    }
  }

  claim every update in result { result.count(it => it.has_same_place(update)) == 1 }

  var found = List<Update>()
  for article in finished {
    for sentence in article.body.sentences {
      update = unread_update(sentence, article, edition, read) else continue
      if not found.any(it => it.has_same_place(update)) { found.push(update) }
    }
  }

  found.sorted_by(update => {
    at = edition.find_where(it => it.id == update.article) else panic("it's from the edition")
    (at, update.position)
  })
}

fn Update.has_same_place(self, other: Update) -> Bool {
  @article == other.article and @position == other.position
}

fn unread_update(
  sentence: Sentence,
  article: Article,
  edition: [Article],
  read: [Article],
) -> Update? {
  update = try latest_version(sentence, article, edition)
  if has_seen(update.latest, article.topic, read) { none } else { update }
}

// Whether anything in the edition overtakes a sentence of `article`.
spec fn is_overtaken(sentence: Sentence, article: Article, edition: [Article]) -> Bool {
  any source in edition {
    any later in source.body.sentences {
      version_of(sentence, article).is_overtaken_by(later, source)
    }
  }
}

// Whether `update` quotes, names and leads to the first article on `topic` to have `sentence`.
spec fn is_first_report(
  update: Update,
  sentence: Sentence,
  topic: Str,
  edition: [Article],
) -> Bool {
  any first in edition {
    (first.topic, first.id, first.outlet, first.filed)
        == (topic, update.article, update.outlet, update.filed)
      and first.position_of(sentence) == update.position
      and identical(first.body.sentences[update.position], update.latest)
      and every other in edition {
        if other.topic == topic and other.reports(sentence) { first.filed <= other.filed }
      }
  }
}

pub fn latest_version(sentence: Sentence, article: Article, edition: [Article]) -> Update? {
  claim (result is not none) == is_overtaken(sentence, article, edition)

  // It's the first report of the last version to overtake the sentence.
  spec versions = overtaking(version_of(sentence, article), edition)
  claim if result is some(update) {
    any latest in versions {
      versions.all(it => it.reported <= latest.reported)
        and is_first_report(update, latest.sentence, article.topic, edition)
    }
  }

  latest = try last_reported(overtaking(version_of(sentence, article), edition), sentence)
  first_report(latest, sentence, edition)
}

fn overtaking(own: Version, edition: [Article]) -> List<Version> {
  claim every version in result {
    any source in edition {
      any later in source.body.sentences {
        own.is_overtaken_by(later, source) and identical(version, version_of(later, source))
      }
    }
  }

  claim every source in edition {
    every later in source.body.sentences {
      if own.is_overtaken_by(later, source) {
        any version in result { version.reported == source.first_reported(later) }
      }
    }
  }

  var found = List<Version>()
  for source in edition {
    for later in source.body.sentences {
      if own.is_overtaken_by(later, source) { found.push(version_of(later, source)) }
    }
  }

  found
}

// Of those that were first reported together, this takes the closest to `overtaken` in wording.
fn last_reported(versions: [Version], overtaken: Sentence) -> Version? {
  claim (result is none) == versions.is_empty()
  claim if result is some(last) {
    every version in versions { version.reported <= last.reported }
      and any version in versions { identical(version, last) }
  }

  versions.max_by(it => (it.reported[..], change.resemblance(it.sentence, overtaken)))
}

fn first_report(latest: Version, overtaken: Sentence, edition: [Article]) -> Update {
  claim is_first_report(result, latest.sentence, latest.topic, edition)

  reports = edition.filter(it => it.topic == latest.topic and it.reports(latest.sentence))
  first = reports.min_by(it => it.filed[..]) else panic("an article reports its own sentences")
  position = first.position_of(latest.sentence) else panic("it reports the sentence")
  Update {
    overtaken,
    latest: first.body.sentences[position],
    article: first.id,
    position,
    outlet: first.outlet,
    filed: first.filed,
  }
}
