// One telling of a fact on a story, and the rule for when a later one overtakes it.
import ./article { Article }
import ./change { Change }
import ./sentence { Sentence }

// A sentence, with its story and the time when it was first reported.
pub data Version { sentence: read Sentence, topic: Str, reported: Text }

pub fn version_of(sentence: Sentence, article: Article) -> Version {
  Version { sentence, topic: article.topic, reported: article.first_reported(sentence) }
}

// How this differs from a close version that she has seen.
pub fn Version.change_from(self, seen: Version) -> Change {
  change.between(seen.sentence, @sentence, is_earlier: @reported < seen.reported)
}

// `later` is a sentence of `source`. Its date is only looked up if it's close, since few are.
pub fn Version.is_overtaken_by(self, later: Sentence, source: Article) -> Bool {
  source.topic == @topic
    and change.are_close(later, @sentence)
    and source.first_reported(later) > @reported
    and change.between(later, @sentence).is_correction()
}
