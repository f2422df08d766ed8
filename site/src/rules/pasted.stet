// Compares two texts that are pasted into "Try to fool it", by the rules for articles.
import ./article { Article, Body }
import ./change
import ./ranking { Entry, is_accurate }

// The texts share a story and a time, so that neither is an earlier version of the other. The
// screen shows only the name and the text.
pub fn as_article(name: Str, text: Str) -> Article {
  Article {
    id: name,
    text_id: name,
    topic: "Pasted",
    outlet: name,
    filed: "00:00",
    headline: name,
    body: Body(text),
  }
}

// It's judged as an article would be, except that a sentence that's barely close to one that she
// has seen gets no note.
pub fn assess(next: Article, seen: Article) -> Entry {
  claim result.article == next and is_accurate(result, [seen])

  var entry = ranking.assess(next, [seen])
  for i, sentence in next.body.sentences {
    if entry.verdicts[i] is :revised(source, _)
        and change.are_barely_close(sentence, seen.body.sentences[source.position]) {
      entry.verdicts[i] = :fresh
    }
  }

  entry
}
