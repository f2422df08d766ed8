// One go at a reading list. Only what has happened is kept, and the rest of the list is proposed
// afresh, so it stays right when she skips an article or reads one elsewhere.
import json { Json }
import ./article { Article }
import ./plan
import ./ranking { Entry, is_accurate }

pub type Minutes = Int where 1 <= it <= 60
pub type Seconds = Int where 0 <= it <= 3600

pub data Done { key article: Text, seconds: Seconds }

pub data Sitting { minutes: Minutes = 10, done: List<Done> = [], skipped: List<Text> = [] }
pub Sitting is Json

// The articles that she has finished, less any that she has since marked as unread.
pub fn Sitting.finished(self, read: [Article]) -> List<Done> {
  @done.filter(done => read.any(article => article.id == done.article))
}

pub fn Sitting.seconds_left(self, read: [Article]) -> Int {
  60 * @minutes - @finished(read).sum(done => Int(done.seconds))
}

pub fn Sitting.remaining(self, articles: [Article], read: [Article]) -> List<Entry> {
  claim result.sum(plan.seconds_to_read) <= max(@seconds_left(read), 0)

  // The first is the one that's open, so it's judged by what she has read and not by what's
  // planned.
  claim if result.first() is some(entry) { is_accurate(entry, read) }

  plan.propose(articles.filter(it => not @skipped.has(it.id)), read, @seconds_left(read))
}

pub fn Sitting.finish(edit self, article: Str, seconds: Seconds) {
  @done.retain(done => done.article != article)
  @done.push(Done { article, seconds })
}
