// The reading list that's under way in this tab.
import storage
import ./reader
import ./rules/plan
import ./rules/ranking { Entry }
import ./rules/sitting { Minutes, Sitting }

live saved = storage.slot("sitting", Sitting {}, area: :session)

pub live sitting = @saved.value
pub live finished = @sitting.finished(reader.read)
pub live remaining = @sitting.remaining(reader.found, reader.read)

pub fn start(minutes: Minutes) { @saved.set(Sitting { minutes }) }

pub fn set_minutes(minutes: Minutes) { @saved.change(it => it.minutes = minutes) }

pub fn finish(entry: Entry) {
  @saved.change(it => it.finish(entry.article.id, plan.seconds_to_read(entry)))
  reader.mark_read(entry.article)
}

pub fn skip(id: Str) { @saved.change(it => it.skipped.push(id)) }

pub fn restore_skipped() { @saved.change(it => it.skipped.clear()) }
