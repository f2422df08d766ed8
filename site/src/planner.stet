// The reading list that's under way in this tab, for each collection.
import storage
import ./collections { Collection, per_collection }
import ./reader
import ./rules/plan
import ./rules/ranking { Entry }
import ./rules/sitting { Minutes, Sitting }

live port_averil_sitting = storage.slot("sitting", Sitting {}, area: :session)
live mine_sitting = storage.slot("own-sitting", Sitting {}, area: :session)
live sittings = per_collection(@port_averil_sitting, @mine_sitting)

pub live sitting = @sittings.value
pub live finished = @sitting.finished(reader.read)
pub live remaining = @sitting.remaining(reader.found, reader.read)

fn change_sitting(change: pure fn(edit Sitting)) { @sittings.change(collections.chosen, change) }

pub fn start(minutes: Minutes) { change_sitting(it => it = Sitting { minutes }) }

pub fn start_over(collection: Collection) { @sittings.set(collection, Sitting {}) }

pub fn set_minutes(minutes: Minutes) { change_sitting(it => it.minutes = minutes) }

pub fn finish(entry: Entry) {
  change_sitting(it => it.finish(entry.article.id, plan.seconds_to_read(entry)))
  reader.mark_read(entry.article)
}

pub fn skip(id: Str) { change_sitting(it => it.skipped.push(id)) }

pub fn restore_skipped() { change_sitting(it => it.skipped.clear()) }
