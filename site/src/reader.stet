// What the reader has read, and the list that follows from it.
import storage
import ./news/edition
import ./rules/history { History }
import ./rules/ranking

pub live articles = edition.load()

live saved = storage.slot("history", History {})

pub live read = @saved.value.articles(@articles)
pub live ranked = ranking.rank(@articles, @read)

pub fn mark_read(id: Str) { @saved.change(it => it.mark_read(id)) }

pub fn mark_unread(id: Str) { @saved.change(it => it.mark_unread(id)) }
