// What the reader has read in each collection, and the list that follows from it.
import storage
import widgets/toasts
import ./clippings
import ./collections { Collection, per_collection }
import ./rules/article { Article }
import ./rules/clipping
import ./rules/details { is_same_story }
import ./rules/history { History }
import ./rules/ranking
import ./rules/search { Search }

live port_averil_history = storage.slot("history", History {})
live mine_history = storage.slot("own-history", History {})
live histories = per_collection(@port_averil_history, @mine_history)

live port_averil_search = storage.slot("search", Search {}, area: :session)
live mine_search = storage.slot("own-search", Search {}, area: :session)
live searches = per_collection(@port_averil_search, @mine_search)

pub live articles = collections.articles
pub live read = @histories.value.articles(@articles)
pub live search = @searches.value
pub live found = @articles.filter(article => @search.matches(article))
pub live ranked = ranking.rank(@found, @read)

live mine_stories = clipping.stories(clippings.all)

// A search for one of her stories follows its spelling, and goes with its last article.
task follow_story {
  restart on @mine_stories

  topic = @mine_search.value.topic else return
  story = @mine_stories.first_where(it => is_same_story(it, topic)).map(it => copy it)
  if story != topic { @mine_search.change(it => it.topic = copy story) }
}

pub fn has_read_mine(text_id: Str) -> Bool { @mine_history.value.ids.has(text_id) }

pub fn mark_read(article: Article) {
  @histories.change(collections.holding(article.id), it => it.mark_read(article.text_id))
}

// Marks an article as read, says how the list shrank, and offers to take it back.
pub action mark_read_with_undo(article: Article) {
  restart if running

  others_before = @ranked.listed.count(entry => entry.article.id != article.id)
  mark_read(article)
  notice = match others_before - @ranked.listed.size {
    0 => "Marked as read."
    n => "Marked as read. {n.with_noun("other article", "other articles")} had nothing to add."
  }

  if await toasts.show_with_button(notice, "Undo") { mark_unread(article) }
}

pub fn mark_unread(article: Article) {
  @histories.change(collections.holding(article.id), it => it.mark_unread(article.text_id))
}

pub fn start_over(collection: Collection) {
  mark_read_with_undo.stop()
  @histories.set(collection, History {})
}

fn change_search(change: pure fn(edit Search)) { @searches.change(collections.chosen, change) }

pub fn search_for(words: Str) { change_search(it => it.words = words) }

pub fn choose_topic(topic: Text?) { change_search(it => it.topic = copy topic) }

pub fn clear_search() { change_search(it => it = Search {}) }
