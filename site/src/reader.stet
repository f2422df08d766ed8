// What the reader has read, and the list that follows from it.
import storage
import widgets/toasts
import ./news/edition
import ./rules/article { Article }
import ./rules/history { History }
import ./rules/ranking
import ./rules/search { Search }

pub live articles = edition.load()

live saved = storage.slot("history", History {})
live saved_search = storage.slot("search", Search {}, area: :session)

pub live read = @saved.value.articles(@articles)
pub live search = @saved_search.value
pub live found = @articles.filter(article => @search.matches(article))
pub live ranked = ranking.rank(@found, @read)

pub fn mark_read(article: Article) { @saved.change(it => it.mark_read(article.text_id)) }

// Marks an article as read, says how the list shrank, and offers to take it back.
pub action mark_read_with_undo(article: Article) {
  restart if running

  others_before = @ranked.listed.count(entry => entry.article.id != article.id)
  mark_read(article)
  notice = match others_before - @ranked.listed.size {
    0 => "Marked as read."
    n => "Marked as read. {n.with_noun("other article", "other articles")} had nothing to add."
  }

  if await toasts.show_with_button(notice, "Undo") { mark_unread(article) }
}

pub fn mark_unread(article: Article) { @saved.change(it => it.mark_unread(article.text_id)) }

pub fn start_over() {
  mark_read_with_undo.stop()
  @saved.set(History {})
}

pub fn search_for(words: Str) { @saved_search.change(it => it.words = words) }

pub fn choose_topic(topic: Text?) { @saved_search.change(it => it.topic = copy topic) }

pub fn clear_search() { @saved_search.set(Search {}) }
