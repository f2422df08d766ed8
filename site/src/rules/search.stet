import json { Json }
import text_search
import unicode
import ./article { Article }
import ./terms { has_digit }

pub data Search { topic: Text? = none, words: Text = "" }
pub Search is Json

pub fn Search.is_everything(self) -> Bool { @topic is none and @words.is_blank() }

// An article matches if it's on the topic, and each word of the search begins a word in it.
pub fn Search.matches(self, article: Article) -> Bool {
  if @topic is some(topic) and topic != article.topic { return false }
  if @words.is_blank() { return true }
  body = article.body.sentences.map(sentence => sentence.text).join(" ")
  small_print = article.body.small_print.map(it => it.text).join(" ")
  text = searchable("{article.topic} {article.outlet} {article.headline} {body} {small_print}")
  searchable(@words).words().list().all(word => text.contains(" {word}"))
}

// Every word comes after a space, so that a search for "ice" doesn't find "police".
fn searchable(text: Str) -> Text {
  var plain = ""
  for word in unicode.split_where(text_search.fold(text), c => not is_in_word(c)) {
    bare = unicode.trim_where(word, c => not is_letter_or_digit(c)).replace("’", "'")
    plain.add(" {bare.replace(",", if has_digit(bare) { "" } else { " " })}")
  }

  plain
}

fn is_letter_or_digit(c: Char) -> Bool { c.is_digit() or unicode.is_letter(c) }

// These marks only count in the middle of a word, as in "4.2", "38,000" and "city’s".
fn is_in_word(c: Char) -> Bool { is_letter_or_digit(c) or c is '.' | ',' | '\'' | '’' }

// The topics, in the order that they first appear.
pub fn topics(articles: [Article]) -> List<Text> {
  var found = List<Text>()
  for article in articles {
    if not found.has(article.topic) { found.push(article.topic) }
  }

  found
}
