import json { Json }
import text_search
import ./article { Article }

pub data Search { topic: Text? = none, words: Text = "" }
pub Search is Json

pub fn Search.is_everything(self) -> Bool { @topic is none and @words.is_blank() }

// An article matches if it's on the topic, and each word of the search begins a word in it.
pub fn Search.matches(self, article: Article) -> Bool {
  if @topic is some(topic) and topic != article.topic { return false }
  if @words.is_blank() { return true }
  body = article.body.sentences.map(sentence => sentence.text).join(" ")
  text = searchable("{article.topic} {article.outlet} {article.headline} {body}")
  searchable(@words).words().list().all(word => text.contains(" {word}"))
}

// Every word comes after a space, so that a search for "ice" doesn't find "police".
fn searchable(text: Str) -> Text {
  var plain = " {text_search.fold(text)}".replace(",", "").replace("’", "'")
  for mark in ["“", "”", "\"", "-", "£", "?", "!"] { plain = plain.replace(mark, " ") }
  plain
}

// The topics, in the order that they first appear.
pub fn topics(articles: [Article]) -> List<Text> {
  var found = List<Text>()
  for article in articles {
    if not found.has(article.topic) { found.push(article.topic) }
  }

  found
}
