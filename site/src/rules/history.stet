// What has been read. This is the part that's saved from one visit to the next.
import json { Json }
import ./article { Article }
import ./novelty { new_count }

// The `text_id` of each article, in the order that they were read.
pub data History { ids: List<Text> = [] }
pub History is Json

pub fn History.mark_read(edit self, id: Str) {
  // Nothing else counts as read, and nothing is forgotten.
  claim every other: Text { @ids.has(other) == (other == id or (old @ids).has(other)) }
  claim @ids.has(id)
  claim every edition: List<Article> {
    every other in edition {
      new_count(other, @articles(edition)) <= new_count(other, (old self).articles(edition))
    }
  }

  if not @ids.has(id) { @ids.push(id) }
}

pub fn History.mark_unread(edit self, id: Str) {
  claim every other: Text { @ids.has(other) == (other != id and (old @ids).has(other)) }

  @ids.retain(known => known != id)
}

// A saved history may have been edited, so this passes over an unknown id, or one that comes twice.
pub fn History.articles(self, edition: [Article]) -> List<Article> {
  claim every article in result { edition.has(article) and @ids.has(article.text_id) }
  claim every article in edition {
    if @ids.has(article.text_id) { result.has(article) }
  }

  edition
    .filter(article => @ids.has(article.text_id))
    .sorted_by(article => @ids.find(article.text_id) else 0)
}
