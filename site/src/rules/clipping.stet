// An article of her own as it's saved, and how those become an edition.
import json { Json }
import ./article { Article, Body }
import ./dating
import ./details { Details, is_same_story }

pub const most_articles = 50

// No id in Port Averil starts with this.
pub const id_prefix = "mine-"

// `serial` gives the order of adding, and `text_id` is as for an Article.
pub data Clipping { key id: Text, serial: Int, text_id: Text, details: Details }
pub Clipping is Json { is_saved = true }

// `changed` is for an article that another tab saved while she was being asked about an edit.
pub type Refusal = invalid | full | unsaved | gone | changed

// The clipping to save beside `others`. `token` has to be one that has never been used, so that no
// old address or read mark can lead to it.
pub fn added(typed: Details, others: [Clipping], token: Str) -> Clipping {
  claim succeeds == (others.size < 50 and filed_under(typed, others).is_valid())
  claim if succeeds {
    result.details == filed_under(typed, others)
      and result.details.text == typed.text
      and result.text_id == token
      and every other in others { other.serial < result.serial }
  }

  if others.size >= most_articles { fail Refusal.full }
  details = filed_under(typed, others)
  if not details.is_valid() { fail Refusal.invalid }
  serial = (others.map(other => other.serial).max() else 0) + 1
  Clipping { id: "{id_prefix}{token}", serial, text_id: token, details }
}

// What she typed, with the spelling that its story already has.
pub fn filed_under(typed: Details, others: [Clipping]) -> Details {
  claim (result.text, result.date, result.time) == (typed.text, typed.date, typed.time)

  tidy = typed.tidied()
  same = others.filter(other => is_same_story(other.details.story, tidy.story))
  first = same.min_by(other => (other.serial, other.id[..])) else return tidy
  Details { ..tidy, story: first.details.story }
}

// Her stories, in the order that she began them.
pub fn stories(clippings: [Clipping]) -> List<Text> {
  var found = List<Text>()
  for it in clippings.sorted_by(it => (it.serial, it.id[..])) {
    if not found.any(story => is_same_story(story, it.details.story)) {
      found.push(it.details.story)
    }
  }

  found
}

// Her articles, by when they were filed and then by when they were added.
pub fn edition(clippings: [Clipping]) -> List<Article> {
  // Each article is one that's saved, under the id and the read mark that it was saved with.
  claim result.size == clippings.size
  claim every article in result {
    any it in clippings { (it.id, it.text_id) == (article.id, article.text_id) }
  }

  articles = clippings
    .sorted_by(it => (it.details.date[..], it.details.time[..], it.serial, it.id[..]))
    .map(it => as_article(it, clippings))
  dating.traced(articles)
}

fn as_article(clipping: Clipping, all: [Clipping]) -> Article {
  // Two tabs may have begun a story at the same moment, each with its own spelling.
  details = filed_under(clipping.details, all)
  Article {
    id: clipping.id,
    text_id: clipping.text_id,
    topic: details.story,
    outlet: details.outlet,
    filed: "{details.date} {details.time}",
    headline: details.headline,
    body: Body(details.text),
  }
}
