// Checks a screen against what she has read, for the tests of each screen that dims sentences.
import test_tabs { BrowserTab, css }
import ../news/edition
import ../rules/article { Article }
import ../rules/sentence { Sentence }
import ../rules/updates

// The notes on later reports inside `scope`, each as its title, its quote and its link.
pub fn update_notes(tab: BrowserTab, scope: Str = "main") -> List<Text> {
  titles = tab.texts(css("{scope} .update b"))
  quotes = tab.texts(css("{scope} .update q"))
  links = tab.texts(css("{scope} .update a"))
  List.filled_by(titles.size, i => "{titles[i]} | {quotes[i]} | {links[i]}")
}

// Each overtaken sentence is underlined, and its note is with its own paragraph.
pub fn audit_updates(tab: BrowserTab, article: Article, day: [Article], read: [Article]) {
  notes = updates.notes(article, day, read)
  for i, paragraph in article.body.paragraphs {
    scope = ".paragraph:nth-child({i + 1})"
    own = notes[paragraph.start..paragraph.end].filter_map(it => copy it)
    expect tab.texts(css("{scope} .overtaken")) == own.map(it => it.overtaken.text)
    expect update_notes(tab, scope: scope) == own.map(it => {
      title = if it.is_reversal() { "Later reversed" } else { "Later changed" }
      "{title} | {it.latest.text} | {it.outlet}, {it.filed}"
    })
  }
}

pub fn by_headline(headlines: [Text]) -> List<Article> {
  articles = edition.load()
  headlines.map(headline => {
    copy (articles.first_where(it => it.headline == headline) else panic("no \"{headline}\""))
  })
}

data Sighting { article: Article, text: Text }

// Every place where she has seen the sentence, in the order that she read them.
fn sightings(sentence: Sentence, read: [Article]) -> List<Sighting> {
  read.flat_map(article => {
    article.body.sentences
      .filter(other => sentence.repeats(other))
      .map(other => Sighting { article, text: other.text })
  })
}

// The whole of the article is drawn, just what she has seen is dimmed, and each link leads to where
// she saw it. Returns how many dimmed sentences there were.
pub fn audit_article(tab: BrowserTab, article: Article, read: [Article]) -> Int {
  sentences = article.body.sentences
  repeats = sentences.filter(it => not sightings(it, read).is_empty())
  news = sentences.filter(it => sightings(it, read).is_empty())
  expect tab.texts(css(".annotated .copy")).join(" ") == sentences.map(it => it.text).join(" ")
  expect tab.texts(css(".annotated mark")) == news.map(it => it.text)
  expect tab.texts(css(".annotated a.repeat")) == repeats.map(it => it.text)
  expect tab.texts(css(".count b"))[0] == "{news.size} new"
  for sentence in repeats {
    follow_repeat(tab, sentence.text, sightings(sentence, read)[0])
  }

  for paragraph in 1..=article.body.paragraphs.size { follow_notes(tab, paragraph) }
  repeats.size
}

fn follow_repeat(tab: BrowserTab, dimmed: Str, first: Sighting) {
  tab.hover(dimmed)
  test_tabs.wait(1s)
  expect tab.texts(css(".sighting q")) == [first.text]
  expect tab.texts(css(".sighting small"))
    == ["You read this in {first.article.outlet}, {first.article.filed}"]
  tab.click(dimmed)
  expect tab.texts(css("h1")) == [first.article.headline]
  expect tab.texts(css("#spotlight")) == [first.text]
  tab.click("Back to where you were")
}

// A note beside a changed sentence leads to the sentence that it quotes.
fn follow_notes(tab: BrowserTab, paragraph: Int) {
  notes = ".paragraph:nth-child({paragraph}) .note"
  for i, quoted in tab.texts(css("{notes} .before")) {
    tab.click(css("{notes}:nth-of-type({i + 1}) a"))
    expect tab.texts(css("#spotlight")).map(text => "You read: {text}") == [quoted]
    tab.click("Back to where you were")
  }
}
