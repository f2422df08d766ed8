// The front page, with the list that shrinks.
import ../reader
import ./layout { Layout }
import ./row { Row }

pub view Front() at "/" in Layout {
  live ranked = reader.ranked

  <title>"Only the New Parts"</title>
  <h1>{heading(@ranked.listed.size)}</h1>
  <ol class="articles" aria-label="Articles, with the most to add first" tabindex="-1">
    for entry in @ranked.listed key entry.article.id { <Row entry={entry}/> }
  </ol>
}

fn heading(listed: Int) -> Text {
  if listed == 0 { return "You’re all caught up." }
  "{listed.with_noun("article has", "articles have")} something you haven’t seen."
}
