// The front page, with the list that shrinks.
import ../reader
import ./layout { Layout }
import ./row { Row }
import ./search_bar { SearchBar }
import ./shelves { HiddenShelf, ReadShelf }

pub view Front() at "/" in Layout {
  live ranked = reader.ranked

  <title>"Only the New Parts"</title>
  <h1>{heading(reader.found.size, @ranked.listed.size)}</h1>
  <SearchBar/>
  <div class="front">
    <div>
      if @ranked.listed.is_empty() { <NothingListed/> }
      <ol class="articles" aria-label="Articles, with the most to add first" tabindex="-1">
        for entry in @ranked.listed key entry.article.id { <Row entry={entry}/> }
      </ol>
    </div>
    <div class="shelves">
      <HiddenShelf/>
      <ReadShelf/>
    </div>
  </div>
}

view NothingListed() {
  <div class="empty">
    if reader.found.is_empty() {
      <p>"Try fewer words, or another topic."</p>
    } else {
      <p>"Every sentence that’s left here repeats one that you’ve read."</p>
    }
    if not reader.search.is_everything() {
      <button on.click={reader.clear_search()}>"Show all the news"</button>
    }
  </div>
}

fn heading(found: Int, listed: Int) -> Text {
  if found == 0 { return "Nothing today matches that." }
  if listed == 0 { return "You’re all caught up." }
  "{listed.with_noun("article has", "articles have")} something you haven’t seen."
}
