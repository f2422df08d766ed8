// The front page, with the list that shrinks.
import router
import ../planner
import ../reader
import ./adding { HowToBegin }
import ./layout { Layout }
import ./row { Row }
import ./search_bar { SearchBar, no_matches }
import ./shelves { HiddenShelf, ReadShelf }
import ./skyline { Skyline }

pub view Front() at "/" in Layout {
  if reader.articles.is_empty() { <HowToBegin/> } else { <News/> }
}

view News() {
  live ranked = reader.ranked

  <title>"Only the New Parts"</title>
  <h1>{heading(reader.found.size, @ranked.listed.size)}</h1>
  <Standfirst/>
  <SearchBar/>
  if not reader.found.is_empty() { <Skyline articles={reader.found} ranked={@ranked}/> }
  <div class="front">
    if not @ranked.listed.is_empty() { <Offer/> }
    <div class="ranked">
      if @ranked.listed.is_empty() { <NothingListed/> }
      <ol class="articles" aria-label="Articles, with the most to add first" tabindex="-1">
        for entry in @ranked.listed key entry.article.id { <Row entry={entry}/> }
      </ol>
    </div>
    <div class="shelves">
      <HiddenShelf/>
      <ReadShelf/>
    </div>
  </div>
}

view Standfirst() {
  hidden = reader.ranked.hidden.size
  read = reader.found.size - reader.ranked.listed.size - hidden

  <p class="standfirst">
    if reader.found.is_empty() {
      "A search looks in the headline, the outlet’s name and the text."
    } else if reader.read.is_empty() {
      "Most of the news repeats itself. Mark an article as read, and watch the rest shrink."
    } else {
      "Of {reader.found.size.with_noun("article", "articles")}, you’ve read {read}"
      if hidden > 0 { " and can skip {hidden}." } else { "." }
    }
  </p>
}

view Offer() {
  fn plan() {
    planner.start(10)
    router.push("/reading-list")
  }

  <section class="offer">
    <h2>"Got ten minutes?"</h2>
    <p>
      "Get a short list in which every article adds something, with the repeats dimmed as you go."
    </p>
    <button class="primary" on.click={plan()}>"Plan my ten minutes"</button>
  </section>
}

view NothingListed() {
  <div class="empty">
    if reader.found.is_empty() {
      <p>"Try fewer words, or another topic."</p>
    } else {
      <p>"Every sentence that’s left here repeats one that you’ve read."</p>
    }
    if not reader.search.is_everything() {
      <button on.click={reader.clear_search()}>"Show all the news"</button>
    }
  </div>
}

fn heading(found: Int, listed: Int) -> Text {
  if found == 0 { return no_matches() }
  if listed == 0 { return "You’re all caught up." }
  "{listed.with_noun("article has", "articles have")} something you haven’t seen."
}
