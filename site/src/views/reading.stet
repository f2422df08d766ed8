// The screen for one article.
import browser
import icons { Icon }
import router
import ../reader
import ../rules/article { Article }
import ../rules/novelty { Source }
import ../rules/ranking
import ./annotated { Annotated }
import ./layout { Layout, Missing }
import ./parts { Byline, Legend, Tally }
import ./plain_text { PlainText }

pub fn address(source: Source) -> Href { sentence_address(source.article, source.position) }

pub fn sentence_address(id: Str, position: Int) -> Href { "/articles/{id}?sentence={position}" }

pub view Reading(id: Text, sentence: Int? = none) at "/articles/{id}" in Layout {
  match reader.articles.first_where(it => it.id == id) {
    some(article) => <Story article={article} spotlight={sentence}/>
    none => <Missing/>
  }
}

view Story(article: Article, spotlight: Int?) {
  <title>"{article.headline} · Only the New Parts"</title>
  <article>
    <a class="back" href="/"><Icon name={icons.arrow_left}/>"All articles"</a>
    <Byline article={article}/>
    <h1>{article.headline}</h1>
    if ranking.is_read(article, reader.read) {
      <AlreadyRead article={article} spotlight={spotlight}/>
    } else {
      <Unread article={article} spotlight={spotlight}/>
    }
  </article>
}

view Unread(article: Article, spotlight: Int?) {
  live entry = ranking.assess(article, reader.read)

  fn finish() {
    reader.mark_read_with_undo(article)
    router.return_to("/")
  }

  <Tally entry={@entry}/>
  <hr/>
  <Annotated
    entry={@entry}
    read={reader.read}
    edition={reader.articles}
    link={address}
    spotlight={spotlight}
  />
  <footer>
    <div class="row">
      <button class="primary" on.click={finish()}><Icon name={icons.check}/>"Mark as read"</button>
      if spotlight is not none { <WayBack/> }
    </div>
    <div class="wide-only"><Legend/></div>
  </footer>
}

view AlreadyRead(article: Article, spotlight: Int?) {
  <p class="state">
    <Icon name={icons.check}/>
    if spotlight is none { "You’ve read this." } else { "You saw the outlined sentence here." }
  </p>
  <hr/>
  <PlainText body={article.body} spotlight={spotlight}/>
  <footer>
    if spotlight is not none { <WayBack is_primary={true}/> }
    <button on.click={reader.mark_unread(article)}>"Mark as unread"</button>
  </footer>
}

view WayBack(is_primary: Bool = false) {
  if router.arrival == :pushed {
    <button class.primary={is_primary} on.click={browser.window.history.back()}>
      "Back to where you were"
    </button>
  }
}
