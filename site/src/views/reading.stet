// The screen for one article.
import browser
import icons { Icon }
import router
import widgets/dialog
import widgets/toasts
import ../clippings
import ../collections
import ../reader
import ../rules/article { Article, shown_time }
import ../rules/novelty { Source }
import ../rules/ranking
import ./annotated { Annotated }
import ./layout { Layout, NoArticle }
import ./parts { Byline, Legend, Tally }
import ./plain_text { PlainText }

pub fn address(source: Source) -> Href { sentence_address(source.article, source.position) }

pub fn sentence_address(id: Str, position: Int) -> Href { "/articles/{id}?sentence={position}" }

pub fn place(article: Article) -> Text { "{article.outlet}, {shown_time(article.filed)}" }

pub view Reading(id: Text, sentence: Int? = none) at "/articles/{id}" in Layout {
  if reader.articles.first_where(it => it.id == id) is some(article) {
    <Story article={article} spotlight={sentence}/>
  } else {
    <NoArticle id={id}/>
  }
}

view Story(article: Article, spotlight: Int?) {
  <title>"{article.headline} · Only the New Parts"</title>
  <article>
    <div class="tools">
      <a class="back" href="/"><Icon name={icons.arrow_left}/>"All articles"</a>
      if collections.holding(article.id) == :mine { <OwnTools article={article}/> }
    </div>
    <Byline article={article}/>
    <h1>{article.headline}</h1>
    if ranking.is_read(article, reader.read) {
      <AlreadyRead article={article} spotlight={spotlight}/>
    } else {
      <Unread article={article} spotlight={spotlight}/>
    }
  </article>
}

view OwnTools(article: Article) {
  action remove() {
    skip if running

    detail = "“{article.headline}” will be gone for good."
    is_sure = await dialog.confirm(
      "Remove this article?",
      detail: detail,
      accept: "Remove it",
      is_destructive: true,
    )
    if not is_sure { return }
    clippings.remove(article.id) catch _ {
      toasts.show("This browser couldn’t remove it.", kind: :error)
      return
    }

    toasts.show("Removed.")
    router.push("/")
  }

  <a class="button ghost small" href="/articles/{article.id}/edit">
    <Icon name={icons.pencil}/>"Edit"
  </a>
  <button class="ghost small" on.click={remove()}><Icon name={icons.trash_2}/>"Remove"</button>
}

view Unread(article: Article, spotlight: Int?) {
  live entry = ranking.assess(article, reader.read)

  fn finish() {
    reader.mark_read_with_undo(article)
    router.return_to("/")
  }

  <Tally entry={@entry}/>
  <hr/>
  <Annotated
    entry={@entry}
    read={reader.read}
    edition={reader.articles}
    link={address}
    place={place}
    spotlight={spotlight}
  />
  <footer>
    <div class="row">
      <button class="primary" on.click={finish()}><Icon name={icons.check}/>"Mark as read"</button>
      if spotlight is not none { <WayBack/> }
    </div>
    <div class="wide-only"><Legend/></div>
  </footer>
}

view AlreadyRead(article: Article, spotlight: Int?) {
  <p class="state">
    <Icon name={icons.check}/>
    if spotlight is none { "You’ve read this." } else { "You saw the outlined sentence here." }
  </p>
  <hr/>
  <PlainText body={article.body} spotlight={spotlight}/>
  <footer>
    if spotlight is not none { <WayBack is_primary={true}/> }
    <button on.click={reader.mark_unread(article)}>"Mark as unread"</button>
  </footer>
}

view WayBack(is_primary: Bool = false) {
  if router.arrival == :pushed {
    <button class.primary={is_primary} on.click={browser.window.history.back()}>
      "Back to where you were"
    </button>
  }
}
