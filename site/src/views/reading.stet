// The screen for one article.
import icons { Icon }
import router
import ../reader
import ../rules/article { Article }
import ../rules/novelty { Source }
import ../rules/ranking
import ./annotated { Annotated }
import ./layout { Layout, Missing }
import ./parts { Byline, Legend, Tally }

pub fn address(source: Source) -> Href { "/articles/{source.article}?sentence={source.position}" }

pub view Reading(id: Text, sentence: Int? = none) at "/articles/{id}" in Layout {
  match reader.articles.first_where(it => it.id == id) {
    some(article) => <Story article={article} spotlight={sentence}/>
    none => <Missing/>
  }
}

view Story(article: Article, spotlight: Int?) {
  <title>"{article.headline} · Only the New Parts"</title>
  <article>
    <a class="back" href="/"><Icon name={icons.arrow_left}/>"All articles"</a>
    <Byline article={article}/>
    <h1>{article.headline}</h1>
    if ranking.is_read(article, reader.read) {
      <AlreadyRead article={article} spotlight={spotlight}/>
    } else {
      <Unread article={article}/>
    }
  </article>
}

view Unread(article: Article) {
  live entry = ranking.assess(article, reader.read)

  fn finish() {
    reader.mark_read_with_undo(article.id)
    router.return_to("/")
  }

  <Tally entry={@entry}/>
  <hr/>
  <Annotated entry={@entry} read={reader.read} link={address}/>
  <footer>
    <button class="primary" on.click={finish()}><Icon name={icons.check}/>"Mark as read"</button>
    <Legend/>
  </footer>
}

// Nothing is dimmed in an article that has been read, so a link always lands on legible text.
view AlreadyRead(article: Article, spotlight: Int?) {
  task show_spotlight {
    run while spotlight is not none
    restart on spotlight

    Window.focus("spotlight")
  }

  <p class="state">
    <Icon name={icons.check}/>
    if spotlight is none { "You’ve read this." } else { "You saw the outlined sentence here." }
  </p>
  <hr/>
  for paragraph in article.body.paragraphs {
    <p class="copy plain-text">
      for i in paragraph.start..paragraph.end {
        text = article.body.sentences[i].text
        if spotlight == i { <span id="spotlight" tabindex="-1">{text}</span> } else { {text} }
        " "
      }
    </p>
  }
  <footer><button on.click={reader.mark_unread(article.id)}>"Mark as unread"</button></footer>
}
