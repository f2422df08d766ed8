// The articles that have left the list, so that nothing is ever out of reach.
import icons { Icon }
import widgets/dialog
import ../collections
import ../planner
import ../reader
import ../rules/article { Article, shown_time }

pub view ReadShelf() {
  <section class="read" tabindex="-1">
    <header>
      <h2>"Read so far " <span>{reader.read.size}</span></h2>
      if not reader.read.is_empty() {
        <button class="link small" on.click={start_over()}>"Start over"</button>
      }
    </header>
    if reader.read.is_empty() {
      <p>"Nothing yet. What you mark as read is kept in this browser."</p>
    }
    <ul>
      for article in reader.read {
        <li>
          <Headline article={article}/>
          <button
            class="ghost icon small"
            aria-label="Mark unread: {article.headline}"
            data-tip="Mark as unread"
            on.click={reader.mark_unread(article)}
          >
            <Icon name={icons.undo_2}/>
          </button>
        </li>
      }
    </ul>
  </section>
}

action start_over() {
  skip if running

  // Back still works while she's being asked, and may lead to the other collection.
  collection = collections.chosen
  detail = "Every article in “{collection.label}” will go back in the list."
  if await dialog.confirm("Forget what you’ve read?", detail: detail, accept: "Forget it all") {
    reader.start_over(collection)
    planner.start_over(collection)
  }
}

pub view HiddenShelf() {
  hidden = reader.ranked.hidden

  if hidden.is_empty() { return }

  <details class="hidden-articles">
    <summary>"{hidden.size.with_noun("article", "articles")} with nothing to add"</summary>
    <ul>
      for entry in hidden key entry.article.id { <li><Headline article={entry.article}/></li> }
    </ul>
  </details>
}

view Headline(article: Article) {
  <div class="headline">
    <a href="/articles/{article.id}">{article.headline}</a>
    <small>"{article.outlet} · {shown_time(article.filed)}"</small>
  </div>
}
