// One article in the list.
import icons { Icon }
import ../reader
import ../rules/ranking { Entry }
import ./parts { Byline, Excerpt, Tally }

pub view Row(entry: Entry) {
  article = entry.article

  <li class="entry">
    <div class="summary">
      <Byline article={article}/>
      <h2><a href="/articles/{article.id}">{article.headline}</a></h2>
      <Excerpt entry={entry}/>
      <Tally entry={entry}/>
    </div>
    <button
      class="small"
      aria-label="Mark read: {article.headline}"
      on.click={reader.mark_read_with_undo(article)}
    >
      <Icon name={icons.check}/>"Mark read"
    </button>
  </li>
}
