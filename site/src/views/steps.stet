// The articles in a reading list. Only the current one is open, because a later one's repeats may
// be of sentences that she hasn't reached, and nothing is dimmed until she has seen it.
import icons { Icon }
import ../planner
import ../reader
import ../rules/plan
import ../rules/ranking { Entry }
import ../rules/sitting { Done }
import ./annotated { Annotated }
import ./parts { Byline, Excerpt, Forecast, Legend, Tally }
import ./reading

pub view FinishedStep(done: Done) {
  article = reader.read.first_where(it => it.id == done.article) else return

  <li class="step finished">
    <a href="/articles/{article.id}">{article.headline}</a>
    <button
      class="ghost icon small"
      aria-label="Mark unread: {article.headline}"
      data-tip="Mark as unread"
      on.click={reader.mark_unread(article)}
    >
      <Icon name={icons.undo_2}/>
    </button>
  </li>
}

pub view CurrentStep(entry: Entry) {
  <li class="step current" id="current" tabindex="-1">
    <Heading entry={entry}/>
    <div class="text">
      <Annotated
        entry={entry}
        read={reader.read}
        edition={reader.articles}
        link={reading.address}
        place={reading.place}
      />
      <footer>
        <button
          class="primary"
          on.click={
            planner.finish(entry)
            show_current()
          }
        >
          <Icon name={icons.check}/>"Mark read and go on"
        </button>
        <button
          on.click={
            planner.skip(entry.article.id)
            show_current()
          }
        >
          "Skip it"
        </button>
        <Legend/>
      </footer>
    </div>
  </li>
}

fn show_current() {
  Window.focus("current")
  Window.scroll_to("current")
}

pub view LaterStep(entry: Entry) {
  <li class="step later"><Heading entry={entry} is_later={true}/></li>
}

view Heading(entry: Entry, is_later: Bool = false) {
  <div class="heading">
    <Byline article={entry.article}/>
    <h2>{entry.article.headline}</h2>
    if is_later {
      <Excerpt entry={entry}/>
      <Forecast entry={ranking.assess(entry.article, reader.read)} planned={entry}/>
    } else {
      <Tally entry={entry}/>
    }
  </div>
  <span class="time">{duration(plan.seconds_to_read(entry))}</span>
}

pub fn duration(seconds: Int) -> Text {
  match (seconds / 60, seconds % 60) {
    (0, rest) => "{rest} s"
    (minutes, 0) => "{minutes} min"
    (minutes, rest) => "{minutes} min {rest} s"
  }
}
