// The screen that proposes a reading list, and takes her through it.
import ../planner
import ../reader
import ../rules/plan
import ../rules/sitting { Minutes }
import ../rules/updates
import ./adding { HowToBegin }
import ./annotated { UpdateNote }
import ./layout { Layout }
import ./search_bar { SearchBar, no_matches }
import ./steps { CurrentStep, FinishedStep, LaterStep, duration }

const choices: List<Minutes> = [2, 5, 10, 15]

pub view ReadingList() at "/reading-list" in Layout {
  if reader.articles.is_empty() { <HowToBegin/> } else { <Proposal/> }
}

view Proposal() {
  <title>"Reading list · Only the New Parts"</title>
  <header>
    <h1>"Your next {planner.sitting.minutes.with_noun("minute", "minutes")}"</h1>
    <div class="segmented" role="group" aria-label="Time to read">
      for minutes in choices {
        <button
          aria-pressed={planner.sitting.minutes == minutes}
          on.click={planner.set_minutes(minutes)}
        >
          "{minutes} min"
        </button>
      }
    </div>
  </header>
  <SearchBar/>
  <Timeline/>
  <ol>
    for done in planner.finished { <FinishedStep done={done}/> }
    for i, entry in planner.remaining key entry.article.id {
      if i == 0 { <CurrentStep entry={entry}/> } else { <LaterStep entry={entry}/> }
    }
  </ol>
  if planner.remaining.is_empty() { <Ending/> }
}

// The time that she has, as a bar with a piece for each article.
view Timeline() {
  steps = planner.remaining
  seconds = steps.sum(plan.seconds_to_read)
  spare = max(planner.sitting.seconds_left(reader.read) - seconds, 0)
  skipped = reader.articles.count(it => planner.sitting.skipped.has(it.id))

  <div class="timeline" aria-hidden="true">
    for done in planner.finished { <i class="spent" style.flex-grow={done.seconds}></i> }
    for step in steps key step.article.id { <i style.flex-grow={plan.seconds_to_read(step)}></i> }
    if spare > 0 { <i class="spare" style.flex-grow={spare}></i> }
  </div>
  <p class="totals">
    if not steps.is_empty() {
      <span role="status">
        <b>"{steps.size.with_noun("article", "articles")} to go, in {duration(seconds)}: "</b>
        "{steps.sum(step => step.new_count()).with_noun("new sentence", "new sentences")} to read, "
        "and {steps.sum(step => step.repeat_count()).with_noun("repeat", "repeats")} to skip."
      </span>
    }
    if skipped > 0 {
      <button class="link" on.click={planner.restore_skipped()}>
        "Bring back {skipped} skipped"
      </button>
    }
  </p>
}

view Ending() {
  listed = reader.ranked.listed
  unskipped = listed.filter(entry => not planner.sitting.skipped.has(entry.article.id))
  shortest = plan.shortest(unskipped)
  is_out_of_time = shortest is not none and not planner.finished.is_empty()

  <div class="empty" id="current" tabindex="-1">
    if is_out_of_time {
      <h2>"That’s your time."</h2>
      <p>"{listed.size.with_noun("article still has", "articles still have")} something new."</p>
    } else if shortest is some(entry) {
      <h2>"Nothing fits in {planner.sitting.minutes.with_noun("minute", "minutes")}."</h2>
      <p>"The shortest article worth reading needs {duration(plan.seconds_to_read(entry))}."</p>
      <a href="/articles/{entry.article.id}">{entry.article.headline}</a>
    } else if reader.found.is_empty() {
      <h2>{no_matches()}</h2>
    } else if listed.is_empty() {
      <h2>"You’re all caught up."</h2>
    } else if unskipped.is_empty() {
      <h2>"All that’s left is what you skipped."</h2>
    } else {
      <h2>"What’s left is mostly earlier versions of what you’ve read."</h2>
      <a href="/">"See them in the full list"</a>
    }
    <ChangedSince/>
    if is_out_of_time {
      <button class="primary" on.click={planner.start(10)}>"Plan another ten minutes"</button>
    } else if not reader.search.is_everything() {
      <button on.click={reader.clear_search()}>"Show all the news"</button>
    }
  </div>
}

view ChangedSince() {
  live finished =
    reader.read.filter(article => planner.finished.any(it => it.article == article.id))
  live changes = updates.changed_since(@finished, reader.articles, reader.read)

  if not @changes.is_empty() {
    <section class="changed-since">
      <h2>"Changed since"</h2>
      <p class="muted">"Later reports overtook some of what you read in this list."</p>
      for update in @changes key (update.article, update.position) { <UpdateNote update={update}/> }
    </section>
  }
}
