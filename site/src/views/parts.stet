// Small views that several screens share.
import ../rules/article { Article, shown_time }
import ../rules/novelty { Verdict }
import ../rules/ranking { Entry }

pub view Byline(article: Article) {
  <p class="byline"><b>{article.outlet}</b>" · {shown_time(article.filed)} · {article.topic}"</p>
}

// The class that colors a sentence, and whatever stands for it.
pub fn tone(verdict: Verdict) -> Literal {
  if not verdict.is_new() { return "repeat" }
  if verdict.is_superseded() { return "earlier" }
  if verdict.is_correction() { "changed" } else { "fresh" }
}

pub view Excerpt(entry: Entry) {
  i = entry.highlight() else return

  <p class="excerpt">
    <mark class={tone(entry.verdicts[i])}>{entry.article.body.sentences[i].text}</mark>
  </p>
}

// A bar with a piece for each sentence, and the same in words.
pub view Tally(entry: Entry) {
  <p class="tally"><Strip entry={entry}/><Count entry={entry}/><Flags entry={entry}/></p>
}

// The tally for a later article in a reading list, where `planned` is judged as if she had read
// those above it. That can change either way when the list does, so the count comes from `entry`.
pub view Forecast(entry: Entry, planned: Entry) {
  <p class="tally">
    <Count entry={entry}/>
    <Strip entry={planned}/>
    <span class="forecast">
      "{planned.repeat_count().with_noun("repeat", "repeats")} once you’ve read those above"
    </span>
    <Flags entry={planned}/>
  </p>
}

// A longer article's pieces wouldn't fit on a line, so they're run together in a bar of this
// length.
const most_pieces = 16

view Strip(entry: Entry) {
  is_long = entry.verdicts.size > most_pieces

  <span class="strip" class.long={is_long} aria-hidden="true">
    if is_long {
      for i, (pen, size) in runs(entry.verdicts) key i {
        <i class="swatch {pen}" style.flex-grow={size}></i>
      }
    } else {
      for i, verdict in entry.verdicts key i { <i class="swatch {tone(verdict)}"></i> }
    }
  </span>
}

// The tone of each stretch of like sentences, and how many it has.
fn runs(verdicts: [Verdict]) -> List<(Literal, Int)> {
  var found = List<(Literal, Int)>()
  for i, verdict in verdicts {
    if i == 0 or tone(verdict) != tone(verdicts[i - 1]) { found.push((tone(verdict), 0)) }
    found[found.size - 1].1 += 1
  }

  found
}

view Count(entry: Entry) {
  <span class="count">
    <b>"{entry.new_count()} new"</b>
    " of {entry.verdicts.size.with_noun("sentence", "sentences")}"
  </span>
}

view Flags(entry: Entry) {
  figures = entry.change_count(:figure)
  negations = entry.change_count(:negation)
  earlier = entry.superseded_count()

  if figures > 0 {
    <span class="flag">{figures.with_noun("changed figure", "changed figures")}</span>
  }
  if negations > 0 {
    <span class="flag">{negations.with_noun("reversal", "reversals")}</span>
  }
  if earlier > 0 {
    <span class="flag earlier">{earlier.with_noun("earlier version", "earlier versions")}</span>
  }
}

pub view Legend(has_read: Bool = false) {
  <p class="legend">
    <span><i class="swatch"></i>"New to you"</span>
    <span><i class="swatch changed"></i>"Changed"</span>
    <span><i class="swatch earlier"></i>"Earlier version"</span>
    <span><i class="swatch repeat"></i>"Seen before"</span>
    if has_read { <span><i class="swatch read"></i>"Read"</span> }
  </p>
}
