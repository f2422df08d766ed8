// Small views that several screens share.
import ../rules/article { Article }
import ../rules/novelty { Verdict }
import ../rules/ranking { Entry }

pub view Byline(article: Article) {
  <p class="byline"><b>{article.outlet}</b>" · {article.filed} · {article.topic}"</p>
}

// The class that colors a sentence, and whatever stands for it.
pub fn tone(verdict: Verdict) -> Literal {
  if not verdict.is_new() { return "repeat" }
  if verdict.is_superseded() { return "earlier" }
  if verdict.is_correction() { "changed" } else { "fresh" }
}

pub view Excerpt(entry: Entry) {
  i = entry.highlight() else return

  <p class="excerpt">
    <mark class={tone(entry.verdicts[i])}>{entry.article.body.sentences[i].text}</mark>
  </p>
}

// A bar with a piece for each sentence, and the same in words. `is_forecast` says that `entry` was
// judged as if she had read the articles above it.
pub view Tally(entry: Entry, is_forecast: Bool = false) {
  figures = entry.change_count(:figure)
  negations = entry.change_count(:negation)
  earlier = entry.superseded_count()

  <p class="tally">
    <span class="strip" aria-hidden="true">
      for i, verdict in entry.verdicts key i { <i class="swatch {tone(verdict)}"></i> }
    </span>
    <span class="count">
      <b>"{entry.new_count()} new"</b>
      " of {entry.verdicts.size.with_noun("sentence", "sentences")}"
    </span>
    if is_forecast { <span class="forecast">"once you’ve read those above"</span> }
    if figures > 0 {
      <span class="flag">{figures.with_noun("changed figure", "changed figures")}</span>
    }
    if negations > 0 {
      <span class="flag">{negations.with_noun("reversal", "reversals")}</span>
    }
    if earlier > 0 {
      <span class="flag earlier">{earlier.with_noun("earlier version", "earlier versions")}</span>
    }
  </p>
}

pub view Legend(has_read: Bool = false) {
  <p class="legend">
    <span><i class="swatch"></i>"New to you"</span>
    <span><i class="swatch changed"></i>"Changed"</span>
    <span><i class="swatch earlier"></i>"Earlier version"</span>
    <span><i class="swatch repeat"></i>"Seen before"</span>
    if has_read { <span><i class="swatch read"></i>"Read"</span> }
  </p>
}
