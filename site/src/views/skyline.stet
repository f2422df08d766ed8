// The day at a glance: a column for each article, which sinks as its sentences become repeats.
import ../rules/article { Article }
import ../rules/ranking { Entry, Ranking }
import ../rules/search
import ./parts { Legend }

const sentence_pixels = 9
const flattened_pixels = 2

// `ranked` has to be the ranking of `articles`, so that any which it leaves out have been read.
pub view Skyline(articles: [Article], ranked: Ranking) {
  entries = ranked.listed + ranked.hidden

  <figure>
    // The list and the shelves have all of this in words, and in a better order for a keyboard.
    <div class="skyline" aria-hidden="true">
      for topic in search.topics(articles) {
        story = articles.filter(article => article.topic == topic)
        <div class="story" style.flex-grow={story.size} style.max-width="{story.size * 40}px">
          <div class="towers">
            for article in story {
              <Tower
                article={article}
                entry={entries.first_where(it => it.article.id == article.id)}
              />
            }
          </div>
          <span class="label">{topic}</span>
        </div>
      }
    </div>
    <figcaption>
      <span>"A column per article, and a block per sentence."</span>
      <Legend has_read={true}/>
    </figcaption>
  </figure>
}

view Tower(article: Article, entry: read Entry?) {
  new_count = entry?.new_count() else 0
  changed = entry?.correction_count() else 0
  earlier = entry?.superseded_count() else 0
  seen = article.body.sentences.size - new_count
  state = if entry is none { "read" } else { "{new_count} new" }

  <a
    class="tower"
    class.is-read={entry is none}
    href="/articles/{article.id}"
    tabindex="-1"
    aria-label="{article.outlet} on {article.topic}"
    data-tip="{article.outlet}: {article.headline} ({state})"
  >
    <i class="changed" style.height="{changed * sentence_pixels}px"></i>
    <i class="fresh" style.height="{(new_count - changed - earlier) * sentence_pixels}px"></i>
    <i class="earlier" style.height="{earlier * sentence_pixels}px"></i>
    <i class="repeat" style.height="{seen * flattened_pixels}px"></i>
  </a>
}
