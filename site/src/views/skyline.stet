// The day at a glance: a column for each article, which sinks as its sentences become repeats.
import ../rules/article { Article }
import ../rules/ranking { Entry, Ranking }
import ../rules/search
import ./parts { Legend }

const sentence_pixels = 9.0
const flattened_pixels = 2.0

// A column has room for this many sentences at that size. With more, every column is scaled down.
const most_sentences = 12

// Below this scale, the lines between the blocks would hide their colors.
const least_striped_scale = 0.4

// `ranked` has to be the ranking of `articles`, so that any which it leaves out have been read.
pub view Skyline(articles: [Article], ranked: Ranking) {
  entries = ranked.listed + ranked.hidden
  topics = search.topics(articles)
  longest = articles.map(article => article.body.sentences.size).max() else 0
  scale = F64(most_sentences) / F64(max(longest, most_sentences))
  is_striped = scale >= least_striped_scale

  <figure>
    // The list and the shelves have all of this in words, and in a better order for a keyboard.
    <div
      class="skyline"
      class.striped={is_striped}
      style.--block="{sentence_pixels * scale}px"
      style.--stories={topics.size}
      aria-hidden="true"
    >
      for topic in topics {
        story = articles.filter(article => article.topic == topic)
        <div class="story" style.flex-grow={story.size} style.max-width="{story.size * 40}px">
          <div class="towers">
            for article in story {
              <Tower
                article={article}
                entry={entries.first_where(it => it.article.id == article.id)}
                scale={scale}
              />
            }
          </div>
          <span class="label">{topic}</span>
        </div>
      }
    </div>
    <figcaption>
      <span>
        if is_striped {
          "A column per article, and a block per sentence."
        } else {
          "A column per article. The longest has {longest.with_commas()} sentences."
        }
      </span>
      <Legend has_read={true}/>
    </figcaption>
  </figure>
}

view Tower(article: Article, entry: read Entry?, scale: F64) {
  new_count = entry?.new_count() else 0
  changed = entry?.correction_count() else 0
  earlier = entry?.superseded_count() else 0
  seen = article.body.sentences.size - new_count
  state = if entry is none { "read" } else { "{new_count} new" }
  block = sentence_pixels * scale

  <a
    class="tower"
    class.is-read={entry is none}
    href="/articles/{article.id}"
    tabindex="-1"
    aria-label="{article.outlet} on {article.topic}"
    data-tip="{article.outlet}: {article.headline} ({state})"
  >
    <i class="changed" style.height="{height(changed, block)}px"></i>
    <i class="fresh" style.height="{height(new_count - changed - earlier, block)}px"></i>
    <i class="earlier" style.height="{height(earlier, block)}px"></i>
    <i class="repeat" style.height="{height(seen, flattened_pixels * scale)}px"></i>
  </a>
}

// One changed figure still shows, however long the articles are.
fn height(sentences: Int, pixels_each: F64) -> F64 {
  if sentences == 0 { 0.0 } else { max(F64(sentences) * pixels_each, 1.0) }
}
