import ../collections
import ../reader
import ../rules/search

pub view SearchBar() {
  label = if collections.is_mine { "Search your articles" } else { "Search the day’s news" }

  <div class="search-bar" role="search">
    <input
      type="search"
      aria-label={label}
      placeholder={label}
      value={reader.search.words}
      on.input={reader.search_for(value)}
    />
    <div class="topics" role="group" aria-label="Topic">
      <Topic topic={none}/>
      for topic in search.topics(reader.articles) { <Topic topic={topic}/> }
    </div>
  </div>
}

view Topic(topic: Text?) {
  <button aria-pressed={reader.search.topic == topic} on.click={reader.choose_topic(topic)}>
    {topic else "All topics"}
  </button>
}

pub fn no_matches() -> Str {
  if collections.is_mine {
    "None of your articles matches that."
  } else {
    "Nothing today matches that."
  }
}
