import ../reader
import ../rules/search

pub view SearchBar() {
  <div class="search-bar" role="search">
    <input
      type="search"
      aria-label="Search the day’s news"
      placeholder="Search the day’s news"
      value={reader.search.words}
      on.input={reader.search_for(value)}
    />
    <div class="topics" role="group" aria-label="Topic">
      <Topic topic={none}/>
      for topic in search.topics(reader.articles) { <Topic topic={topic}/> }
    </div>
  </div>
}

view Topic(topic: Text?) {
  <button aria-pressed={reader.search.topic == topic} on.click={reader.choose_topic(topic)}>
    {topic else "All topics"}
  </button>
}
