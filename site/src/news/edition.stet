// The day's news. All of it is made up.
import ../rules/article { Article }
import ./story

const bridge: Str = embed "bridge.txt"

const files: List<Text> = [bridge]

pub fn load() -> List<Article> {
  files.flat_map(file => story.articles(file)) catch mistake { panic("a story file has a mistake") }
}
