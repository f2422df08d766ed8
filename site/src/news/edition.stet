// The day's news. All of it is made up.
import ../rules/article { Article }
import ./story

const bridge: Str = embed "bridge.txt"
const water: Str = embed "water.txt"
const whale: Str = embed "whale.txt"
const recount: Str = embed "recount.txt"
const painting: Str = embed "painting.txt"
const rovers: Str = embed "rovers.txt"

const files: List<Text> = [bridge, water, whale, recount, painting, rovers]

pub fn load() -> List<Article> {
  files.flat_map(file => story.articles(file)) catch mistake {
    panic("a story file has a mistake: {mistake}")
  }
}
