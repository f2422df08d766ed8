// Reads a story file. As in a real newsroom, most articles are put together from shared copy:
//
//     Kestrel Bridge
//
//     cracks: Engineers found 14 cracks, the council said.
//     cracks.moved: The council says engineers found fourteen cracks.
//
//     == Coastal Wire | 05:40 | Bridge closed
//     {cracks} A sentence that's only in this article.
//
// The labels go no further than this file. The page gets plain text, and has to match it by
// wording.
import ../rules/article { Article, Body }
import ../rules/dating

pub type Mistake = bad_heading(Text) | unknown_label(Text)

pub fn articles(file: Str) -> List<Article> {
  sections = file.split_text("\n== ")
  (topic, _) = file.cut('\n')
  shared = shared_copy(file)
  var found = List<Article>()
  for section in sections[1..] { found.push(read_article(section, topic, shared)) }
  dating.traced(found)
}

// The sentences above the first article, by their labels.
pub fn shared_copy(file: Str) -> Map<Text, Text> {
  (top, _) = file.cut_text("\n== ")
  var shared = Map<Text, Text>()
  for line in top.lines() {
    if line.cut_text(": ") is (label, some(sentence)) { shared[label] = sentence }
  }

  shared
}

fn read_article(section: Str, topic: Str, shared: Map<Text, Text>) -> Article {
  (heading, text) = section.cut('\n')
  [outlet, filed, headline] = heading.split_text(" | ") else fail Mistake.bad_heading(heading)
  id = "{topic} {outlet}".lower_ascii().replace(" ", "-")
  body = Body(fill_in(text else "", shared))
  Article { id, text_id: id, topic, outlet, filed, headline, body }
}

fn fill_in(template: Str, shared: Map<Text, Text>) -> Text {
  (start, some(rest)) = template.cut('{') else return template
  (label, after) = rest.cut('}')
  sentence = shared.get(label) else fail Mistake.unknown_label(label)
  "{start}{sentence}{fill_in(after else "", shared)}"
}
