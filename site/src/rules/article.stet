import ./prose
import ./sentence { Sentence }

pub data Article {
  key id: Text,
  topic: Text,
  outlet: Text,
  filed: Text,  // The time of day, such as "06:05", which sorts as text.
  headline: Text,
  body: Body,
}

pub data Body { sentences: List<Sentence>, paragraphs: List<Paragraph> }

// The positions of a paragraph's sentences, from `start` up to but not including `end`.
pub data Paragraph { key start: Int, end: Int }

pub fn Body.new(text: Str) -> Body {
  claim identical(result.sentences, prose.paragraphs(text).flat_map(sentences => sentences))

  // The screens draw an article by its paragraphs, so these have to cover each sentence once.
  claim every i, paragraph in result.paragraphs {
    paragraph.start == (if i == 0 { 0 } else { result.paragraphs[i - 1].end })
      and paragraph.start <= paragraph.end
  }

  claim (result.paragraphs.last()?.end else 0) == result.sentences.size

  var body = Body { sentences: [], paragraphs: [] }
  for sentences in prose.paragraphs(text) {
    start = body.sentences.size
    body.sentences.extend(sentences)
    body.paragraphs.push(Paragraph { start, end: body.sentences.size })
  }

  body
}
