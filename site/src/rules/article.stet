import time
import ./prose
import ./sentence { Sentence }

pub data Article {
  key id: Text,
  // What a read mark is saved under. An edited text gets a new one, so no older mark can cover it.
  text_id: Text,
  topic: Text,
  outlet: Text,
  filed: Text,  // Such as "06:05", or "2027-01-05 06:05" for her own, so that it sorts as text.
  headline: Text,
  body: Body,
  // For each sentence that another article had first, the time that dating.stet gives it.
  borrowed: Map<Text, Text> = Map(),
}

// A time of filing as she sees it, such as "06:05" or "5 January 2027, 06:05".
pub fn shown_time(filed: Str) -> Text {
  (day, some(of_day)) = filed.cut(' ') else return filed
  date = time.Date.parse(day) else return filed
  "{date.day} {time.month_names[date.month - 1]} {date.year}, {of_day}"
}

// When a sentence of this article was first reported. A late article may still have an old figure,
// so this is what says which of two versions is the newer.
pub fn Article.first_reported(self, sentence: Sentence) -> Str {
  @borrowed.get(sentence.text) else @filed
}

pub fn Article.reports(self, sentence: Sentence) -> Bool { @position_of(sentence) is not none }

// Where this article has a sentence. Either of the two may be the one that has had an aside cut.
pub fn Article.position_of(self, sentence: Sentence) -> Int? {
  @body.sentences.find_where(own => sentence.repeats(own) or own.repeats(sentence))
}

pub data Body { sentences: List<Sentence>, paragraphs: List<Paragraph> }

// The positions of a paragraph's sentences, from `start` up to but not including `end`.
pub data Paragraph { key start: Int, end: Int }

pub fn Body.new(text: Str) -> Body {
  claim identical(result.sentences, prose.paragraphs(text).flat_map(sentences => sentences))

  // The screens draw an article by its paragraphs, so these have to cover each sentence once.
  claim every i, paragraph in result.paragraphs {
    paragraph.start == (if i == 0 { 0 } else { result.paragraphs[i - 1].end })
      and paragraph.start <= paragraph.end
  }

  claim (result.paragraphs.last()?.end else 0) == result.sentences.size

  var body = Body { sentences: [], paragraphs: [] }
  for sentences in prose.paragraphs(text) {
    start = body.sentences.size
    body.sentences.extend(sentences)
    body.paragraphs.push(Paragraph { start, end: body.sentences.size })
  }

  body
}
