import time
import unicode
import ./prose
import ./sentence { Sentence }
import ./small_print { Piece, PieceKind, news_in }

pub data Article {
  key id: Text,
  // What a read mark is saved under. An edited text gets a new one, so no older mark can cover it.
  text_id: Text,
  topic: Text,
  outlet: Text,
  filed: Text,  // Such as "06:05", or "2027-01-05 06:05" for her own, so that it sorts as text.
  headline: Text,
  body: Body,
  // The time that dating.stet gives each sentence that was first reported before this was filed.
  earlier_dates: Map<Text, Text> = Map(),
}

// A time of filing as she sees it, such as "06:05" or "5 January 2027, 06:05".
pub fn shown_time(filed: Str) -> Text {
  (day, some(of_day)) = filed.cut(' ') else return filed
  date = time.Date.parse(day) else return filed
  "{date.day} {time.month_names[date.month - 1]} {date.year}, {of_day}"
}

// When a sentence of this article was first reported. A late article may still have an old figure,
// so this is what says which of two versions is the newer.
pub fn Article.first_reported(self, sentence: Sentence) -> Str {
  @earlier_dates.get(sentence.text) else @filed
}

pub fn Article.reports(self, sentence: Sentence) -> Bool { @position_of(sentence) is not none }

// Where this article has a sentence. Either of the two may be the one that has had an aside cut.
pub fn Article.position_of(self, sentence: Sentence) -> Int? {
  @body.sentences.find_where(own => sentence.repeats(own) or own.repeats(sentence))
}

// The small print is only for showing and searching. All else goes by the sentences.
pub data Body {
  sentences: List<Sentence>,
  paragraphs: List<Paragraph>,
  small_print: List<SmallPrint>,
}

// The positions of a paragraph's sentences, from `start` up to but not including `end`.
pub data Paragraph { key start: Int, end: Int }

// It stands before word number `word` of the sentence at `position`, or else at the very end, where
// the next sentence would be. It can be inside a sentence, as between a question and its answer.
pub data SmallPrint { kind: PieceKind, text: Text, position: Int, word: Int }

pub fn Body.new(text: Str) -> Body {
  // The sentences are just those that the text would have with its small print cut out.
  spec news = news_in(small_print.pieces(text))
  claim identical(result.sentences, prose.paragraphs(news).flat_map(sentences => sentences))

  // The screens draw an article by its paragraphs, so these have to cover each sentence once.
  claim every i, paragraph in result.paragraphs {
    paragraph.start == (if i == 0 { 0 } else { result.paragraphs[i - 1].end })
      and paragraph.start <= paragraph.end
  }

  claim (result.paragraphs.last()?.end else 0) == result.sentences.size

  pieces = small_print.pieces(text)
  var body = Body { sentences: [], paragraphs: [], small_print: [] }
  for sentences in prose.paragraphs(news_in(pieces)) {
    start = body.sentences.size
    body.sentences.extend(sentences)
    body.paragraphs.push(Paragraph { start, end: body.sentences.size })
  }

  body.small_print = placed(pieces, body.sentences)
  body
}

// `sentences` have to be those of the news in `pieces`.
fn placed(pieces: [Piece], sentences: [Sentence]) -> List<SmallPrint> {
  var found = List<SmallPrint>(), position = 0, word = 0
  for piece in pieces {
    if piece.kind != :news {
      found.push(SmallPrint { kind: piece.kind, text: unicode.trim(piece.text), position, word })
    }

    if not piece.has_news() { continue }
    for _ in piece.text.words() {
      word += 1
      if word == sentences[position].words.size {
        position += 1
        word = 0
      }
    }
  }

  found
}

pub fn Body.small_print_at(self, position: Int, word: Int) -> List<SmallPrint> {
  @small_print.filter(it => it.position == position and it.word == word)
}

// Some of a sentence's words, from `start` up to but not including `end`.
pub data Run { key start: Int, end: Int }

// The words of a sentence, parted wherever there's small print among them.
pub fn Body.runs(self, position: Int) -> List<Run> {
  var found = List<Run>(), start = 0
  for it in @small_print {
    if it.position == position and it.word > start {
      found.push(Run { start, end: it.word })
      start = it.word
    }
  }

  found.push(Run { start, end: @sentences[position].words.size })
  found
}

pub fn Run.text(self, sentence: Sentence) -> Text {
  sentence.words[@start..@end].map(word => word.written).join(" ")
}
