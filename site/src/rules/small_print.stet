// Tells an article's small print from its news.
import unicode
import ./credits { is_byline, is_credit }
import ./dateline
import ./prose { starts_small }
import ./terms { ends_statement }

pub type Kind = news | dateline | byline | advertisement | credit

// A stretch of the text, with the spaces and the line break after it.
pub data Piece { kind: Kind, text: Str }

pub fn Piece.has_news(self) -> Bool { @kind == :news and not @text.is_blank() }

pub fn pieces(text: Str) -> List<Piece> {
  var found = List<Piece>(), is_first = true
  for paragraph in paragraphs(text) {
    var rest = paragraph
    while not rest.is_empty() {
      piece = first_piece(rest, is_first)
      if piece.has_news() { is_first = false }
      found.push(piece)
      rest = rest[piece.text.size..]
    }
  }

  for edit piece in reverse found {
    if not piece.has_news() { continue }
    if not is_credit(piece.text) { break }
    piece.kind = :credit
  }

  found
}

// The text as it would be with no small print. A blank line loses any invisible characters, or
// those that were around the small print would be left behind as words.
pub fn news_in(all: [Piece]) -> Text {
  var news = ""
  for piece in all {
    if piece.kind == :news {
      news.add(if piece.has_news() { piece.text } else { "\n" })
    }
  }

  news
}

// `is_first` says that there's no news above the paragraph.
fn first_piece(paragraph: Str, is_first: Bool) -> Piece {
  for text in [paragraph, heading(paragraph)] {
    if is_advertisement(text) { return Piece { kind: :advertisement, text } }
    if is_first and is_byline(text) { return Piece { kind: :byline, text } }
  }

  rest = dateline.text_after(paragraph) else return Piece { kind: :news, text: paragraph }
  Piece { kind: :dateline, text: paragraph[..paragraph.size - rest.size] }
}

fn is_advertisement(text: Str) -> Bool { unicode.trim(text).equals_no_case_ascii("advertisement") }

// The first line of a paragraph, unless that's wrapped and runs on to the next.
fn heading(paragraph: Str) -> Str {
  (line, some(rest)) = paragraph.cut('\n') else return paragraph
  runs_on = starts_small(unicode.trim(rest)) and not is_advertisement(rest.cut('\n').0)
  if runs_on { paragraph } else { paragraph[..line.size + 1] }
}

// Each paragraph, and each blank line. These can't be those of prose.stet, which would join a
// byline to a figure below it, or an advertisement to the question above it.
fn paragraphs(text: Str) -> List<Str> {
  var found = List<Str>(), start = 0, end = 0
  for line in text.split_inclusive('\n') {
    if line.is_blank() and start < end {
      found.push(text[start..end])
      start = end
    }

    end += line.size
    if end == text.size or ends_paragraph(line) {
      found.push(text[start..end])
      start = end
    }
  }

  found
}

fn ends_paragraph(line: Str) -> Bool {
  (_, last) = unicode.split_suffix_where(unicode.trim(line), c => not c.is_space())
  line.is_blank() or (ends_statement(last) and not last.ends_with(";"))
}
