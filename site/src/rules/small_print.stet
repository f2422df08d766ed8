// Tells an article's small print from its news.
import unicode
import ./credits { is_byline, is_credit }
import ./dateline
import ./fact_box
import ./prose { starts_small }
import ./terms { ends_statement }

pub type PieceKind = news | dateline | byline | advertisement | credit

// A stretch of the text, with the spaces and the line break after it.
pub type Piece { pub readonly kind: PieceKind, pub readonly text: Str }
  claim if @kind == :byline { is_byline(@text) }
  claim if @kind == :advertisement { is_advertisement(@text) }
  claim if @kind == :credit { is_credit(@text) }

pub fn Piece.has_news(self) -> Bool { @kind == :news and not @text.is_blank() }

spec fn joined(all: [Piece]) -> [u8] { all.flat_map(piece => piece.text.bytes) }

spec fn leads_come_first(all: [Piece]) -> Bool {
  every i, piece in all {
    if piece.kind is :dateline | :byline {
      every before in 0..i { not all[before].has_news() }
    }
  }
}

pub fn pieces(text: Str) -> List<Piece> {
  // Nothing is lost, changed or moved.
  claim joined(result) == text.bytes

  // Once the news has begun, none of it is set aside as a dateline or a byline.
  claim leads_come_first(result)

  found = before_credits(text)
  last_news = found.find_last_where(piece => piece.has_news() and not is_credit(piece.text))
  var all = List<Piece>()
  for i, piece in found {
    invariant joined(all) == joined(found[..i])
    invariant all.size == i and every at in 0..i { all[at] == found[at] or all[at].kind == :credit }

    is_after_news = i > (last_news else -1)
    all.push(
      if is_after_news and piece.has_news() { Piece { ..piece, kind: :credit } } else { piece }
    )
  }

  all
}

// The pieces, with any credits still taken for news.
fn before_credits(text: Str) -> List<Piece> {
  claim joined(result) == text.bytes
  claim leads_come_first(result)

  all = blocks(text)
  var found = List<Piece>(), is_first = true
  for i, block in all {
    invariant joined(found) == all[..i].flat_map(it => it.bytes)

    var rest = block
    while not rest.is_empty() {
      invariant joined(found) + rest.bytes == all[..i].flat_map(it => it.bytes) + block.bytes
      invariant leads_come_first(found) and is_first == found.all(it => not it.has_news())

      piece = first_piece(rest, is_first, all[i + 1..])
      if piece.has_news() { is_first = false }
      found.push(piece)
      rest = rest[piece.text.size..]
    }
  }

  found
}

// The text as it would be with no small print. A blank line loses any invisible characters, or
// those that were around the small print would be left behind as words.
pub fn news_in(all: [Piece]) -> Text {
  var news = ""
  for piece in all {
    if piece.kind == :news {
      news.add(if piece.has_news() { piece.text } else { "\n" })
    }
  }

  news
}

// `is_first` says that there's no news above the block, and `below` has the blocks after it.
fn first_piece(block: Str, is_first: Bool, below: [Str]) -> Piece {
  claim result.text.size <= block.size and result.text.bytes == block.bytes[..result.text.size]
  claim if result.kind is :dateline | :byline { is_first }

  for text in [block, first_line(block)] {
    if is_advertisement(text) { return Piece { kind: :advertisement, text } }
    if is_first and is_byline(text) { return Piece { kind: :byline, text } }
  }

  if is_first and dateline.text_after(block) is some(rest) {
    is_label = next_line(rest, below) is some(line) and fact_box.stays_with_capitals(line)
    if not is_label {
      return Piece { kind: :dateline, text: block[..block.size - rest.size] }
    }
  }

  Piece { kind: :news, text: block }
}

// The line that starts the `rest` of a block, or else the news `below` it.
fn next_line(rest: Str, below: [Str]) -> Str? {
  if not rest.is_empty() { return first_line(rest) }
  first_line(try below.first_where(it => not it.is_blank() and not is_advertisement(it)))
}

fn is_advertisement(text: Str) -> Bool { unicode.trim(text).equals_no_case_ascii("advertisement") }

// A line that's wrapped, and runs on to the next, is taken with all the rest of its block.
fn first_line(block: Str) -> Str {
  (line, some(rest)) = block.cut('\n') else return block
  runs_on = starts_small(unicode.trim(rest)) and not is_advertisement(rest.cut('\n').0)
  if runs_on { block } else { block[..line.size + 1] }
}

// A block is a blank line, or the lines up to one or up to the end of a statement. Small print
// can't go by the paragraphs of prose.stet, which would join a byline to a figure below it, or an
// advertisement to the question above it.
fn blocks(text: Str) -> List<Str> {
  claim result.flat_map(block => block.bytes) == text.bytes

  var found = List<Str>(), start = 0, end = 0
  for line in text.split_inclusive('\n') {
    invariant found.flat_map(block => block.bytes) == text.bytes[..start]

    if line.is_blank() and start < end {
      found.push(text[start..end])
      start = end
    }

    end += line.size
    if ends_block(line) {
      found.push(text[start..end])
      start = end
    }
  }

  if start < text.size { found.push(text[start..]) }
  found
}

fn ends_block(line: Str) -> Bool {
  (_, last) = unicode.split_suffix_where(unicode.trim(line), c => not c.is_space())
  line.is_blank() or (ends_statement(last) and not last.ends_with(";"))
}
