// An article's text, with what's new highlighted and what's repeated dimmed.
import widgets/tooltips
import ../rules/article { Article }
import ../rules/change { Change }
import ../rules/novelty { Source }
import ../rules/ranking { Entry }
import ../rules/sentence { Sentence }
import ./parts { tone }

// `read` has to be the articles that `entry` was judged against.
pub view Annotated(entry: Entry, read: [Article], link: fn(Source) -> Href) {
  body = entry.article.body

  <div class="annotated">
    for paragraph in body.paragraphs {
      <div class="paragraph">
        <p class="copy">
          for i in paragraph.start..paragraph.end {
            sentence = body.sentences[i]
            match entry.verdicts[i] {
              :fresh => <mark class="fresh">{sentence.text}</mark>
              :revised(source, _) => <mark class={tone(entry.verdicts[i])}>
                <Compared sentence={sentence} other={look_up(source, read).sentence}/>
              </mark>
              :repeat(source) => <Repeat
                text={sentence.text}
                original={look_up(source, read)}
                href={link(source)}
              />
            }
            " "
          }
        </p>
        <div class="notes">
          for i in paragraph.start..paragraph.end {
            :revised(source, how) = entry.verdicts[i] else continue
            original = look_up(source, read)
            <Note
              title={note_title(how, is_older: entry.article.filed < original.filed)}
              is_factual={how.is_factual}
              sentence={body.sentences[i]}
              original={original}
              href={link(source)}
            />
          }
        </div>
      </div>
    }
  </div>
}

data Original { outlet: Text, filed: Text, sentence: Sentence }

fn look_up(source: Source, read: [Article]) -> Original {
  article = read.first_where(it => it.id == source.article) else panic("the source isn't read")
  Original {
    outlet: article.outlet,
    filed: article.filed,
    sentence: article.body.sentences[source.position],
  }
}

fn Original.place(self) -> Text {
  if @filed.is_empty() { @outlet } else { "{@outlet}, {@filed}" }
}

// An article that was filed before the one that she read may be out of date, so its note says so.
table note_title(how: Change, is_older: Bool = false) -> Str {
  :figure   | false => "Changed figure"
  :figure   | true  => "Earlier figure"
  :negation | false => "Reversal"
  :negation | true  => "Later reversed"
  :wording  | _     => "Different wording"
}

view Repeat(text: Str, original: Original, href: Href) {
  <tooltips.HoverCard popup_label="Where you saw it" delay={350ms}>
    view label() { <a class="repeat" href={href}>{text}</a> }
    <span class="sighting">
      <small>"You read this in {original.place()}"</small>
      <q>{original.sentence.text}</q>
    </span>
  </tooltips.HoverCard>
}

view Note(title: Str, is_factual: Bool, sentence: Sentence, original: Original, href: Href) {
  <aside class="note" class.factual={is_factual}>
    <b>{title}</b>
    <span class="before">
      "You read: " <Compared sentence={original.sentence} other={sentence}/>
    </span>
    <a href={href}>{original.place()}</a>
  </aside>
}

// A sentence, with the words that aren't in the other one in bold.
view Compared(sentence: Sentence, other: Sentence) {
  for i, piece in change.pieces(sentence, other) key i {
    if i > 0 { " " }
    if piece.differs { <strong>{piece.text}</strong> } else { {piece.text} }
  }
}
