// An article's text, with what's new highlighted and what's repeated dimmed.
import icons { Icon }
import widgets/tooltips
import ../rules/article { Article, Run, shown_time }
import ../rules/change { Change }
import ../rules/novelty { Source }
import ../rules/ranking { Entry }
import ../rules/sentence { Sentence }
import ../rules/updates { Update }
import ./parts { tone }
import ./placed { EndPrint, Placed }
import ./reading

// `read` has to be the articles that `entry` was judged against, and `edition` is where to look for
// later reports. `link` leads to a sentence that she has read, and `place` names its article.
pub view Annotated(
  entry: Entry,
  read: [Article],
  edition: [Article],
  link: fn(Source) -> Href,
  place: fn(Article) -> Text,
  spotlight: Int? = none,
) {
  live later = updates.notes(entry.article, edition, read)
  body = entry.article.body

  <div class="annotated">
    for paragraph in body.paragraphs {
      <div class="paragraph">
        <p class="copy">
          for i in paragraph.start..paragraph.end {
            <Placed body={body} position={i} spotlight={spotlight}>
              view words(run) {
                <Judged
                  entry={entry}
                  position={i}
                  run={run}
                  is_overtaken={@later[i] is not none}
                  read={read}
                  link={link}
                  place={place}
                />
              }
            </Placed>
          }
        </p>
        <div class="notes">
          for i in paragraph.start..paragraph.end {
            if entry.verdicts[i] is :revised(source, how) {
              <Note
                title={note_title(how)}
                pen={tone(entry.verdicts[i])}
                sentence={body.sentences[i]}
                original={look_up(source, read, place)}
                href={link(source)}
              />
            }
            if @later[i] is some(update) { <UpdateNote update={update}/> }
          }
        </div>
      </div>
    }
    <EndPrint body={body}/>
  </div>
}

view Judged(
  entry: Entry,
  position: Int,
  run: Run,
  is_overtaken: Bool,
  read: [Article],
  link: fn(Source) -> Href,
  place: fn(Article) -> Text,
) {
  sentence = entry.article.body.sentences[position]
  verdict = entry.verdicts[position]

  match verdict {
    :fresh => <mark class="fresh" class.overtaken={is_overtaken}>{run.text(sentence)}</mark>
    :revised(source, _) => <mark class={tone(verdict)} class.overtaken={is_overtaken}>
      <Compared sentence={sentence} other={look_up(source, read, place).sentence} run={run}/>
    </mark>
    :repeat(source) => <Repeat
      text={run.text(sentence)}
      original={look_up(source, read, place)}
      href={link(source)}
    />
  }
}

data Original { place: Text, sentence: Sentence }

fn look_up(source: Source, read: [Article], place: fn(Article) -> Text) -> Original {
  article = read.first_where(it => it.id == source.article) else panic("the source isn't read")
  Original { place: place(article), sentence: article.body.sentences[source.position] }
}

table note_title(how: Change) -> Str {
  :figure           => "Changed figure"
  :negation         => "Reversal"
  :wording          => "Different wording"
  :earlier_figure   => "Earlier figure"
  :earlier_negation => "Earlier version"
}

view Repeat(text: Str, original: Original, href: Href) {
  <tooltips.HoverCard popup_label="Where you saw it" delay={350ms}>
    view label() { <a class="repeat" href={href}>{text}</a> }
    <span class="sighting">
      <small>"You read this in {original.place}"</small>
      <q>{original.sentence.text}</q>
    </span>
  </tooltips.HoverCard>
}

view Note(title: Str, pen: Literal, sentence: Sentence, original: Original, href: Href) {
  <aside class="note {pen}">
    <b>{title}</b>
    <span class="before">
      "You read: " <Compared sentence={original.sentence} other={sentence}/>
    </span>
    <a href={href}>{original.place}</a>
  </aside>
}

// A Note is about what she has read, and this is about what she hasn't.
pub view UpdateNote(update: Update) {
  <div class="update" role="note">
    <b>
      <Icon name={icons.clock_alert}/>
      if update.is_reversal() { "Later reversed" } else { "Later changed" }
    </b>
    <q><Compared sentence={update.latest} other={update.overtaken}/></q>
    <a href={reading.sentence_address(update.article, update.position)}>
      "{update.outlet}, {shown_time(update.filed)}"
    </a>
  </div>
}

// A sentence or a run of it, with the words that aren't in the other one in bold.
view Compared(sentence: Sentence, other: Sentence, run: Run? = none) {
  shown = run else Run { start: 0, end: sentence.words.size }

  for i, word in change.compared_words(sentence, other)[shown.start..shown.end] key i {
    if i > 0 { " " }
    if word.differs { <strong>{word.text}</strong> } else { {word.text} }
  }
}
