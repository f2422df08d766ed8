// A screen for trying the matcher on any two texts.
import json { Json }
import router
import storage
import widgets/dialog
import ../rules/article { Article }
import ../rules/novelty { Source }
import ../rules/pasted
import ./annotated { Annotated }
import ./layout { Layout }
import ./parts { Legend, Tally }
import ./plain_text { PlainText }

const example_seen = """
  The zoo was closed on Monday after 12 penguins escaped, police said. The birds, all adults, were last seen near the station.
  They are a danger to the public. A keeper chased a heron.
  """
const example_next = """
  Police say that the zoo was shut on Monday after twelve penguins escaped. The birds were last seen near the station.
  They aren’t a danger to the public. A heron chased a keeper.
  The zoo was closed on Monday after 13 penguins escaped, police said. One has since boarded a train.
  """

// This is a long article. Every sentence is compared with every other as she types.
const most_characters = 20_000

data Texts { seen: Text, next: Text }
Texts is Json

const example = Texts { seen: example_seen, next: example_next }

live saved = storage.slot("texts", example)
live texts = @saved.value
live is_too_long = max(@texts.seen.char_count(), @texts.next.char_count()) > most_characters

fn address(source: Source) -> Href { "/try?sentence={source.position}#spotlight" }

fn place(text: Article) -> Text { text.headline }

pub view Workbench(sentence: Int? = none) at "/try" in Layout {
  // The outline was for the text as it stood, so it goes when that's edited.
  fn forget_spotlight() {
    if sentence is not none { router.replace("/try") }
  }

  action restore_example() {
    skip if running

    if not (@texts.seen.is_blank() and @texts.next.is_blank()) {
      detail = "The example will take the place of what’s in both boxes."
      if not await dialog.confirm("Replace your texts?", detail: detail, accept: "Replace them") {
        return
      }
    }

    @saved.set(example)
    forget_spotlight()
  }

  <title>"Try to fool it · Only the New Parts"</title>
  <h1>"Try to fool it."</h1>
  <p class="standfirst">
    "Change a number, slip in a “not”, or paste two real articles. Nothing leaves this page."
  </p>
  <div class="texts">
    <label>
      "Say you’ve read this"
      <textarea
        value={@texts.seen}
        on.input={
          @saved.change(it => it.seen = copy value)
          forget_spotlight()
        }
      ></textarea>
    </label>
    <label>
      "And then you open this"
      <textarea value={@texts.next} on.input={@saved.change(it => it.next = copy value)}></textarea>
    </label>
  </div>
  if @is_too_long {
    <p class="too-long" role="alert">
      "That’s too long to compare. Cut each text to {most_characters.with_commas()} characters."
    </p>
  } else {
    <Comparison spotlight={sentence}/>
  }
  <button disabled={@texts == example} on.click={restore_example()}>"Put the example back"</button>
  <Method/>
}

view Comparison(spotlight: Int?) {
  live seen = pasted.as_article("the first text", @texts.seen)
  live next = pasted.assess(pasted.as_article("the second text", @texts.next), @seen)

  <section class="result">
    <header>
      <Tally entry={@next}/>
      <Legend/>
    </header>
    if @texts.next.is_blank() { <p class="muted">"Write something in the second box."</p> }
    <Annotated entry={@next} read={[@seen]} edition={[]} link={address} place={place}/>
    if spotlight is not none {
      <h2>"Where you saw it"</h2>
      <PlainText body={@seen.body} spotlight={spotlight}/>
    }
  </section>
}

view Method() {
  <div class="method">
    <section>
      <h2>"What counts as a repeat"</h2>
      <p>
        "The same words in the same order, give or take house style, a clause moved from one end to "
        "the other, or an aside that’s been cut from a sentence with no number or negation."
      </p>
    </section>
    <section>
      <h2>"What never does"</h2>
      <p>
        "A sentence with a different number, an added or missing negation, or a word that the "
        "first didn’t have, apart from a few such as “the” and “also”."
      </p>
    </section>
    <section>
      <h2>"What it can’t do"</h2>
      <p>
        "It compares wording and not meaning, so it shows a true paraphrase as new. It takes each "
        "sentence alone, and doesn’t know who “she” is."
      </p>
    </section>
  </div>
}
