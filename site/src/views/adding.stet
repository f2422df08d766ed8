// The screen for adding an article of her own.
import json { Json }
import locale
import storage
import time
import ../clippings
import ../reader
import ../rules/clipping { Refusal }
import ../rules/details { Details }
import ../rules/ranking
import ./article_form { ArticleForm }
import ./layout { Layout }

// Until she types something, the form has just the story that she last added to, and the time now.
data Draft { story: Text = "", typed: Details? = none }
Draft is Json

live draft = storage.slot("draft", Draft {}, area: :session)

data Receipt { id: Text, headline: Text, new_count: Int, size: Int }

pub view Adding() at "/add" in Layout {
  var blank = dated_now()
  var refusal: Refusal? = none
  var receipt: Receipt? = none
  live details = @draft.value.typed else Details { ..@blank, story: @draft.value.story }

  fn add() {
    @receipt = none
    id = clippings.add(@details) catch why {
      @refusal = why
      return
    }

    article = reader.articles.first_where(it => it.id == id) else panic("it has just been saved")
    entry = ranking.assess(article, reader.read)
    @receipt = Receipt {
      id,
      headline: article.headline,
      new_count: entry.new_count(),
      size: entry.verdicts.size,
    }

    @refusal = none
    @blank = dated_now()
    @draft.set(Draft { story: article.topic })
    Window.focus("outlet")
    Window.scroll_to("receipt")
  }

  <title>"Add an article · Only the New Parts"</title>
  <div class="form-screen">
    <h1>"Add an article"</h1>
    <p class="standfirst">"Paste it in, with when it was filed. Nothing leaves your browser."</p>
    <div id="receipt" role="status">
      if @receipt is some(added) {
        <p class="receipt">
          "Added " <a href="/articles/{added.id}">{added.headline}</a>
          ". It has {added.new_count} new of {added.size.with_noun("sentence", "sentences")}."
        </p>
      }
    </div>
    <ArticleForm
      details={@details}
      refusal={@refusal}
      on.edit={@draft.set(Draft { typed: value })}
      on.save={add()}
    >
      <button class="primary">"Add it"</button>
    </ArticleForm>
  </div>
}

fn dated_now() -> Details {
  now = Clock.now()
  local = now + (locale.utc_offset(now) else panic("the device has a time zone"))
  of_day = time.time_of_day(local)
  Details {
    date: "{time.date(local)}",
    time: "{of_day.hour.zero_pad(2)}:{of_day.minute.zero_pad(2)}",
  }
}

// What a screen says in place of a list, until she has added something.
pub view HowToBegin() {
  <title>"Only the New Parts"</title>
  <div class="empty">
    <h1>"You have no articles yet."</h1>
    <p>"Paste in a few reports of one story. Mark one as read, and see what the others add."</p>
    <a class="button primary" href="/add">"Add your first article"</a>
  </div>
}
