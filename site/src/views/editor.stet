// The screen for editing an article of her own.
import router
import storage
import widgets/dialog
import widgets/toasts
import ../clippings
import ../reader
import ../rules/clipping { Refusal }
import ../rules/editing { Edit }
import ./article_form { ArticleForm }
import ./layout { Layout, NoArticle }

pub view Editor(id: Text) at "/articles/{id}/edit" in Layout {
  // This doesn't follow the article, so the form stays as it is whatever another tab does.
  var untouched = clippings.all
    .first_where(it => it.id == id)
    .map(it => Edit { opened: it.details, typed: it.details })
  var refusal: Refusal? = none
  live draft = storage.slot<Edit?>("edit/{id}", none, area: :session)

  action save(change: Edit) {
    skip if running

    @refusal = none
    is_saved = await save_if_sure(id, change) catch why {
      @refusal = why
      return
    }

    if is_saved {
      toasts.show("Saved.")
      close()
    }
  }

  fn close() {
    @draft.set(none)
    router.return_to("/articles/{id}")
  }

  current = @draft.value else @untouched

  if current is none { <NoArticle id={id}/> }

  change = current else return

  <title>"Edit an article · Only the New Parts"</title>
  <div class="form-screen">
    <h1>"Edit this article"</h1>
    <p class="standfirst">
      if change.typed == change.opened {
        "It will keep its address."
      } else {
        "Your changes aren’t saved yet."
      }
    </p>
    <ArticleForm
      details={change.typed}
      refusal={@refusal}
      on.edit={@draft.set(Edit { ..change, typed: value })}
      on.save={save(change)}
    >
      <button type="button" on.click={close()}>"Cancel"</button>
      <button class="primary">"Save"</button>
    </ArticleForm>
  </div>
}

// Returns false if she's warned and goes back.
fn save_if_sure(id: Str, change: Edit) -> Bool fails Refusal {
  (before, after) = clippings.try_edit(id, change)
  clashes = change.clashes(before.details).map(field => field.name)
  if not clashes.is_empty() {
    detail = "Since you opened this form, another tab has changed the {clashes.join(" and the ")}."
    if not await go_on("Replace what the other tab saved?", detail, "Replace it") { return false }
  }

  if after.text_id != before.text_id and reader.has_read_mine(before.text_id) {
    detail = "You’ve changed its text, so it will go back in the list until you mark it as read."
    if not await go_on("Make this article unread?", detail, "Save as unread") { return false }
  }

  clippings.replace(before, after)
  true
}

fn go_on(question: Str, detail: Str, accept: Str) -> Bool {
  await dialog.confirm(question, detail: detail, accept: accept, decline: "Go back")
}
