// Changes one of her articles. Another tab may have changed it too since the form was opened.
import json { Json }
import ./article { Article }
import ./clipping { Clipping, Refusal, filed_under }
import ./details { Details, Field }
import ./history { History }

// What the form held when she opened it, and what it holds now.
pub data Edit { opened: Details, typed: Details }
pub Edit is Json

fn Edit.touches(self, field: Field) -> Bool { @typed.get(field) != @opened.get(field) }

fn Edit.applied_to(self, saved: Details) -> Details {
  // A field that she left alone isn't put back to what the form began with.
  claim every field: Field {
    result.get(field)
      == if @typed.get(field) == @opened.get(field) { saved.get(field) } else { @typed.get(field) }
  }

  var details = copy saved
  for field in Field.all {
    if @touches(field) { details = details.having(field, @typed.get(field)) }
  }

  details
}

// The fields in which saving would replace something that she hasn't seen in this form.
pub fn Edit.clashes(self, saved: Details) -> List<Field> {
  claim every field: Field {
    result.has(field)
      == (saved.get(field) != @opened.get(field)
        and @applied_to(saved).get(field) != saved.get(field))
  }

  Field.all.filter(field => {
    @touches(field)
      and saved.get(field) != @opened.get(field)
      and saved.get(field) != @typed.get(field)
  })
}

// The clipping to save in place of `saved`. `token` has to be one that has never been used.
pub fn edited(saved: Clipping, change: Edit, others: [Clipping], token: Str) -> Clipping {
  spec wanted = filed_under(change.applied_to(saved.details), others)
  claim succeeds == wanted.is_valid()
  claim if succeeds { result.details == wanted }

  // It keeps its address and its place, and its read mark unless the text has changed.
  claim if succeeds {
    (result.id, result.serial) == (saved.id, saved.serial)
      and result.text_id
        == if result.details.text == saved.details.text { saved.text_id } else { token }
  }

  details = filed_under(change.applied_to(saved.details), others)
  if not details.is_valid() { fail Refusal.invalid }
  if details.text == saved.details.text { return Clipping { ..saved, details } }
  Clipping { ..saved, details, text_id: token }
}

// Whatever she has read or removed, a changed text is unread, so long as its token is a new one.
pub proof fn changed_text_is_unread(
  saved: Clipping,
  change: Edit,
  others: [Clipping],
  token: Text,
  history: History,
  articles: [Article],
) {
  require not history.ids.has(token)
  claim if edited(saved, change, others, token) returns after {
    after.details.text == saved.details.text
      or every article in history.articles(articles) { article.text_id != after.text_id }
  }
}
