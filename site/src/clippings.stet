// Her own articles, as the browser keeps them. Each has a key of its own, so two tabs that save at
// the same moment can't erase each other's, and that area outlasts a crash.
import json
import page
import storage
import ./rules/clipping { Clipping, Refusal }
import ./rules/details { Details }
import ./rules/editing { Edit }

const prefix = "article/"

pub var all = stored()

live other_tabs = storage.watch(prefix, on.outside_change: refresh())

// Returns the new article's id.
pub fn add(typed: Details) -> Text fails Refusal {
  // She's never told that it was added unless the browser took it.
  claim if succeeds { Storage.set returned true }

  refresh()
  added = clipping.added(typed, @all, page.uuid())
  write(added.id, json.encode(added))
  added.id
}

// The article as it's saved, and as it would be after the edit. This saves nothing.
pub fn try_edit(id: Str, change: Edit) -> (Clipping, Clipping) fails Refusal {
  saved = latest(id)
  (saved, editing.edited(saved, change, @all.filter(it => it.id != id), page.uuid()))
}

pub fn replace(before: Clipping, after: Clipping) fails Refusal {
  claim if succeeds { Storage.set returned true }

  if latest(before.id) != before { fail Refusal.changed }
  write(before.id, json.encode(after))
}

fn latest(id: Str) -> Clipping {
  refresh()
  copy (@all.first_where(it => it.id == id) else fail Refusal.gone)
}

pub fn remove(id: Str) { write(id, none) }

// A tab that was frozen may have missed another's changes, so anything that's saved begins with
// this.
fn refresh() { @all = stored() }

fn write(id: Str, text: Str?) {
  if not Storage.set(:unsent, "{prefix}{id}", text) { fail Refusal.unsaved }
  refresh()
}

// One that can't be read is passed over, and left where it is.
fn stored() -> List<Clipping> {
  Storage.keys(:unsent)
    .filter(key => key.starts_with(prefix))
    .filter_map(key => json.try_decode<Clipping>(try Storage.get(:unsent, key)))
}
