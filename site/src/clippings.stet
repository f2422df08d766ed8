// Her own articles, as the browser keeps them. Each has a key of its own, so two tabs that save at
// the same moment can't erase each other's, and that area outlasts a crash.
import json
import page
import storage
import ./rules/clipping { Clipping, Refusal }
import ./rules/details { Details }

const prefix = "article/"

pub var all = stored()

live other_tabs = storage.watch(prefix, on.outside_change: refresh())

// Returns the new article's id.
pub fn add(typed: Details) -> Text fails Refusal {
  refresh()
  added = clipping.added(typed, @all, page.uuid())
  write(added.id, json.encode(added))
  added.id
}

pub fn remove(id: Str) { write(id, none) }

// A tab that was frozen may have missed another's changes, so anything that's saved begins with
// this.
fn refresh() { @all = stored() }

fn write(id: Str, text: Str?) {
  if not Storage.set(:unsent, "{prefix}{id}", text) { fail Refusal.unsaved }
  refresh()
}

// One that can't be read is passed over, and left where it is.
fn stored() -> List<Clipping> {
  Storage.keys(:unsent)
    .filter(key => key.starts_with(prefix))
    .filter_map(key => json.try_decode<Clipping>(try Storage.get(:unsent, key)))
}
