// Her own articles, as the browser keeps them. Each has a key of its own, so two tabs that save at
// the same moment can't erase each other's, and that area outlasts a crash.
import json
import storage
import ./rules/clipping { Clipping }

const prefix = "article/"

pub var all = stored()

live other_tabs = storage.watch(prefix, on.outside_change: @all = stored())

// One that can't be read is passed over, and left where it is.
fn stored() -> List<Clipping> {
  Storage.keys(:unsent)
    .filter(key => key.starts_with(prefix))
    .filter_map(key => json.try_decode<Clipping>(try Storage.get(:unsent, key)))
}
