// The two collections of articles, and which of them this tab shows.
import json { Json }
import router
import storage
import ./clippings
import ./news/edition
import ./rules/clipping

pub table Collection | label: Str {
  port_averil        | "Port Averil"
  mine               | "My articles"
}

const storage_key = "collection"

live port_averil = edition.load()
pub live mine = clipping.edition(clippings.all)

// This isn't a slot, so a choice in another tab doesn't change what she's reading in this one.
var remembered = Collection.from_name(Storage.get(:local, storage_key) else "") else :port_averil

// The collection that the screen's address belongs to, if it belongs to just one.
live addressed: Collection? = match router.segments() {
  ["articles", id, ..] if holding(id) == :mine or @port_averil.any(it => it.id == id) => holding(id)
  ["add"] => :mine
  else => none
}

pub live chosen = @addressed else @remembered
pub live is_mine = @chosen == :mine
pub live articles = if @is_mine { @mine } else { @port_averil }

task follow_address {
  restart on @addressed

  if @addressed is some(collection) { remember(collection) }
}

pub fn holding(id: Str) -> Collection {
  if id.starts_with(clipping.id_prefix) { :mine } else { :port_averil }
}

pub fn choose(collection: Collection) {
  remember(collection)
  if @addressed is not none { router.push("/") }
}

fn remember(collection: Collection) {
  @remembered = collection

  // If this can't be saved, the choice still holds until she reloads.
  _ = Storage.set(:local, storage_key, collection.name)
}

// Something that each collection saves in a slot of its own. The caller makes the slots, since Stet
// only guards a saved key against change if it's written out there.
pub helper per_collection<T: Json + Copy + Owned>(
  port_averil_slot: storage.slot<T>,
  mine_slot: storage.slot<T>,
) {
  // That of the collection that's shown.
  pub live value = if @is_mine { mine_slot.value } else { port_averil_slot.value }

  pub fn change(collection: Collection, make_change: pure fn(edit T)) {
    if collection == :mine {
      mine_slot.change(make_change)
    } else {
      port_averil_slot.change(make_change)
    }
  }

  pub fn set(collection: Collection, value: T) {
    if collection == :mine { mine_slot.set(value) } else { port_averil_slot.set(value) }
  }
}
