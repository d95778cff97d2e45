// Keeps track of how a tree's names differ from those that were last saved. It only holds the
// differences, so saving them costs nothing for the entries that stayed where they were.
import ./store { Content, Effect, Entry, NodeId, Place, Store, root }

pub type Journal {
  // Ids are given out in order, so each entry from this one on was made after names were saved.
  first_new_id: Int,
  // The folders that have gained, lost or replaced an entry.
  changed_folders: Set<NodeId> = Set(),
  // The saved place of each entry that has since been moved or removed.
  former_places: Map<NodeId, Place> = Map(),
  // What each of those last held, if the store no longer has it.
  pub readonly lost: Map<NodeId, Content> = Map(),
}

// Saves every name in a store.
pub fn Journal.new(store: Store) -> Journal { Journal { first_new_id: store.next_id } }

pub fn Journal.has_changed(self, folder: NodeId) -> Bool { @changed_folders.has(folder) }

// Takes note of an effect that's about to be applied.
pub fn Journal.observe(edit self, store: Store, effect: Effect) {
  match effect {
    :add(addition) => {
      @changed_folders.add(addition.place.folder)

      // Each new folder of a chain gains the next entry.
      for count in 0..addition.below.size { @changed_folders.add(NodeId(store.next_id + count)) }
    }
    :remove(ids) => for id in ids { @observe_removal(store, id) }
    :move(id, to) => {
      if store.at(to) is some(replaced) { @observe_removal(store, replaced) }
      @observe_departure(store, id)
      @changed_folders.add(to.folder)
    }
    :splice(_) | :leave(_) => {}
  }
}

fn Journal.observe_departure(edit self, store: Store, id: NodeId) {
  place = store.place_of(id)
  @changed_folders.add(place.folder)
  if Int(id) < @first_new_id and not @former_places.has(id) { @former_places[id] = place }
}

fn Journal.observe_removal(edit self, store: Store, id: NodeId) {
  @observe_departure(store, id)
  @changed_folders.swap_remove(id)
  if store.node(id).open_count == 0 { @observe_end(store, id) }
}

// Takes note of an entry that the store is about to free. It's only kept if it could come back.
pub fn Journal.observe_end(edit self, store: Store, id: NodeId) {
  if @former_places.has(id) { @lost[id] = store.node(id).content }
}

// Returns a store with the saved names, in which each file has the last bytes that it had.
pub fn Journal.restored(self, store: Store) -> Store {
  var entries = Map<NodeId, Entry>()
  for id, node in store.nodes {
    place = @former_places.get(id) else node.place
    if Int(id) >= @first_new_id or (place is none and id != root) { continue }
    entries[id] = Entry { content: node.content, place, is_read_only: node.is_read_only }
  }

  for id, content in @lost { entries[id] = Entry { content, place: @former_places[id] } }
  store.rebuilt(entries)
}
