// Keeps track of how a tree's names differ from those that were last saved. It only holds the
// differences, so saving them costs nothing for the entries that stayed where they were.
import ./store { Content, Effect, Entry, NodeId, Place, Store, follows_by_id, is_same_sort, root }
import ./paths { Address }

pub type Journal {
  // Ids are given out in order, so each entry from this one on was made after names were saved.
  first_new_id: Int,
  // The folders that have gained, lost or replaced an entry.
  changed_folders: Set<NodeId> = Set(),
  // The saved place of each entry that has since been moved or removed.
  former_places: Map<NodeId, Place> = Map(),
  // What each of those last held, if the store no longer has it.
  pub readonly lost: Map<NodeId, Content> = Map(),
  // The store as it was when names were saved.
  pub readonly saved: ProofOnly<Store>,
}
  claim @first_new_id == @saved.next_id
  claim every id, place in @former_places { @saved.place(id) == place }
  claim every id, content in @lost {
    @former_places.has(id)
      and @saved.nodes.get(id) is some(was)
      and is_same_sort(was.content, content)
      and not was.is_read_only
  }

// Whether a journal has all that a store lacks of the saved names.
pub spec fn Journal.fits(self, store: Store) -> Bool {
  @tracks(store) and every id: NodeId {
    @lost.has(id) == (@former_places.has(id) and not store.nodes.has(id))
  }
}

// Whether each saved entry is in its place unless it has a former one, and is still what it was.
spec fn Journal.tracks(self, store: Store) -> Bool {
  @first_new_id <= store.next_id and every id: NodeId {
    (@former_places.has(id) or Int(id) >= @first_new_id or store.place(id) == @saved.place(id))
      and if @saved.nodes.get(id) is some(was) and store.nodes.get(id) is some(now) {
        is_same_sort(was.content, now.content) and was.is_read_only == now.is_read_only
      }
  }
}

// The last bytes that a file had. Anything else has none.
pub spec fn Journal.last_bytes(self, store: Store, id: NodeId) -> [u8] {
  if @lost.get(id) is some(:file(bytes)) { bytes } else { store.held_by(id) }
}

// Saves every name in a store.
pub fn Journal.new(store: Store) -> Journal {
  claim result.fits(store) and identical(result.saved, store) and result.lost.is_empty()

  Journal { first_new_id: store.next_id, saved: proof_only(store) }
}

pub fn Journal.has_changed(self, folder: NodeId) -> Bool { @changed_folders.has(folder) }

// Takes note of an effect that's about to be applied.
pub fn Journal.observe(edit self, store: Store, effect: Effect) {
  proved require @fits(store) and store.refusal(effect) is none
  claim identical(@saved, old @saved)
  claim every after: Store {
    if follows_by_id(effect, store, after) { @fits(after) }
  }

  claim every id: NodeId {
    @lost.get(id)
      == if store.removes(effect, id) and @would_lose(store, id) {
        store.nodes.get(id)?.content
      } else {
        (old @lost).get(id)
      }
  }

  match effect {
    :add(addition) => {
      @changed_folders.add(addition.place.folder)

      // Each new folder of a chain gains the next entry.
      for count in 0..addition.below.size { @changed_folders.add(NodeId(store.next_id + count)) }
    }
    :replace(file, _) => @observe_removal(store, file)
    :remove(ids) => for done, id in ids {
      invariant @tracks(store) and identical(@saved, old @saved)
      invariant every other: NodeId {
        @former_places.has(other)
          == ((old @former_places).has(other)
            or (ids[..done].has(other) and Int(other) < @first_new_id))
      }

      invariant every other: NodeId {
        @lost.get(other)
          == if ids[..done].has(other) and @would_lose(store, other) {
            store.nodes.get(other)?.content
          } else {
            (old @lost).get(other)
          }
      }

      @observe_removal(store, id)
    }
    :move(id, to) => {
      if store.at(to) is some(replaced) { @observe_removal(store, replaced) }
      @observe_departure(store, id)
      @changed_folders.add(to.folder)
    }
    :splice(_) | :leave(_) => {}
  }
}

// Whether removing an entry would free one whose name is saved.
spec fn Journal.would_lose(self, store: Store, id: NodeId) -> Bool {
  Int(id) < @first_new_id and store.nodes.get(id)?.open_count == 0
}

fn Journal.observe_departure(edit self, store: Store, id: NodeId) {
  proved require @tracks(store)

  place = store.place_or_panic(id)
  @changed_folders.add(place.folder)
  if Int(id) < @first_new_id and not @former_places.has(id) { @former_places[id] = place }
}

fn Journal.observe_removal(edit self, store: Store, id: NodeId) {
  proved require @tracks(store) and store.nodes.get(id)?.is_read_only != true

  @observe_departure(store, id)
  @changed_folders.swap_remove(id)
  if store.node(id).open_count == 0 { @observe_end(store, id) }
}

// Takes note of an entry that the store is about to free. It's only kept if it could come back.
pub fn Journal.observe_end(edit self, store: Store, id: NodeId) {
  proved require @tracks(store) and store.nodes.get(id)?.is_read_only != true

  if @former_places.has(id) { @lost[id] = store.node(id).content }
}

// Returns a store with the saved names, in which each file has the last bytes that it had.
pub fn Journal.restored(self, store: Store) -> Store {
  proved require @fits(store)
  claim result.handles.is_empty()
  claim every address: Address { result.entry(address.names) == @saved.entry(address.names) }
  claim every id: NodeId { result.nodes.has(id) == @saved.is_named(id) }
  claim every id, node in result.nodes {
    @saved.nodes.get(id) is some(was)
      and node.place == was.place
      and node.is_read_only == was.is_read_only
      and is_same_sort(was.content, node.content)
      and result.held_by(id) == @last_bytes(store, id)
  }

  var entries = Map<NodeId, Entry>()
  for id, node in store.nodes {
    invariant @lists(store, entries)
    invariant every other, _ in store.nodes {
      _rest.has(other) or entries.has(other) or not @saved.is_named(other)
    }

    place = @former_places.get(id) else node.place
    if Int(id) >= @first_new_id or (place is none and id != root) { continue }
    entries[id] = Entry { content: node.content, place, is_read_only: node.is_read_only }
  }

  for id, content in @lost {
    invariant @lists(store, entries)
    invariant every other: NodeId {
      _rest.has(other) or entries.has(other) or not @saved.is_named(other)
    }

    entries[id] = Entry { content, place: @former_places[id] }
  }

  store.rebuilt(entries, @saved)
}

// Whether each of some entries is a saved one, in its saved place, with what it last held.
spec fn Journal.lists(self, store: Store, entries: Map<NodeId, Entry>) -> Bool {
  every id, entry in entries {
    @saved.is_named(id)
      and @saved.nodes.get(id) is some(was)
      and entry.place == was.place
      and entry.is_read_only == was.is_read_only
      and is_same_sort(entry.content, was.content)
      and entry.content == (@lost.get(id) else store.nodes.get(id)?.content)
  }
}
