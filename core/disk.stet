// What a run has saved, held as its differences from the run's store.
import ./journal { Journal }
import ./paths { Address }
import ./store {
  Effect, NodeId, Splice, Store, follows, follows_close, is_same_sort, up_undoes_down,
}
import ./undo { Undo }

// Which names, and which of each file's bytes, are there after a power cut.
pub type SurvivingNames = saved | latest
pub type SurvivingBytes = saved | torn | latest

pub type Disk {
  journal: Journal,
  // A file is only here if it's been written since its bytes were saved.
  undos: Map<NodeId, Undo> = Map(),
}

// Whether a disk has all that a store lacks of what's saved, and no undo for a file that's gone.
pub spec fn Disk.fits(self, store: Store) -> Bool {
  @journal.fits(store)
    and every file, undo in @undos { @knows(store, file) and undo.fits(@last_bytes(store, file)) }
}

// Whether an entry is in a store, or could come back.
spec fn Disk.knows(self, store: Store, id: NodeId) -> Bool {
  store.nodes.has(id) or @journal.lost.has(id)
}

// The store as it was when names were last saved.
pub spec fn Disk.saved_names(self) -> Store { @journal.saved }

pub spec fn Disk.last_bytes(self, store: Store, file: NodeId) -> [u8] {
  @journal.last_bytes(store, file)
}

pub spec fn Disk.saved_bytes(self, store: Store, file: NodeId) -> [u8] {
  if @undos.get(file) is some(undo) { undo.original } else { @last_bytes(store, file) }
}

// Whether a file has been written since its bytes were saved.
pub spec fn Disk.is_unsaved(self, file: NodeId) -> Bool { @undos.has(file) }

// Whether a real path has the entry that it had when names were saved, or none as it did then, and
// any file there hasn't been written since its bytes were saved.
pub spec fn Disk.is_settled(self, store: Store, names: [Text]) -> Bool {
  @saved_names().entry(names) == store.entry(names)
    and if store.entry(names) is some(id) { not @is_unsaved(id) }
}

// Whether each file, apart from any that was synced, has the saved bytes that it had. One that
// wasn't there before had none.
pub spec fn Disk.keeps_saved_bytes(
  self,
  store: Store,
  earlier: Disk,
  before: Store,
  synced: NodeId?,
) -> Bool {
  every file: NodeId {
    if @knows(store, file) and file != synced {
      @saved_bytes(store, file) == earlier.saved_bytes(before, file)
    }
  }
}

// Whether just a file's bytes have been saved, or just the names for a folder that had changed.
pub spec fn Disk.has_synced(self, store: Store, id: NodeId, earlier: Disk) -> Bool {
  if store.nodes.get(id)?.content is some(:file(bytes)) {
    @saved_bytes(store, id) == bytes
      and not @is_unsaved(id)
      and @keeps_saved_bytes(store, earlier, store, synced: id)
      and identical(@saved_names(), earlier.saved_names())
  } else if earlier.journal.has_changed(id) {
    identical(@saved_names(), store) and @keeps_saved_bytes(store, earlier, store, synced: none)
  } else {
    identical(self, earlier)
  }
}

// Saves all of a store.
pub fn Disk.new(store: Store) -> Disk {
  claim result.fits(store) and identical(result.saved_names(), store)
  claim every file: NodeId {
    not result.is_unsaved(file) and result.saved_bytes(store, file) == store.held_by(file)
  }

  Disk { journal: Journal.new(store) }
}

// Takes note of an effect that's about to be applied.
pub fn Disk.observe(edit self, store: Store, effect: Effect) {
  proved require @fits(store) and store.refusal(effect) is none
  claim identical(@saved_names(), (old self).saved_names())
  claim every after: Store {
    if follows(effect, store, after) { @fits(after) }
  }

  claim every after: Store {
    if follows(effect, store, after) { @keeps_saved_bytes(after, old self, store, synced: none) }
  }

  claim every id, _ in store.nodes {
    if @is_unsaved(id) {
      (old self).is_unsaved(id) or (effect is :splice(splice) and splice.file == id)
    }
  }

  claim every after: Store {
    every address: Address {
      if follows(effect, store, after) and (old self).is_settled(store, address.names) {
        @is_settled(after, address.names)
          or (store.may_change(effect, address.names)
            and (effect is :splice(_) or after.entry(address.names) != store.entry(address.names)))
      }
    }
  } by {
    if store.entry(address.names) is some(id) { up_undoes_down(store, address.names, id) }
  }

  @journal.observe(store, effect)
  match effect {
    :add(addition) => if addition.content.size() > 0 {
      @undos[NodeId(store.next_id + addition.below.size)] = Undo.new([])
    }
    :splice(splice) => {
      latest = store.bytes_of(splice.file)
      @undos.get_or_insert_by(splice.file, () => Undo.new(latest)).observe(latest, splice)
    }
    :replace(file, bytes) => {
      @observe_removal(store, file)
      if bytes.size > 0 { @undos[NodeId(store.next_id)] = Undo.new([]) }
    }
    :remove(ids) => for done, id in ids {
      invariant every file: NodeId {
        if ids[..done].has(file) and store.frees(effect, file) and not @journal.lost.has(file) {
          not @undos.has(file)
        } else {
          identical(@undos.get(file), (old @undos).get(file))
        }
      }

      @observe_removal(store, id)
    }
    :move(_, to) => if store.at(to) is some(replaced) { @observe_removal(store, replaced) }
    :leave(_) => {}
  }
}

fn Disk.observe_removal(edit self, store: Store, id: NodeId) {
  if store.node(id).open_count == 0 { @forget_unless_lost(id) }
}

// Takes note that one of a file's handles is about to be closed.
pub fn Disk.observe_close(edit self, store: Store, file: NodeId) {
  proved require @fits(store) and store.nodes.get(file) is some(held) and held.open_count > 0
  claim identical(@saved_names(), (old self).saved_names())
  claim every after: Store {
    if follows_close(file, store, after) { @fits(after) }
  }

  claim every after: Store {
    if follows_close(file, store, after) {
      @keeps_saved_bytes(after, old self, store, synced: none)
    }
  }

  claim every id: NodeId {
    if @is_unsaved(id) { (old self).is_unsaved(id) }
  }

  node = store.node(file)
  if node.place is not none or node.open_count > 1 { return }
  @journal.observe_end(store, file)
  @forget_unless_lost(file)
}

// Once the store has freed a file, its saved bytes only matter if its name could come back.
fn Disk.forget_unless_lost(edit self, id: NodeId) {
  if not @journal.lost.has(id) { @undos.swap_remove(id) }
}

// Saves a file's bytes, or if it's a folder that has changed, every name.
pub fn Disk.sync(edit self, store: Store, id: NodeId) {
  proved require @fits(store)
  claim @fits(store)
  claim @has_synced(store, id, old self)
  claim every file: NodeId {
    if @is_unsaved(file) { (old self).is_unsaved(file) }
  }

  if store.node(id).content is :file(_) {
    @undos.swap_remove(id)
  } else if @journal.has_changed(id) {
    for lost, _ in @journal.lost {
      invariant every file: NodeId {
        if @journal.lost.has(file) and not _rest.has(file) {
          not @undos.has(file)
        } else {
          identical(@undos.get(file), (old @undos).get(file))
        }
      }

      @undos.swap_remove(lost)
    }

    @journal = Journal.new(store)
  }
}

// Whether a store has the same entries at the same paths as another, apart from the files' bytes.
spec fn has_layout(left: Store, layout: Store) -> Bool {
  (every address: Address { left.entry(address.names) == layout.entry(address.names) })
    and every id, node in left.nodes {
      layout.nodes.get(id) is some(was)
        and node.place == was.place
        and node.is_read_only == was.is_read_only
        and is_same_sort(was.content, node.content)
    }
}

// Whether what's left has these names, and nothing open.
pub spec fn Disk.has_names(self, store: Store, names: SurvivingNames, left: Store) -> Bool {
  left.handles.is_empty() and has_layout(left, if names == :saved { @saved_names() } else { store })
}

// Whether a file that's left has these bytes. This doesn't say how an unsaved one is torn.
pub spec fn Disk.has_bytes(
  self,
  store: Store,
  bytes: SurvivingBytes,
  left: Store,
  file: NodeId,
) -> Bool {
  match bytes {
    :saved => left.held_by(file) == @saved_bytes(store, file)
    :torn => @is_unsaved(file) or left.held_by(file) == @last_bytes(store, file)
    :latest => left.held_by(file) == @last_bytes(store, file)
  }
}

// Returns what a power cut would leave of a store.
pub fn Disk.survivor(self, store: Store, names: SurvivingNames, bytes: SurvivingBytes) -> Store {
  proved require @fits(store)
  claim @has_names(store, names, result)
  claim every file, _ in result.nodes { @has_bytes(store, bytes, result, file) }

  var left = match names {
    :saved => @journal.restored(store)
    :latest => Journal.new(store).restored(store)
  }

  for file, undo in @undos {
    invariant @has_names(store, names, left)
    invariant every id, _ in left.nodes {
      if @undos.has(id) and not _rest.has(id) {
        @has_bytes(store, bytes, left, id)
      } else {
        left.held_by(id) == @last_bytes(store, id)
      }
    }

    if not left.nodes.has(file) { continue }
    held = match bytes {
      :saved => undo.saved(left.bytes_of(file))
      :torn => undo.torn(left.bytes_of(file))
      :latest => continue
    }

    overwrite(edit left, file, held)
  }

  left
}

fn overwrite(edit store: Store, file: NodeId, take bytes: List<u8>) {
  claim store.held_by(file) == old bytes and identical(store.handles, old store.handles)
  claim every other: NodeId {
    other == file or store.held_by(other) == (old store).held_by(other)
  }

  claim every id: NodeId { store.nodes.has(id) == (old store).nodes.has(id) }
  claim has_layout(store, old store)

  effect = Effect.splice(Splice { file, size: bytes.size, bytes })
  if store.refusal(effect) is not none { panic("a file that was written can be written again") }
  store.apply(effect)
}
