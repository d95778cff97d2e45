// What a run has saved, held as its differences from the run's store.
import ./journal { Journal }
import ./store { Effect, NodeId, Splice, Store }
import ./undo { Undo }

// Which names, and which of each file's bytes, are there after a power cut.
pub type SurvivingNames = saved | latest
pub type SurvivingBytes = saved | torn | latest

pub type Disk {
  journal: Journal,
  // A file is only here if it's been written since its bytes were saved.
  undos: Map<NodeId, Undo> = Map(),
}

// Saves all of a store.
pub fn Disk.new(store: Store) -> Disk { Disk { journal: Journal.new(store) } }

// Takes note of an effect that's about to be applied.
pub fn Disk.observe(edit self, store: Store, effect: Effect) {
  @journal.observe(store, effect)
  match effect {
    :add(addition) => if addition.content.size() > 0 {
      @undos[NodeId(store.next_id + addition.below.size)] = Undo.new([])
    }
    :splice(splice) => {
      latest = store.bytes_of(splice.file)
      @undos.get_or_insert_by(splice.file, () => Undo.new(latest)).observe(latest, splice)
    }
    :remove(ids) => for id in ids { @observe_removal(store, id) }
    :move(_, to) => if store.at(to) is some(replaced) { @observe_removal(store, replaced) }
    :leave(_) => {}
  }
}

fn Disk.observe_removal(edit self, store: Store, id: NodeId) {
  if store.node(id).open_count == 0 { @forget_unless_lost(id) }
}

// Takes note that one of a file's handles is about to be closed.
pub fn Disk.observe_close(edit self, store: Store, file: NodeId) {
  node = store.node(file)
  if node.place is not none or node.open_count > 1 { return }
  @journal.observe_end(store, file)
  @forget_unless_lost(file)
}

// Once the store has freed a file, its saved bytes only matter if its name could come back.
fn Disk.forget_unless_lost(edit self, id: NodeId) {
  if not @journal.lost.has(id) { @undos.swap_remove(id) }
}

// Saves a file's bytes, or if it's a folder that has changed, every name.
pub fn Disk.sync(edit self, store: Store, id: NodeId) {
  if store.node(id).content is :file(_) {
    @undos.swap_remove(id)
  } else if @journal.has_changed(id) {
    for lost, _ in @journal.lost { @undos.swap_remove(lost) }
    @journal = Journal.new(store)
  }
}

// Returns what a power cut would leave of a store.
pub fn Disk.survivor(self, store: Store, names: SurvivingNames, bytes: SurvivingBytes) -> Store {
  var left = match names {
    :saved => @journal.restored(store)
    :latest => Journal.new(store).restored(store)
  }

  for file, undo in @undos {
    if not left.nodes.has(file) { continue }
    held = match bytes {
      :saved => undo.saved(left.bytes_of(file))
      :torn => undo.torn(left.bytes_of(file))
      :latest => continue
    }

    effect = Effect.splice(Splice { file, size: held.size, bytes: held })
    if left.refusal(effect) is not none { panic("a file that was written can be written again") }
    left.apply(effect)
  }

  left
}
