// Turns each request into the effect that it would have, without changing anything.
import ./lookup { Gap, Slot, follow }
import ./paths { Address, spelled }
import ./reasons { Reason }
import ./store { Addition, Content, Effect, NodeId, Opening, Place, Splice, Store }

// `links` are those on the way to what the request changes.
pub data Plan { effect: Effect, links: List<Text> }

// Returns the real paths that an effect would change. For a move they're its two ends, and a
// deleted file has none.
pub fn touched_by(store: Store, effect: Effect) -> List<Text> {
  claim every address: Address {
    if store.is_target(effect, address.names) {
      any path in result { path.bytes == spelled(address.names) }
    }
  }

  match effect {
    :add(addition) => {
      var touched: List<Text> = [store.path_to(addition.place)]
      for at, name in addition.below {
        invariant touched.size == at + 1
        invariant every count, path in touched {
          every address: Address {
            if store.is_on_chain(address.names, addition, count) {
              path.bytes == spelled(address.names)
            }
          }
        }

        touched.push("{touched[at]}/{name}")
      }

      touched
    }
    :splice(splice) => paths_of(store, splice.file)
    :replace(file, _) => paths_of(store, file)
    :remove(ids) => ids.map(id => store.path_to(store.place_or_panic(id)))
    :move(id, to) => [store.path_to(store.place_or_panic(id)), store.path_to(to)]
    :leave(_) => []
  }
}

fn paths_of(store: Store, id: NodeId) -> List<Text> {
  if lookup.real_path(store, id) is some(path) { [path] } else { [] }
}

// Plans a new entry, along with any folders above it that are missing. If a folder is wanted, it
// may be there already.
pub fn add_with_parents(store: Store, path: Str, take content: Content) -> Plan fails Reason {
  bare_path = paths.without_end_slashes(path)
  route = follow(store, bare_path, if content is :folder { :follow } else { :keep })
  gap = match route.end {
    :missing(gap) => gap
    :found(id) if content is :folder and store.node(id).content is :folder => {
      return Plan { effect: :leave(id), links: route.links }
    }
    :found(_) => fail :exists
  }

  // Like `mkdir -p`, this doesn't make what a dangling link points to.
  if gap.is_link_target { fail :exists }
  below = gap.names_below()
  wants_folder = path.ends_with("/") or gap.below.last() == "."
  if wants_folder and content is not :folder { fail :is_folder }
  Plan { effect: :add(Addition { place: gap.place, below, content }), links: route.links }
}

// A link's target needn't exist, but it has to be a path.
pub fn link_to(target: Str) -> Content fails Reason {
  if target.is_empty() or target.has('\0') { fail :invalid }
  :link(target)
}

// Plans a new entry in a folder that exists. A link at its path isn't followed, even if it dangles.
pub fn add(store: Store, path: Str, take content: Content) -> Plan fails Reason {
  slot = lookup.slot(store, path) else fail :exists
  if slot.occupant is not none { fail :exists }
  if slot.wants_folder and content is not :folder { fail :missing }
  Plan { effect: :add(Addition { place: slot.place, content }), links: slot.links }
}

// Plans to create or overwrite the file that a path leads to. A dangling link gets its target made.
pub fn write(store: Store, path: Str, bytes: [u8]) -> Plan fails Reason {
  route = follow(store, path)
  effect: Effect = match route.end {
    :found(file) =>
      :splice(Splice { file, size: bytes.size, bytes: copy bytes, empties_first: true })
    :missing(gap) => new_file(gap, bytes)
  }

  Plan { effect, links: route.links }
}

// Plans a new file with another's bytes, where `write` would put one.
pub fn copy_file(store: Store, source: NodeId, to: Str) -> Plan fails Reason {
  claim if succeeds {
    store.place_of_new(result.effect) == follow(store, to).end.place(store)
  }

  claim if succeeds {
    result.effect.new_bytes() is some(new) and new == store.held_by(source)
  }

  claim if succeeds { not store.removes(result.effect, source) }

  route = follow(store, to)
  bytes = store.bytes_of(source)
  effect: Effect = match route.end {
    :found(file) if file == source => fail :invalid
    :found(file) => :replace(file, copy bytes)
    :missing(gap) => new_file(gap, bytes)
  }

  Plan { effect, links: route.links }
}

fn new_file(gap: Gap, bytes: [u8]) -> Effect fails Reason {
  if not gap.below.is_empty() { fail :missing }
  :add(Addition { place: gap.place, content: :file(copy bytes) })
}

// Plans to remove a file or a link.
pub fn remove(store: Store, path: Str) -> Plan fails Reason {
  slot = lookup.slot(store, path) else fail :is_folder
  id = entry_in(store, slot)
  if store.node(id).content is :folder { fail :is_folder }
  Plan { effect: :remove([id]), links: slot.links }
}

pub fn remove_folder(store: Store, path: Str) -> Plan fails Reason {
  slot = lookup.slot(store, path) else fail :invalid
  id = entry_in(store, slot)
  if store.node(id).content is not :folder { fail :not_folder }
  if not store.node(id).children.is_empty() { fail :not_empty }
  Plan { effect: :remove([id]), links: slot.links }
}

pub fn remove_tree(store: Store, path: Str) -> Plan fails Reason {
  slot = lookup.slot(store, path) else fail :invalid
  Plan { effect: :remove(store.subtree(entry_in(store, slot))), links: slot.links }
}

pub fn rename(store: Store, from: Str, to: Str) -> Plan fails Reason {
  (some(source), some(target)) =
    (lookup.slot(store, from), lookup.slot(store, to)) else fail :invalid
  id = entry_in(store, source)
  if target.wants_folder and store.node(id).content is not :folder { fail :not_folder }
  effect: Effect = if target.occupant == id { :leave(id) } else { :move(id, target.place) }
  Plan { effect, links: Set.of(source.links + target.links).keys() }
}

// Returns the entry that has a slot's name, which may be a link.
fn entry_in(store: Store, slot: Slot) -> NodeId fails Reason {
  id = slot.occupant else fail :missing
  if slot.wants_folder and store.node(id).content is not :folder { fail :not_folder }
  id
}

// How to open a file. Any handle can read, and all but those opened with `read` can write.
pub type OpenMode =
  // The file has to exist.
  | read
  | update
  // The file is made if it's missing. `create` also empties one that exists.
  | open_or_create
  | create
  // Nothing may have the name yet, not even a dangling link.
  | create_new

// Also returns where the file to open will be, once the plan has been carried out.
pub fn open(store: Store, path: Str, mode: OpenMode) -> (Plan, Place) fails Reason {
  route = follow(store, path, if mode == :create_new { :keep } else { :follow })
  match route.end {
    :found(file) => {
      node = store.node(file)
      if mode == :create_new { fail :exists }
      if node.content is :folder { fail :is_folder }
      if mode != :read and node.is_read_only { fail :read_only }
      effect: Effect = if mode == :create {
        :splice(Splice { file, size: 0 })
      } else {
        :leave(file)
      }

      (Plan { effect, links: route.links }, store.place_or_panic(file))
    }
    :missing(gap) => {
      if mode is :read | :update or not gap.below.is_empty() { fail :missing }
      effect = Effect.add(Addition { place: gap.place, content: :file([]) })
      (Plan { effect, links: route.links }, gap.place)
    }
  }
}

pub fn write_at(store: Store, opening: Opening, at: Size, bytes: [u8]) -> Plan fails Reason {
  // A file doesn't grow to reach a write of no bytes.
  if bytes.is_empty() {
    return Plan { effect: :leave(opening.file), links: opening.links }
  }

  // No quota is larger than the largest Size.
  end = Size.of(at + bytes.size) else fail :full
  size = max(end, store.bytes_of(opening.file).size)
  splice = Splice { file: opening.file, size, at, bytes: copy bytes }
  Plan { effect: :splice(splice), links: opening.links }
}

pub fn resize(opening: Opening, size: Size) -> Plan {
  Plan { effect: :splice(Splice { file: opening.file, size }), links: opening.links }
}
