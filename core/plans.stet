// Turns each request into the effect that it would have, without changing anything.
import ./lookup { follow }
import ./reasons { Reason }
import ./store { Addition, Content, Effect, NodeId, Place, Splice, Store }

// Plans a new entry, along with any folders above it that are missing. It returns none if a folder
// is wanted and is already there.
pub fn add_with_parents(store: Store, path: Str, take content: Content) -> Effect? fails Reason {
  gap = match follow(store, path, if content is :folder { :follow } else { :keep }) {
    :missing(gap) => gap
    :found(id) if content is :folder and store.node(id).content is :folder => return none
    :found(_) => fail :exists
  }

  // Like `mkdir -p`, this doesn't make what a dangling link points to.
  if gap.is_link_target { fail :exists }

  // There's no going back up from a folder that isn't there.
  if gap.below.has("..") { fail :missing }
  if gap.below.last() == "." and content is not :folder { fail :is_folder }
  :add(Addition { place: gap.place, below: gap.below.filter(name => name != "."), content })
}

// A link's target needn't exist, but it has to be a path.
pub fn link_to(target: Str) -> Content fails Reason {
  if target.is_empty() or target.has('\0') { fail :invalid }
  :link(target)
}

// Plans a new entry in a folder that exists. A link at its path isn't followed, even if it dangles.
pub fn add(store: Store, path: Str, take content: Content) -> Effect fails Reason {
  slot = lookup.slot(store, path) else fail :exists
  if slot.occupant is not none { fail :exists }
  if slot.wants_folder and content is not :folder { fail :missing }
  :add(Addition { place: slot.place, content })
}

// Plans to create or overwrite the file that a path leads to. A dangling link gets its target made.
pub fn write(store: Store, path: Str, bytes: [u8]) -> Effect fails Reason {
  match follow(store, path) {
    :found(file) => :splice(Splice { file, size: bytes.size, bytes: copy bytes })
    :missing(gap) => {
      if not gap.below.is_empty() { fail :missing }
      :add(Addition { place: gap.place, content: :file(copy bytes) })
    }
  }
}

// Plans to remove a file or a link.
pub fn remove(store: Store, path: Str) -> Effect fails Reason {
  id = named_entry(store, path)
  if store.node(id).content is :folder { fail :is_folder }
  :remove([id])
}

pub fn remove_folder(store: Store, path: Str) -> Effect fails Reason {
  id = named_entry(store, path)
  if store.node(id).content is not :folder { fail :not_folder }
  if not store.node(id).children.is_empty() { fail :not_empty }
  :remove([id])
}

pub fn remove_tree(store: Store, path: Str) -> Effect fails Reason {
  :remove(store.subtree(named_entry(store, path)))
}

// Returns none if both paths name the same entry.
pub fn rename(store: Store, from: Str, to: Str) -> Effect? fails Reason {
  id = named_entry(store, from)
  target = lookup.slot(store, to) else fail :invalid
  if target.wants_folder and store.node(id).content is not :folder { fail :not_folder }
  if target.occupant == id { return none }

  // A folder that was moved into itself would be cut off from the root.
  if store.is_within(target.place.folder, id) { fail :invalid }
  :move(id, target.place)
}

// Returns the entry that a path's last name belongs to, which may be a link.
fn named_entry(store: Store, path: Str) -> NodeId fails Reason {
  slot = lookup.slot(store, path) else fail :invalid
  id = slot.occupant else fail :missing
  if slot.wants_folder and store.node(id).content is not :folder { fail :not_folder }
  id
}

// How to open a file. Any handle can read, and all but those opened with `read` can write.
pub type OpenMode =
  // The file has to exist.
  | read
  | update
  // The file is made if it's missing. `create` also empties one that exists.
  | open_or_create
  | create
  // Nothing may have the name yet, not even a dangling link.
  | create_new

// The file to open is at `place` once the effect has been applied.
pub data OpenPlan { place: Place, effect: Effect? }

pub fn open(store: Store, path: Str, mode: OpenMode) -> OpenPlan fails Reason {
  match follow(store, path, if mode == :create_new { :keep } else { :follow }) {
    :found(file) => {
      node = store.node(file)
      if mode == :create_new { fail :exists }
      if node.content is :folder { fail :is_folder }
      if mode != :read and node.is_read_only { fail :read_only }
      effect: Effect? = if mode == :create { :splice(Splice { file, size: 0 }) } else { none }
      OpenPlan { place: store.place_of(file), effect }
    }
    :missing(gap) => {
      if mode is :read | :update or not gap.below.is_empty() { fail :missing }
      OpenPlan { place: gap.place, effect: :add(Addition { place: gap.place, content: :file([]) }) }
    }
  }
}

// Returns none if there are no bytes, since the file doesn't grow to reach such a write.
pub fn write_at(store: Store, file: NodeId, at: Size, bytes: [u8]) -> Effect? fails Reason {
  if bytes.is_empty() { return none }

  // No quota is larger than the largest Size.
  end = Size.of(at + bytes.size) else fail :full
  :splice(Splice { file, size: max(end, store.bytes_of(file).size), at, bytes: copy bytes })
}
