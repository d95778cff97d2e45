// Holds a tree's entries by id, and keeps its books. It never interprets a path.
//
// A change is described as an Effect. `refusal` says whether it may happen, and `apply` can't fail,
// so no change is ever half made.

part addresses, footprints, ranks, rebuilding

import ./paths { Address, spelled }
import ./reasons { Reason }

pub type NodeId = distinct Int

// Two runs give out the same numbers, so a handle also says how it was opened. Handles are ordered
// by their numbers.
pub type Handle { number: Int, path: Text, can_write: Bool }

Handle is Ordered

Handle is Shown {
  fn text(self) -> Text { "{@number}" }
}

pub const root = NodeId(0)

// A name in a folder, which needn't be in use.
pub data Place { folder: NodeId, name: Text } where paths.is_name(name)

pub type Content = folder | file(List<u8>) | link(Text)

pub fn Content.size(self) -> Size {
  if self is :file(bytes) { bytes.size } else { 0 }
}

// Only the root, and a deleted file that's still open, have no place.
pub data Node {
  content: Content,
  place: Place?,
  // The real path that a deleted file had when it lost its name.
  last_path: Text? = none,
  children: Map<Text, NodeId> = Map(),
  is_read_only: Bool = false,
  open_count: Size = 0,
  // The most bytes that a file has held since it last gave back its spare memory.
  peak_size: Size = 0,
}

// What a handle refers to, the path that its caller opened, and the links on that path.
pub data Opening { file: NodeId, can_write: Bool, path: Text, links: List<Text> }

// A new entry. It goes at `place`, or if there are names `below`, at the end of a chain of new
// folders that starts there.
pub data Addition { place: Place, below: List<Text> = [], content: Content }

// A change to a file, which is first cut or padded with zeros to `size`, and then has `bytes`
// written at the offset `at`.
pub data Splice {
  file: NodeId,
  size: Size,
  at: Size = 0,
  bytes: List<u8> = [],
  // Whether the file is emptied before that. All its bytes are then new, so only a power cut can
  // tell.
  empties_first: Bool = false,
} where at + bytes.size <= size and (not empties_first or bytes.size == size)

// Whether `after` is `before` at another size, with some bytes at an offset and zeros in any gap.
pub spec fn is_spliced(before: [u8], after: [u8], size: Int, at: Int, bytes: [u8]) -> Bool {
  after.size == size and every index, byte in after {
    byte == if at <= index < at + bytes.size { bytes[index - at] } else { before.get(index) else 0 }
  }
}

pub type Effect =
  | add(Addition)
  | splice(Splice)
  // A file is deleted, and a new one with these bytes takes its name.
  | replace(NodeId, List<u8>)
  // A folder is listed after everything in it.
  | remove(List<NodeId>)
  // This replaces whatever has the new name.
  | move(NodeId, Place)
  // The entry is already as it should be.
  | leave(NodeId)

pub type Store {
  pub readonly nodes: Map<NodeId, Node>,
  pub readonly next_id: Int,
  pub readonly handles: Map<Handle, Opening> = Map(),
  next_handle: Int = 1,
  pub readonly used: Size,
  ranks: ProofOnly<List<Rank>> = proof_only([Rank { value: 0 }]),
}
  // Used space is the bytes in the files that are kept, and those are the named and the open ones.
  claim @used == @nodes.values().sum(node => node.content.size())
  claim every id, node in @nodes { id == root or node.place is not none or node.open_count > 0 }
  claim every id, node in @nodes {
    node.open_count == @handles.values().count(opening => opening.file == id)
  }
  claim every _, opening in @handles {
    @nodes.get(opening.file) is some(node) and node.content is :file(_)
  }
  claim @nodes.get(root) is some(top) and top.content is :folder and top.place is none
  // No id or handle is given out twice.
  claim every id, _ in @nodes { 0 <= Int(id) < @next_id }
  claim every handle, _ in @handles { handle.number < @next_handle }
  // Another run's handle can only be found here if it was opened in the same way.
  claim every handle, opening in @handles {
    handle.path == opening.path and handle.can_write == opening.can_write
  }
  // A folder and its entries agree about each name.
  claim every id, node in @nodes {
    if node.place is some(place) { entry_at(@nodes, place) == id }
  }
  claim every folder, parent in @nodes {
    every name, id in parent.children {
      parent.content is :folder
        and @nodes.get(id) is some(node)
        and node.place is some(place)
        and place.folder == folder
        and place.name == name
    }
  }
  // No name is longer than a disk allows.
  claim every _, node in @nodes {
    if node.place is some(place) { place.name.size <= 255 }
  }
  // An entry ranks above its folder, so going up from any name ends, at the root.
  claim @ranks.size == @next_id and is_ranked(@nodes, @ranks)
  // A read-only entry is never a deleted one, and never changes.
  claim every id, node in @nodes {
    if node.is_read_only { id == root or node.place is not none }
  }
  claim every method { keeps_read_only(old @nodes, @nodes) }
  // Just the deleted files have a last path, and it never changes.
  claim every id, node in @nodes {
    (node.last_path is not none) == (id != root and node.place is none)
  }
  claim every method { keeps_last_paths(old @nodes, @nodes) }

// Each read-only entry still has the same name in the same folder, and holds the same things.
spec fn keeps_read_only(before: Map<NodeId, Node>, after: Map<NodeId, Node>) -> Bool {
  every id, was in before {
    if was.is_read_only {
      after.get(id) is some(now)
        and now.is_read_only
        and now.place == was.place
        and now.content == was.content
        and identical(now.children, was.children)
    }
  }
}

pub spec fn Store.keeps_read_only_of(self, earlier: Store) -> Bool {
  keeps_read_only(earlier.nodes, @nodes)
}

spec fn keeps_last_paths(before: Map<NodeId, Node>, after: Map<NodeId, Node>) -> Bool {
  every id, was in before {
    if was.last_path is not none and after.get(id) is some(now) { now.last_path == was.last_path }
  }
}

spec fn keeps_open_files(before: Map<NodeId, Node>, after: Map<NodeId, Node>) -> Bool {
  every id, was in before {
    if was.open_count > 0 {
      after.get(id) is some(now) and now.content == was.content and now.open_count == was.open_count
    }
  }
}

fn entry_at(nodes: Map<NodeId, Node>, place: Place) -> NodeId? {
  (try nodes.get(place.folder)).children.get(place.name)
}

pub fn Store.new() -> Store {
  var nodes = Map<NodeId, Node>()
  nodes[root] = Node { content: :folder, place: none }
  Store { nodes, next_id: 1, used: 0 }
}

pub fn Store.make_read_only(edit self, id: NodeId) {
  require id == root or @nodes[id].place is not none

  @nodes[id].is_read_only = true
}

pub fn Store.node(self, id: NodeId) -> read Node { @nodes[id] }

pub spec fn Store.ids(self) -> [NodeId] { @nodes.entry_list().map(entry => entry.key) }

pub fn Store.at(self, place: Place) -> NodeId? { entry_at(@nodes, place) }

pub fn Store.place_of(self, id: NodeId) -> Place {
  @nodes[id].place else panic("the entry is neither the root nor deleted")
}

// Returns the real path of a name, whether or not it's in use.
pub fn Store.path_to(self, place: Place) -> Text {
  claim every address: Address {
    if @leads_to(address.names, place) { result.bytes == spelled(address.names) }
  }

  var names: List<Str> = [place.name], at = place.folder
  while @node(at).place is some(above) {
    invariant every address: Address {
      if @leads_to(address.names, place) {
        names.size <= address.names.size
          and @entry(address.names[..address.names.size - names.size]) == at
          and every i in 0..names.size { names[i] == address.names[address.names.size - 1 - i] }
      }
    }

    decreases @rank(at)

    names.push(above.name)
    at = above.folder
  }

  "/{names.reversed().join("/")}"
}

// Returns an entry and everything below it, with each folder after its contents.
pub fn Store.subtree(self, top: NodeId) -> List<NodeId> {
  var found = List<NodeId>(), pending: List<NodeId> = [top]
  while pending.pop() is some(id) {
    found.push(id)
    for _, child in @nodes[id].children { pending.push(child) }
  }

  found.reversed()
}

// Whether an entry is `top` or is somewhere below it.
fn Store.is_within(self, id: NodeId, top: NodeId) -> Bool {
  claim result == lies_within(@nodes, @ranks, id, top)
  claim terminates

  var at = id
  while at != top {
    invariant lies_within(@nodes, @ranks, at, top) == lies_within(@nodes, @ranks, id, top)
    decreases @rank(at)

    at = @nodes.get(at)?.place?.folder else return false
  }

  true
}

// Returns why an effect can't be applied, or none if it can. Claims call this, so it can't panic,
// and says `:missing` for an unknown id, which only a bug in a plan could give it.
pub fn Store.refusal(self, effect: Effect) -> Reason? {
  match effect {
    :add(addition) => @refusal_to_add(addition)
    :splice(splice) => @refusal_to_splice(splice)
    :replace(file, _) => @refusal_to_replace(file)
    :remove(ids) => if ids.any(id => @is_pinned(id)) { :read_only } else { none }
    :move(id, to) => @refusal_to_move(id, to)
    :leave(_) => none
  }
}

// Whether an entry has to keep its name, because it or its folder is read-only.
fn Store.is_pinned(self, id: NodeId) -> Bool {
  node = @nodes.get(id) else return false
  place = node.place else return node.is_read_only
  node.is_read_only or (@nodes.get(place.folder) is some(folder) and folder.is_read_only)
}

fn Store.refusal_to_add(self, addition: Addition) -> Reason? {
  if addition.below.any(name => paths.is_too_long(name)) { return :name_too_long }
  @refusal_to_name(addition.place)
}

fn Store.refusal_to_move(self, id: NodeId, to: Place) -> Reason? {
  node = @nodes.get(id) else return :missing

  // A folder that was moved into itself would be cut off from the root.
  if @is_within(to.folder, id) { return :invalid }
  if paths.is_too_long(to.name) { return :name_too_long }
  if @is_pinned(id) { return :read_only }
  replaced = @at(to) else return @refusal_to_name(to)
  target = @nodes.get(replaced) else return :missing
  if replaced == id { return :exists }
  if @is_pinned(replaced) { return :read_only }
  if node.content is :folder and target.content is not :folder { return :not_folder }
  if node.content is not :folder and target.content is :folder { return :is_folder }
  if target.children.is_empty() { none } else { :not_empty }
}

fn Store.refusal_to_splice(self, splice: Splice) -> Reason? {
  node = @nodes.get(splice.file) else return :missing
  if node.content is not :file(_) { return :is_folder }
  if node.is_read_only { :read_only } else { none }
}

fn Store.refusal_to_replace(self, file: NodeId) -> Reason? {
  node = @nodes.get(file) else return :missing
  if node.content is not :file(_) { return :is_folder }
  if @is_pinned(file) { :read_only } else { none }
}

fn Store.refusal_to_name(self, place: Place) -> Reason? {
  folder = @nodes.get(place.folder) else return :missing
  if folder.content is not :folder { return :not_folder }
  if folder.children.has(place.name) { return :exists }
  if paths.is_too_long(place.name) { return :name_too_long }
  if folder.is_read_only { :read_only } else { none }
}

// Returns the free space that an effect needs. Whether there's that much is for a run to say.
pub fn Store.space_for(self, effect: Effect) -> Size {
  proved require @refusal(effect) is none

  match effect {
    :add(addition) => addition.content.size()
    :splice(splice) => max(splice.size - @bytes_of(splice.file).size, 0)
    // A file that's open keeps its space until it's closed.
    :replace(file, bytes) if @nodes[file].open_count > 0 => bytes.size
    :replace(file, bytes) => max(bytes.size - @bytes_of(file).size, 0)
    :remove(_) | :move(_, _) | :leave(_) => 0
  }
}

pub fn Store.apply(edit self, take effect: Effect) {
  proved require @refusal(effect) is none
  claim @used <= old @used + (old self).space_for(old effect)

  // An open file keeps its handles and its bytes, even if it's deleted, moved or replaced.
  claim identical(@handles, old @handles)
  claim if old effect is not :splice(_) { keeps_open_files(old @nodes, @nodes) }

  claim if old effect is :splice(splice) {
    is_spliced(
      (old self).held_by(splice.file),
      @held_by(splice.file),
      splice.size,
      splice.at,
      splice.bytes,
    )
  }

  claim follows(old effect, old self, self)
  claim if old effect is :splice(_) { has_same_entries(old @nodes, @nodes) }

  claim if (old effect).new_bytes() is some(bytes) {
    (old self).place_of_new(old effect) is some(place)
      and gains_only_file(place, bytes, old self, self)
  }

  // No real path changes, other than those that the effect is about.
  claim every address: Address {
    if differ_at(old self, self, address.names) { (old self).may_change(old effect, address.names) }
  }

  match take effect {
    :add(addition) => @add(addition)
    :splice(splice) => @splice(splice)
    :replace(file, bytes) => @replace(file, bytes)
    :remove(ids) => @remove(ids)
    :move(id, to) => @move(id, to)
    :leave(_) => {}
  }
}

fn Store.remove(edit self, ids: List<NodeId>) {
  proved require every id in ids { not @is_pinned(id) }
  claim @used <= old @used
  claim keeps_open_files(old @nodes, @nodes) and keeps_looks(old @nodes, @nodes)
  claim stays_within(:remove(ids), old self, self)
  claim moves_only(:remove(ids), old self, self)

  for done, id in ids {
    invariant every other: NodeId {
      if (old @nodes).get(other) is some(was) {
        @nodes.has(other) != (ids[..done].has(other) and was.open_count == 0)
          and (@place(other) == was.place or ids[..done].has(other))
          and (@nodes.get(other) is none or @nodes[other].open_count == was.open_count)
      } else {
        not @nodes.has(other)
      }
    }

    // Each unlink leaves the rest free to go, and keeps the rules that the whole removal has to.
    invariant every other in ids { not @is_pinned(other) }
    invariant @used <= old @used
    invariant keeps_read_only(old @nodes, @nodes)
    invariant keeps_open_files(old @nodes, @nodes)
    invariant keeps_looks(old @nodes, @nodes)
    invariant keeps_last_paths(old @nodes, @nodes)
    invariant stays_within(:remove(ids), old self, self)

    @unlink(id)
  }
}

fn Store.move(edit self, id: NodeId, to: Place) {
  proved require @refusal_to_move(id, to) is none
  claim @used <= old @used
  claim keeps_open_files(old @nodes, @nodes) and keeps_looks(old @nodes, @nodes)
  claim stays_within(:move(id, to), old self, self)
  claim moves_only(:move(id, to), old self, self)

  if @at(to) is some(replaced) {
    @unlink(replaced)
    proof unlinking_puts_nothing_within(old @nodes, @nodes, @ranks, to.folder, id)
    prove relinks_only(old @nodes, @nodes, to, to) and (old self).place(id) == @place(id)
  }

  @relocate(id, to)
  proof move_stays_within(old self, self, id, to)
}

fn Store.replace(edit self, file: NodeId, take bytes: List<u8>) {
  proved require @refusal_to_replace(file) is none
  claim @used <= old @used + (old self).space_for(:replace(file, old bytes))
  claim keeps_open_files(old @nodes, @nodes) and keeps_looks(old @nodes, @nodes)
  claim stays_within(:replace(file, old bytes), old self, self)
  claim moves_only(:replace(file, old bytes), old self, self)
  claim adds_only_file(old bytes, old self, self)
  claim (old self).place(file) is some(taken) and adds_at(taken, old self, self)

  place = @place_of(file)
  @unlink(file)
  spec between = self
  prove every address: Address {
    if between.leads_to(address.names, place) { (old self).entry(address.names) == file }
  }

  @add(Addition { place, content: :file(bytes) })
}

fn Store.add(edit self, take addition: Addition) {
  proved require @refusal_to_add(addition) is none
  claim @used == old @used + (old addition).content.size()
  claim keeps_open_files(old @nodes, @nodes) and keeps_looks(old @nodes, @nodes)
  claim stays_within(:add(old addition), old self, self)
  claim moves_only(:add(old addition), old self, self)
  claim adds_only(old addition, old self, self)
  claim if (old addition).below.is_empty() { adds_at(old addition.place, old self, self) }

  Addition { place, below, content } = take addition
  var next = place
  for count, name in below {
    invariant @refusal_to_name(next) is none and @used == old @used
    invariant keeps_read_only(old @nodes, @nodes)
    invariant keeps_open_files(old @nodes, @nodes)
    invariant keeps_looks(old @nodes, @nodes) and every id, _ in old @nodes { @nodes.has(id) }
    invariant keeps_last_paths(old @nodes, @nodes)
    invariant stays_within(:add(old addition), old self, self)
    invariant moves_only(:add(old addition), old self, self)
    invariant @next_id == old @next_id + count
    invariant count > 0 or next == old addition.place
    invariant every id, node in @nodes { (old @nodes).has(id) or node.content is :folder }
    invariant every address: Address {
      if @leads_to(address.names, next) {
        (old self).is_on_chain(address.names, old addition, count)
      }
    }

    spec earlier = self
    spec previous = next
    next = Place { folder: @insert(next, :folder), name }
    prove every address: Address {
      if @leads_to(address.names, next) {
        (old self).is_on_chain(address.names, old addition, count + 1)
      }
    } by {
      spec above = Address { names: address.names[..address.names.size - 1] }
      if earlier.entry(above.names) is some(other) { up_undoes_down(earlier, above.names, other) }
      prove earlier.leads_to(above.names, previous)
      prove (old self).is_on_chain(above.names, old addition, count)
    }
  }

  _ = @insert(next, content)
}

fn Store.insert(edit self, place: Place, take content: Content) -> NodeId {
  proved require @refusal_to_name(place) is none
  claim every address: Address {
    entry_by(@nodes, address.names)
      == if ends_at(old @nodes, address.names, place) {
        result
      } else {
        entry_by(old @nodes, address.names)
      }
  } by {
    leaf_has_one_path(old @nodes, @nodes, place, address.names)
  }

  id = NodeId(@next_id)
  @next_id += 1
  @ranks = proof_only(@ranks + [Rank { value: rank_of(@ranks, place.folder) + 1 }])
  @used += content.size()
  @nodes[place.folder].children[place.name] = id
  @nodes[id] = Node { peak_size: content.size(), content, place }
  id
}

fn Store.splice(edit self, splice: Splice) {
  proved require @refusal_to_splice(splice) is none
  claim has_same_entries(old @nodes, @nodes)
  claim is_spliced(
    (old self).held_by(splice.file),
    @held_by(splice.file),
    splice.size,
    splice.at,
    splice.bytes,
  )

  edit node = @nodes[splice.file]
  :file(bytes) = edit node.content else panic("only a file is spliced")
  @used += splice.size - bytes.size
  node.peak_size = max(node.peak_size, splice.size)
  bytes.truncate(splice.size)
  bytes.grow_to(splice.size, 0)
  bytes[splice.at..splice.at + splice.bytes.size].copy_from(splice.bytes)

  // Giving memory back copies the file, so that waits until more than half of it is gone.
  if bytes.size < node.peak_size / 2 {
    bytes.shrink_to_fit()
    node.peak_size = bytes.size
  }
}

fn Store.unlink(edit self, id: NodeId) {
  require @nodes[id].children.is_empty()
  proved require not @is_pinned(id)
  claim relinks_only(old @nodes, @nodes, (old self).place(id), (old self).place(id))
  claim every address: Address {
    if (old self).place(id) is some(lost)
        and (old self).leads_to(address.names, lost)
        and @nodes.has(id) {
      @nodes[id].last_path is some(path) and path.bytes == spelled(address.names)
    }
  }

  claim keeps_open_files(old @nodes, @nodes) and keeps_looks(old @nodes, @nodes)
  claim every address: Address {
    entry_by(@nodes, address.names)
      == if entry_by(old @nodes, address.names) == id {
        none
      } else {
        entry_by(old @nodes, address.names)
      }
  } by {
    unlinked_leaf_has_no_path(old self, @nodes, id, address.names)
  }

  claim keeps_places_but(id, old self, self) and @nodes.has(id) == ((old @nodes)[id].open_count > 0)
  claim @used == old @used - if @nodes.has(id) { 0 } else { (old @nodes)[id].content.size() }

  place = @place_of(id)
  last_path: Text? = if @nodes[id].open_count > 0 { @path_to(place) } else { none }
  @nodes[place.folder].children.swap_remove(place.name)
  edit node = @nodes[id]
  node.place = none
  node.last_path = last_path
  free_if_unused(edit @nodes, edit @used, id)
  prove relinks_only(old @nodes, @nodes, place, place) and entry_at(@nodes, place) is none
  prove every other, now in @nodes {
    other == id or ((old @nodes).get(other) is some(was) and now.place == was.place)
  }
}

fn free_if_unused(edit nodes: Map<NodeId, Node>, edit used: Size, id: NodeId) {
  if nodes[id].place is not none or nodes[id].open_count > 0 { return }
  used -= nodes[id].content.size()
  nodes.swap_remove(id)
}

fn Store.relocate(edit self, id: NodeId, to: Place) {
  proved require @refusal_to_name(to) is none and not @is_pinned(id)
  proved require not lies_within(@nodes, @ranks, to.folder, id)
  claim keeps_places_but(id, old self, self) and @nodes.has(id) and @used == old @used
  claim relinks_only(old @nodes, @nodes, (old self).place(id), to)
  claim keeps_open_files(old @nodes, @nodes) and keeps_looks(old @nodes, @nodes)

  @ranks = proof_only(raised(@nodes, @ranks, id, rank_of(@ranks, to.folder) + 1))
  from = @place_of(id)
  @nodes[from.folder].children.swap_remove(from.name)
  @nodes[to.folder].children[to.name] = id
  @nodes[id].place = to
}

// A handle's number is never used again, so a stale one can't reach another file.
pub fn Store.open(edit self, take opening: Opening) -> Handle {
  require @nodes[opening.file].content is :file(_)
  claim look_the_same(old self, self) and has_same_entries(old @nodes, @nodes)
  claim follows(:leave(old opening.file), old self, self)

  handle = Handle { number: @next_handle, path: opening.path, can_write: opening.can_write }
  @next_handle += 1
  @nodes[opening.file].open_count += 1
  @handles[handle] = opening
  handle
}

pub fn Store.close(edit self, handle: Handle) {
  claim look_the_same(old self, self) and has_same_entries(old @nodes, @nodes)
  claim (old @handles).get(handle) is some(closed) and follows_close(closed.file, old self, self)

  opening = @handles.swap_remove(handle) else panic("only an open handle is closed")
  @nodes[opening.file].open_count -= 1
  free_if_unused(edit @nodes, edit @used, opening.file)
  prove relinks_only(old @nodes, @nodes, none, none)
}

pub spec fn Store.bytes_in_files(self) -> Int {
  @nodes.values().sum(node => if node.content is :file(bytes) { bytes.size } else { 0 })
}

// A file's bytes. Anything else has none.
pub spec fn Store.held_by(self, id: NodeId) -> [u8] {
  if @nodes.get(id) is some(node) and node.content is :file(bytes) { bytes } else { [] }
}

// Returns the bytes of a file that's known to be one, as an open file is.
pub fn Store.bytes_of(self, file: NodeId) -> [u8] {
  :file(bytes) = @nodes[file].content else panic("only a file has bytes")
  bytes
}
