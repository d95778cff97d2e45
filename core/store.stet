// Holds a tree's entries by id, and keeps its books. It never interprets a path.
//
// A change is described as an Effect. `refusal` says whether it may happen, and `apply` can't fail,
// so no change is ever half made. Each of those three has a part of its own.

part effects, refusals, applying, rebuilding

// These parts are only for claims and proofs.
part terms, addresses, ranks, footprints, transitions, new_files

import ./paths { Address, is_too_long, spelled }
import ./reasons { Reason }

pub type NodeId = distinct Int

// Two runs give out the same numbers, so a handle also says how it was opened. Handles are ordered
// by their numbers.
pub type Handle { number: Int, path: Text, can_write: Bool }

Handle is Ordered

Handle is Shown {
  fn text(self) -> Text { "{@number}" }
}

pub const root = NodeId(0)

// A name in a folder, which needn't be in use.
pub data Place { folder: NodeId, name: Text } where paths.is_name(name)

pub type Content = folder | file(List<u8>) | link(Text)

pub fn Content.size(self) -> Size {
  if self is :file(bytes) { bytes.size } else { 0 }
}

// Only the root, and a deleted file that's still open, have no place.
pub data Node {
  content: Content,
  place: Place?,
  // The real path that a deleted file had when it lost its name.
  last_path: Text? = none,
  children: Map<Text, NodeId> = Map(),
  is_read_only: Bool = false,
  open_count: Size = 0,
  // The most bytes that a file has held since it last gave back its spare memory.
  peak_size: Size = 0,
}

// What a handle refers to, the path that its caller opened, and the links on that path.
pub data Opening { file: NodeId, can_write: Bool, path: Text, links: List<Text> }

pub type Store {
  pub readonly nodes: Map<NodeId, Node>,
  pub readonly next_id: Int,
  pub readonly handles: Map<Handle, Opening> = Map(),
  next_handle: Int = 1,
  pub readonly used: Size,
  ranks: ProofOnly<List<Rank>> = proof_only([Rank { value: 0 }]),
}
  // Used space is the bytes in the files that are kept, and those are the named and the open ones.
  claim @used == @nodes.values().sum(node => node.content.size())
  claim every id, node in @nodes { id == root or node.place is not none or node.open_count > 0 }
  claim every id, node in @nodes {
    node.open_count == @handles.values().count(opening => opening.file == id)
  }
  claim every _, opening in @handles {
    @nodes.get(opening.file) is some(node) and node.content is :file(_)
  }
  claim @nodes.get(root) is some(top) and top.content is :folder and top.place is none
  // No id or handle is given out twice.
  claim every id, _ in @nodes { 0 <= Int(id) < @next_id }
  claim every handle, _ in @handles { handle.number < @next_handle }
  // Another run's handle can only be found here if it was opened in the same way.
  claim every handle, opening in @handles {
    handle.path == opening.path and handle.can_write == opening.can_write
  }
  // A folder and its entries agree about each name.
  claim every id, node in @nodes {
    if node.place is some(place) { entry_at(@nodes, place) == id }
  }
  claim every folder, parent in @nodes {
    every name, id in parent.children {
      parent.content is :folder
        and @nodes.get(id) is some(node)
        and node.place is some(place)
        and place.folder == folder
        and place.name == name
    }
  }
  // No name is longer than a disk allows.
  claim every _, node in @nodes {
    if node.place is some(place) { place.name.size <= 255 }
  }
  // An entry ranks above its folder, so going up from any name ends, at the root.
  claim @ranks.size == @next_id and is_ranked(@nodes, @ranks)
  // A read-only entry is never a deleted one, and never changes.
  claim every id, node in @nodes {
    if node.is_read_only { id == root or node.place is not none }
  }
  claim every method { keeps_read_only(old @nodes, @nodes) }
  // Just the deleted files have a last path, and it never changes.
  claim every id, node in @nodes {
    (node.last_path is not none) == (id != root and node.place is none)
  }
  claim every method { keeps_last_paths(old @nodes, @nodes) }

pub fn Store.new() -> Store {
  var nodes = Map<NodeId, Node>()
  nodes[root] = Node { content: :folder, place: none }
  Store { nodes, next_id: 1, used: 0 }
}

pub fn Store.node(self, id: NodeId) -> read Node { @nodes[id] }

// Returns the bytes of a file that's known to be one, as an open file is.
pub fn Store.bytes_of(self, file: NodeId) -> [u8] {
  :file(bytes) = @nodes[file].content else panic("only a file has bytes")
  bytes
}

pub fn Store.at(self, place: Place) -> NodeId? { entry_at(@nodes, place) }

fn entry_at(nodes: Map<NodeId, Node>, place: Place) -> NodeId? {
  (try nodes.get(place.folder)).children.get(place.name)
}

// An entry's place, for claims. The root, a deleted file and an unknown id have none.
pub spec fn Store.place(self, id: NodeId) -> Place? { (try @nodes.get(id)).place }

// Returns the place of an entry that's known to have one.
pub fn Store.place_or_panic(self, id: NodeId) -> Place {
  @nodes[id].place else panic("the entry is neither the root nor deleted")
}

// Returns the real path of a name, whether or not it's in use.
pub fn Store.path_to(self, place: Place) -> Text {
  claim every address: Address {
    if @leads_to(address.names, place) { result.bytes == spelled(address.names) }
  }

  var names: List<Str> = [place.name], at = place.folder
  while @node(at).place is some(above) {
    invariant every address: Address {
      if @leads_to(address.names, place) {
        names.size <= address.names.size
          and @entry(address.names[..address.names.size - names.size]) == at
          and every i in 0..names.size { names[i] == address.names[address.names.size - 1 - i] }
      }
    }

    decreases @rank(at)

    names.push(above.name)
    at = above.folder
  }

  "/{names.reversed().join("/")}"
}

// Returns an entry and everything below it, with each folder after its contents.
pub fn Store.subtree(self, top: NodeId) -> List<NodeId> {
  var found = List<NodeId>(), pending: List<NodeId> = [top]
  while pending.pop() is some(id) {
    found.push(id)
    for _, child in @nodes[id].children { pending.push(child) }
  }

  found.reversed()
}

pub fn Store.make_read_only(edit self, id: NodeId) {
  require id == root or @nodes[id].place is not none

  @nodes[id].is_read_only = true
}

// A handle's number is never used again, so a stale one can't reach another file.
pub fn Store.open(edit self, take opening: Opening) -> Handle {
  require @nodes[opening.file].content is :file(_)
  claim look_the_same(old self, self) and has_same_entries(old @nodes, @nodes)
  claim follows(:leave(old opening.file), old self, self)

  handle = Handle { number: @next_handle, path: opening.path, can_write: opening.can_write }
  @next_handle += 1
  @nodes[opening.file].open_count += 1
  @handles[handle] = opening
  handle
}

pub fn Store.close(edit self, handle: Handle) {
  claim look_the_same(old self, self) and has_same_entries(old @nodes, @nodes)
  claim (old @handles).get(handle) is some(closed) and follows_close(closed.file, old self, self)

  opening = @handles.swap_remove(handle) else panic("only an open handle is closed")
  @nodes[opening.file].open_count -= 1
  free_if_unused(edit @nodes, edit @used, opening.file)
  prove relinks_only(old @nodes, @nodes, none, none)
}

fn free_if_unused(edit nodes: Map<NodeId, Node>, edit used: Size, id: NodeId) {
  if nodes[id].place is not none or nodes[id].open_count > 0 { return }
  used -= nodes[id].content.size()
  nodes.swap_remove(id)
}
