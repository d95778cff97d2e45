// Terms for claims about what a store holds, and what a change to it leaves as it was. None of this
// is compiled.
part of store

pub spec fn Store.ids(self) -> [NodeId] { @nodes.entry_list().map(entry => entry.key) }

pub spec fn Store.bytes_in_files(self) -> Int {
  @nodes.values().sum(node => if node.content is :file(bytes) { bytes.size } else { 0 })
}

// A file's bytes. Anything else has none.
pub spec fn Store.held_by(self, id: NodeId) -> [u8] {
  if @nodes.get(id) is some(node) and node.content is :file(bytes) { bytes } else { [] }
}

// Each read-only entry still has the same name in the same folder, and holds the same things.
spec fn keeps_read_only(before: Map<NodeId, Node>, after: Map<NodeId, Node>) -> Bool {
  every id, was in before {
    if was.is_read_only {
      after.get(id) is some(now)
        and now.is_read_only
        and now.place == was.place
        and now.content == was.content
        and identical(now.children, was.children)
    }
  }
}

pub spec fn Store.keeps_read_only_of(self, earlier: Store) -> Bool {
  keeps_read_only(earlier.nodes, @nodes)
}

spec fn keeps_last_paths(before: Map<NodeId, Node>, after: Map<NodeId, Node>) -> Bool {
  every id, was in before {
    if was.last_path is not none and after.get(id) is some(now) { now.last_path == was.last_path }
  }
}

spec fn keeps_open_files(before: Map<NodeId, Node>, after: Map<NodeId, Node>) -> Bool {
  every id, was in before {
    if was.open_count > 0 {
      after.get(id) is some(now) and now.content == was.content and now.open_count == was.open_count
    }
  }
}
