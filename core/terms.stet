// Terms for claims about what a store holds, and what a change to it leaves as it was. None of this
// is compiled.
part of store

pub spec fn Store.ids(self) -> [NodeId] { @nodes.entry_list().map(entry => entry.key) }

pub spec fn Store.bytes_in_files(self) -> Int {
  @nodes.values().sum(node => if node.content is :file(bytes) { bytes.size } else { 0 })
}

// A file's bytes. Anything else has none.
pub spec fn Store.held_by(self, id: NodeId) -> [u8] {
  if @nodes.get(id) is some(node) and node.content is :file(bytes) { bytes } else { [] }
}

// Whether two entries hold the same thing, apart from a file's bytes.
pub spec fn is_same_sort(a: Content, b: Content) -> Bool {
  a == b or (a is :file(_) and b is :file(_))
}

// Each read-only entry still has the same name in the same folder, and holds the same things.
spec fn keeps_read_only(before: Map<NodeId, Node>, after: Map<NodeId, Node>) -> Bool {
  every id, was in before {
    if was.is_read_only {
      after.get(id) is some(now)
        and now.is_read_only
        and now.place == was.place
        and now.content == was.content
        and identical(now.children, was.children)
    }
  }
}

pub spec fn Store.keeps_read_only_of(self, earlier: Store) -> Bool {
  keeps_read_only(earlier.nodes, @nodes)
}

spec fn keeps_last_paths(before: Map<NodeId, Node>, after: Map<NodeId, Node>) -> Bool {
  every id, was in before {
    if was.last_path is not none and after.get(id) is some(now) { now.last_path == was.last_path }
  }
}

spec fn keeps_open_files(before: Map<NodeId, Node>, after: Map<NodeId, Node>) -> Bool {
  every id, was in before {
    if was.open_count > 0 {
      after.get(id) is some(now) and now.content == was.content and now.open_count == was.open_count
    }
  }
}

// Whether each entry that's in both has the same content, and is no more or less read-only.
spec fn keeps_looks(before: Map<NodeId, Node>, after: Map<NodeId, Node>) -> Bool {
  every id, _ in after {
    if before.has(id) { look_alike(before.get(id), after.get(id)) }
  }
}

// Whether all entries but one are there or not as they were, and in the same places.
spec fn keeps_places_but(id: NodeId, before: Store, after: Store) -> Bool {
  after.next_id == before.next_id and every other: NodeId {
    other == id
      or (after.nodes.has(other) == before.nodes.has(other)
        and after.place(other) == before.place(other))
  }
}
