// What's at each real path, for claims to speak of. Here a real path is the list of names that
// leads down to it from the root, with no link followed. None of this is compiled.
part of store

// The entry that some names lead down to.
pub spec fn Store.entry(self, names: [Text]) -> NodeId? { entry_by(@nodes, names) }

// Whether some names are a place's real path, whether or not an entry is there.
pub spec fn Store.leads_to(self, names: [Text], place: Place) -> Bool {
  ends_at(@nodes, names, place)
}

// Whether an entry has lost its name, and is only kept because it's open.
pub spec fn Store.is_deleted(self, id: NodeId) -> Bool {
  id != root and @nodes.get(id) is some(node) and node.place is none
}

// Whether two trees differ at a real path: only one has an entry there, or the two entries differ.
pub spec fn differ_at(before: Store, after: Store, names: [Text]) -> Bool {
  match (before.entry(names), after.entry(names)) {
    (none, none) => false
    (some(was), some(now)) => not look_alike(before.nodes.get(was), after.nodes.get(now))
    else => true
  }
}

pub spec fn look_the_same(before: Store, after: Store) -> Bool {
  every address: Address { not differ_at(before, after, address.names) }
}

spec fn look_alike(a: Node?, b: Node?) -> Bool {
  a?.content == b?.content and a?.is_read_only == b?.is_read_only
}

spec fn entry_by(nodes: Map<NodeId, Node>, names: [Text]) -> NodeId? {
  name = names.last() else return root
  child_of(nodes, try entry_by(nodes, names[..names.size - 1]), name)
}

spec fn child_of(nodes: Map<NodeId, Node>, folder: NodeId, name: Text) -> NodeId? {
  (try nodes.get(folder)).children.get(name)
}

spec fn ends_at(nodes: Map<NodeId, Node>, names: [Text], place: Place) -> Bool {
  names.size > 0
    and names[names.size - 1] == place.name
    and entry_by(nodes, names[..names.size - 1]) == place.folder
}

// Going down to an entry, and going up from it, meet the same names.
pub proof fn up_undoes_down(store: Store, names: [Text], id: NodeId) {
  require store.entry(names) == id

  claim store.nodes.has(id)
  claim (id == root) == names.is_empty()
  claim if store.nodes[id].place is some(place) { store.leads_to(names, place) } else { id == root }
}

// So no two entries have paths that are spelled alike.
pub proof fn has_only_names(store: Store, names: [Text]) {
  require store.entry(names) is not none

  claim every name in names { paths.is_one_step(name) }

  if names.size > 0 {
    has_only_names(store, names[..names.size - 1])
    if store.entry(names) is some(id) { up_undoes_down(store, names, id) }
  }
}

// Nothing is below a name that's missing.
pub proof fn has_folders_above(store: Store, names: [Text], depth: Int) {
  require 0 <= depth <= names.size

  claim if store.entry(names) is not none { store.entry(names[..depth]) is not none }

  if depth < names.size { has_folders_above(store, names[..names.size - 1], depth) }
}
