// What's at each real path, for claims to speak of. Here a real path is the list of names that
// leads down to it from the root, with no link followed. None of this is compiled.
part of store

// The entry that some names lead down to.
pub spec fn Store.entry(self, names: [Text]) -> NodeId? { entry_by(@nodes, names) }

// Whether some names are a place's real path, whether or not an entry is there.
pub spec fn Store.leads_to(self, names: [Text], place: Place) -> Bool {
  ends_at(@nodes, names, place)
}

spec fn entry_by(nodes: Map<NodeId, Node>, names: [Text]) -> NodeId? {
  name = names.last() else return root
  child_of(nodes, try entry_by(nodes, names[..names.size - 1]), name)
}

spec fn child_of(nodes: Map<NodeId, Node>, folder: NodeId, name: Text) -> NodeId? {
  (try nodes.get(folder)).children.get(name)
}

spec fn ends_at(nodes: Map<NodeId, Node>, names: [Text], place: Place) -> Bool {
  names.size > 0
    and names[names.size - 1] == place.name
    and entry_by(nodes, names[..names.size - 1]) == place.folder
}

// Going down to an entry, and going up from it, meet the same names.
pub proof fn up_undoes_down(store: Store, names: [Text], id: NodeId) {
  require store.entry(names) == id

  claim store.nodes.has(id)
  claim (id == root) == names.is_empty()
  claim if store.nodes[id].place is some(place) { store.leads_to(names, place) } else { id == root }
}

// So no two entries have paths that are spelled alike.
pub proof fn has_only_names(store: Store, names: [Text]) {
  require store.entry(names) is not none

  claim every name in names { paths.is_name(name) }

  if names.size > 0 {
    has_only_names(store, names[..names.size - 1])
    prove paths.is_name(names[names.size - 1])
  }
}
