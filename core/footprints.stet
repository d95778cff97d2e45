// Which real paths an effect changes, and the proof that it changes no others. None of this is
// compiled.
part of store

// Whether an effect is made at a real path. A move is made at its two ends.
pub spec fn Store.is_target(self, effect: Effect, names: [Text]) -> Bool {
  match effect {
    :add(addition) => any count in 0..=addition.below.size { @is_on_chain(names, addition, count) }
    :splice(splice) => @entry(names) == splice.file
    :replace(file, _) => @entry(names) == file
    :remove(ids) => @entry(names) is some(id) and ids.has(id)
    :move(id, to) => @entry(names) == id or @leads_to(names, to)
    :leave(_) => false
  }
}

// Whether some names are the real path of an addition's place, followed by the first `count` of the
// names below it.
pub spec fn Store.is_on_chain(self, names: [Text], addition: Addition, count: Int) -> Bool {
  decreases count

  if count <= 0 { return @leads_to(names, addition.place) }
  names.size > 0
    and addition.below.get(count - 1) == names[names.size - 1]
    and @is_on_chain(names[..names.size - 1], addition, count - 1)
}

// Whether an effect may change a real path. Only a move changes any but its targets, since it takes
// along what's below them.
pub spec fn Store.may_change(self, effect: Effect, names: [Text]) -> Bool {
  if effect is :move(_, _) {
    any depth in 0..=names.size { @is_target(effect, names[..depth]) }
  } else {
    @is_target(effect, names)
  }
}

// Whether each real path that an effect may not change still has the entry that it had.
spec fn stays_within(effect: Effect, before: Store, after: Store) -> Bool {
  every address: Address {
    after.entry(address.names) == before.entry(address.names)
      or before.may_change(effect, address.names)
  }
}

// Whether a real path has the entry that it had, unchanged, or none as it did.
pub spec fn is_left_alone(before: Store, after: Store, names: [Text]) -> Bool {
  after.entry(names) == before.entry(names) and not differ_at(before, after, names)
}

// Whether each real path has the same entry in both, or none in either.
spec fn has_same_entries(before: Map<NodeId, Node>, after: Map<NodeId, Node>) -> Bool {
  every address: Address {
    entry_by(after, address.names) == entry_by(before, address.names)
  }
}

// Whether each folder has the same names for the same entries, apart from at these places.
spec fn relinks_only(
  before: Map<NodeId, Node>,
  after: Map<NodeId, Node>,
  a: Place?,
  b: Place?,
) -> Bool {
  every folder: NodeId {
    every name: Text {
      is_place(a, folder, name)
        or is_place(b, folder, name)
        or child_of(after, folder, name) == child_of(before, folder, name)
    }
  }
}

spec fn is_place(place: Place?, folder: NodeId, name: Text) -> Bool {
  place is some(known) and known.folder == folder and known.name == name
}

spec fn is_leaf(nodes: Map<NodeId, Node>, entry: NodeId?) -> Bool {
  if entry is some(id) and nodes.get(id) is some(node) { node.children.is_empty() } else { true }
}

// To add or remove an entry that has nothing in it only changes its own path.
proof fn leaf_has_one_path(
  before: Map<NodeId, Node>,
  after: Map<NodeId, Node>,
  place: Place,
  names: [Text],
) {
  require relinks_only(before, after, place, place)
  require is_leaf(before, entry_at(before, place)) and entry_at(before, place) != place.folder
  require is_leaf(after, entry_at(after, place))

  claim entry_by(after, names)
    == if ends_at(before, names, place) { entry_at(after, place) } else { entry_by(before, names) }

  if names.size > 0 {
    leaf_has_one_path(before, after, place, names[..names.size - 1])
  }
}

// An entry that has nothing in it is no longer at its path once it's unlinked, and others stay.
proof fn unlinked_leaf_has_no_path(
  before: Store,
  after: Map<NodeId, Node>,
  id: NodeId,
  names: [Text],
) {
  require is_leaf(before.nodes, id)
    and relinks_only(before.nodes, after, before.place(id), before.place(id))
  require before.place(id) is some(lost) and entry_at(after, lost) is none

  claim entry_by(after, names) == if before.entry(names) == id { none } else { before.entry(names) }

  // Only the path of the place that it lost can have changed.
  if before.place(id) is some(place) { leaf_has_one_path(before.nodes, after, place, names) }
}

// A path that doesn't go through either end of a move leads where it did.
proof fn move_stays_within(before: Store, after: Store, id: NodeId, to: Place) {
  require relinks_only(before.nodes, after.nodes, before.place(id), to)

  claim stays_within(:move(id, to), before, after)

  prove every address: Address {
    after.entry(address.names) == before.entry(address.names)
      or before.may_change(:move(id, to), address.names)
  } by {
    move_has_two_ends(before, after, id, to, address.names)
  }
}

proof fn move_has_two_ends(before: Store, after: Store, id: NodeId, to: Place, names: [Text]) {
  require relinks_only(before.nodes, after.nodes, before.place(id), to)

  claim after.entry(names) == before.entry(names) or before.may_change(:move(id, to), names)

  if names.size > 0 {
    above = names[..names.size - 1]
    move_has_two_ends(before, after, id, to, above)
    prove if before.entry(above) == after.entry(above)
        and before.entry(names) != after.entry(names) {
      before.is_target(:move(id, to), names)
    }
  }
}
