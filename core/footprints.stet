// Which real paths an effect changes, and the proof that it changes no others. None of this is
// compiled.
part of store

// Whether an effect is made at a real path. A move is made at its two ends.
pub spec fn Store.is_target(self, effect: Effect, names: [Text]) -> Bool {
  match effect {
    :add(addition) => any count in 0..=addition.below.size { @is_on_chain(names, addition, count) }
    :splice(splice) => @entry(names) == splice.file
    :replace(file, _) => @entry(names) == file
    :remove(ids) => @entry(names) is some(id) and ids.has(id)
    :move(id, to) => @entry(names) == id or @leads_to(names, to)
    :leave(_) => false
  }
}

// Whether some names are the real path of an addition's place, followed by the first `count` of the
// names below it.
pub spec fn Store.is_on_chain(self, names: [Text], addition: Addition, count: Int) -> Bool {
  decreases count

  if count <= 0 { return @leads_to(names, addition.place) }
  names.size > 0
    and addition.below.get(count - 1) == names[names.size - 1]
    and @is_on_chain(names[..names.size - 1], addition, count - 1)
}

// Whether an effect may change a real path. Only a move changes any but its targets, since it takes
// along what's below them.
pub spec fn Store.may_change(self, effect: Effect, names: [Text]) -> Bool {
  if effect is :move(_, _) {
    any depth in 0..=names.size { @is_target(effect, names[..depth]) }
  } else {
    @is_target(effect, names)
  }
}

// Whether each real path that an effect may not change still has the entry that it had.
spec fn stays_within(effect: Effect, before: Store, after: Store) -> Bool {
  every address: Address {
    after.entry(address.names) == before.entry(address.names)
      or before.may_change(effect, address.names)
  }
}

// Whether an effect takes an entry's name away.
pub spec fn Store.removes(self, effect: Effect, id: NodeId) -> Bool {
  (effect is :remove(ids) and ids.has(id))
    or (effect is :move(_, to) and @at(to) == id)
    or (effect is :replace(file, _) and file == id)
}

// Whether an effect takes an entry from its place.
pub spec fn Store.displaces(self, effect: Effect, id: NodeId) -> Bool {
  @removes(effect, id) or (effect is :move(moved, _) and moved == id)
}

// Whether an effect leaves an entry with neither a name nor a handle.
pub spec fn Store.frees(self, effect: Effect, id: NodeId) -> Bool {
  @removes(effect, id) and @nodes.get(id)?.open_count == 0
}

// Whether just the entries that an effect frees are gone, only those that it displaces have left
// their places, and any others are new.
spec fn moves_only(effect: Effect, before: Store, after: Store) -> Bool {
  before.next_id <= after.next_id and every id: NodeId {
    if before.nodes.has(id) {
      after.nodes.has(id) != before.frees(effect, id)
        and (after.place(id) == before.place(id) or before.displaces(effect, id))
    } else {
      not after.nodes.has(id) or Int(id) >= before.next_id
    }
  }
}

// Whether all entries but one are there or not as they were, and in the same places.
spec fn keeps_places_but(id: NodeId, before: Store, after: Store) -> Bool {
  after.next_id == before.next_id and every other: NodeId {
    other == id
      or (after.nodes.has(other) == before.nodes.has(other)
        and after.place(other) == before.place(other))
  }
}

// Whether the last new entry has an addition's content, and the others are folders.
spec fn adds_only(addition: Addition, before: Store, after: Store) -> Bool {
  after.next_id == before.next_id + addition.below.size + 1 and every id: NodeId {
    if Int(id) == after.next_id - 1 {
      after.nodes.get(id)?.content == addition.content
    } else {
      before.nodes.has(id) or not after.nodes.has(id) or after.nodes[id].content is :folder
    }
  }
}

// Whether the only new entry is a file with these bytes.
spec fn adds_only_file(bytes: [u8], before: Store, after: Store) -> Bool {
  new = NodeId(before.next_id)
  after.next_id == before.next_id + 1
    and after.nodes.get(new) is some(node)
    and node.content is :file(held)
    and held == bytes
}

// Where an effect puts its new entry, if it makes just one.
pub spec fn Store.place_of_new(self, effect: Effect) -> Place? {
  match effect {
    :add(addition) if addition.below.is_empty() => addition.place
    :replace(file, _) => @place(file)
    else => none
  }
}

// The bytes of the file that an effect makes, if that's all that it makes.
pub spec fn Effect.new_bytes(self) -> [u8]? {
  match self {
    :add(Addition { below, content: :file(bytes), .. }) if below.is_empty() => bytes
    :replace(_, bytes) => bytes
    else => none
  }
}

// Whether a place has a new, writable file with just these bytes, and each other real path has what
// it had.
pub spec fn gains_only_file(place: Place, bytes: [u8], before: Store, after: Store) -> Bool {
  adds_at(place, before, after)
    and adds_only_file(bytes, before, after)
    and every address: Address {
      before.leads_to(address.names, place) or is_left_alone(before, after, address.names)
    }
}

// Whether a real path has the entry that it had, unchanged, or none as it did.
pub spec fn is_left_alone(before: Store, after: Store, names: [Text]) -> Bool {
  after.entry(names) == before.entry(names) and not differ_at(before, after, names)
}

// Whether the first new entry is at a place, and is writable.
spec fn adds_at(place: Place, before: Store, after: Store) -> Bool {
  new = NodeId(before.next_id)
  after.at(place) == new and after.nodes.get(new)?.is_read_only == false
}

// Whether `after` is what an effect makes of `before`, for code that's shown the effect beforehand.
pub spec fn follows(effect: Effect, before: Store, after: Store) -> Bool {
  stays_within(effect, before, after) and follows_by_id(effect, before, after) and match effect {
    :add(addition) => adds_only(addition, before, after)
    :splice(splice) => after.next_id == before.next_id
      and is_spliced(
        before.held_by(splice.file),
        after.held_by(splice.file),
        splice.size,
        splice.at,
        splice.bytes,
      )
    :replace(_, bytes) => adds_only_file(bytes, before, after)
    :remove(_) | :move(_, _) | :leave(_) => after.next_id == before.next_id
  }
}

// Whether each entry that an effect doesn't free is still what it was, apart from what it moves or
// splices.
pub spec fn follows_by_id(effect: Effect, before: Store, after: Store) -> Bool {
  moves_only(effect, before, after) and every id, now in after.nodes {
    if before.nodes.get(id) is some(was) {
      now.is_read_only == was.is_read_only
        and is_same_sort(was.content, now.content)
        and (now.content == was.content or (effect is :splice(splice) and splice.file == id))
    }
  }
}

// Whether each real path has the same entry in both, or none in either.
spec fn has_same_entries(before: Map<NodeId, Node>, after: Map<NodeId, Node>) -> Bool {
  every address: Address {
    entry_by(after, address.names) == entry_by(before, address.names)
  }
}

// Whether each entry that's in both has the same content, and is no more or less read-only.
spec fn keeps_looks(before: Map<NodeId, Node>, after: Map<NodeId, Node>) -> Bool {
  every id, _ in after {
    if before.has(id) { look_alike(before.get(id), after.get(id)) }
  }
}

// Whether each folder has the same names for the same entries, apart from at these places.
spec fn relinks_only(
  before: Map<NodeId, Node>,
  after: Map<NodeId, Node>,
  a: Place?,
  b: Place?,
) -> Bool {
  every folder: NodeId {
    every name: Text {
      is_place(a, folder, name)
        or is_place(b, folder, name)
        or child_of(after, folder, name) == child_of(before, folder, name)
    }
  }
}

spec fn is_place(place: Place?, folder: NodeId, name: Text) -> Bool {
  place is some(known) and known.folder == folder and known.name == name
}

spec fn is_leaf(nodes: Map<NodeId, Node>, entry: NodeId?) -> Bool {
  if entry is some(id) and nodes.get(id) is some(node) { node.children.is_empty() } else { true }
}

// To add or remove an entry that has nothing in it only changes its own path.
proof fn leaf_has_one_path(
  before: Map<NodeId, Node>,
  after: Map<NodeId, Node>,
  place: Place,
  names: [Text],
) {
  require relinks_only(before, after, place, place)
  require is_leaf(before, entry_at(before, place)) and entry_at(before, place) != place.folder
  require is_leaf(after, entry_at(after, place))

  claim entry_by(after, names)
    == if ends_at(before, names, place) { entry_at(after, place) } else { entry_by(before, names) }

  if names.size > 0 {
    leaf_has_one_path(before, after, place, names[..names.size - 1])
  }
}

// An entry that has nothing in it is no longer at its path once it's unlinked, and others stay.
proof fn unlinked_leaf_has_no_path(
  before: Store,
  after: Map<NodeId, Node>,
  id: NodeId,
  names: [Text],
) {
  require is_leaf(before.nodes, id)
    and relinks_only(before.nodes, after, before.place(id), before.place(id))
  require before.place(id) is some(lost) and entry_at(after, lost) is none

  claim entry_by(after, names) == if before.entry(names) == id { none } else { before.entry(names) }

  // Only the path of the place that it lost can have changed.
  if before.place(id) is some(place) { leaf_has_one_path(before.nodes, after, place, names) }
}

// A path that doesn't go through either end of a move leads where it did.
proof fn move_stays_within(before: Store, after: Store, id: NodeId, to: Place) {
  require relinks_only(before.nodes, after.nodes, before.place(id), to)

  claim stays_within(:move(id, to), before, after)

  prove every address: Address {
    after.entry(address.names) == before.entry(address.names)
      or before.may_change(:move(id, to), address.names)
  } by {
    move_has_two_ends(before, after, id, to, address.names)
  }
}

proof fn move_has_two_ends(before: Store, after: Store, id: NodeId, to: Place, names: [Text]) {
  require relinks_only(before.nodes, after.nodes, before.place(id), to)

  claim after.entry(names) == before.entry(names) or before.may_change(:move(id, to), names)

  if names.size > 0 {
    above = names[..names.size - 1]
    move_has_two_ends(before, after, id, to, above)
    prove if before.entry(above) == after.entry(above)
        and before.entry(names) != after.entry(names) {
      before.is_target(:move(id, to), names)
    }
  }
}

// Whether `after` is `before` with one of a file's handles closed.
pub spec fn follows_close(file: NodeId, before: Store, after: Store) -> Bool {
  keeps_places_but(file, before, after)
    and keeps_looks(before.nodes, after.nodes)
    and after.place(file) == before.place(file)
    and before.nodes.get(file) is some(was)
    and after.nodes.has(file) == (was.place is not none or was.open_count > 1)
}
