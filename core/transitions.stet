// How a store's entries relate by id before and after a change. The journal and the disk are shown
// each change before it's made, so their claims are about any store that follows from it. None of
// this is compiled.
//
// Each term builds on those above it:
// - `moves_only` says which entries are kept, and where.
// - `follows_by_id` adds what each of those holds. It's all that the journal needs.
// - `adds_only` and `adds_only_file` say what the new entries hold.
// - `follows` joins those with the effect's footprint and any spliced bytes, for the disk.
//
// To close a handle isn't an effect, so `follows_close` stands apart.
part of store

// Whether an effect takes an entry's name away.
pub spec fn Store.removes(self, effect: Effect, id: NodeId) -> Bool {
  (effect is :remove(ids) and ids.has(id))
    or (effect is :move(_, to) and @at(to) == id)
    or (effect is :replace(file, _) and file == id)
}

// Whether an effect takes an entry from its place.
pub spec fn Store.displaces(self, effect: Effect, id: NodeId) -> Bool {
  @removes(effect, id) or (effect is :move(moved, _) and moved == id)
}

// Whether an effect leaves an entry with neither a name nor a handle.
pub spec fn Store.frees(self, effect: Effect, id: NodeId) -> Bool {
  @removes(effect, id) and @nodes.get(id)?.open_count == 0
}

// Whether just the entries that an effect frees are gone, only those that it displaces have left
// their places, and any others are new.
spec fn moves_only(effect: Effect, before: Store, after: Store) -> Bool {
  before.next_id <= after.next_id and every id: NodeId {
    if before.nodes.has(id) {
      after.nodes.has(id) != before.frees(effect, id)
        and (after.place(id) == before.place(id) or before.displaces(effect, id))
    } else {
      not after.nodes.has(id) or Int(id) >= before.next_id
    }
  }
}

// Whether each entry that an effect doesn't free is still what it was, apart from what it moves or
// splices.
pub spec fn follows_by_id(effect: Effect, before: Store, after: Store) -> Bool {
  moves_only(effect, before, after) and every id, now in after.nodes {
    if before.nodes.get(id) is some(was) {
      now.is_read_only == was.is_read_only
        and is_same_sort(was.content, now.content)
        and (now.content == was.content or (effect is :splice(splice) and splice.file == id))
    }
  }
}

// Whether the last new entry has an addition's content, and the others are folders.
spec fn adds_only(addition: Addition, before: Store, after: Store) -> Bool {
  after.next_id == before.next_id + addition.below.size + 1 and every id: NodeId {
    if Int(id) == after.next_id - 1 {
      after.nodes.get(id)?.content == addition.content
    } else {
      before.nodes.has(id) or not after.nodes.has(id) or after.nodes[id].content is :folder
    }
  }
}

// Whether the only new entry is a file with these bytes.
spec fn adds_only_file(bytes: [u8], before: Store, after: Store) -> Bool {
  new = NodeId(before.next_id)
  after.next_id == before.next_id + 1
    and after.nodes.get(new) is some(node)
    and node.content is :file(held)
    and held == bytes
}

// Whether `after` is what an effect makes of `before`, for code that's shown the effect beforehand.
pub spec fn follows(effect: Effect, before: Store, after: Store) -> Bool {
  stays_within(effect, before, after) and follows_by_id(effect, before, after) and match effect {
    :add(addition) => adds_only(addition, before, after)
    :splice(splice) => after.next_id == before.next_id
      and is_spliced(
        before.held_by(splice.file),
        after.held_by(splice.file),
        splice.size,
        splice.at,
        splice.bytes,
      )
    :replace(_, bytes) => adds_only_file(bytes, before, after)
    :remove(_) | :move(_, _) | :leave(_) => after.next_id == before.next_id
  }
}

// Whether `after` is `before` with one of a file's handles closed.
pub spec fn follows_close(file: NodeId, before: Store, after: Store) -> Bool {
  keeps_places_but(file, before, after)
    and keeps_looks(before.nodes, after.nodes)
    and after.place(file) == before.place(file)
    and before.nodes.get(file) is some(was)
    and after.nodes.has(file) == (was.place is not none or was.open_count > 1)
}
