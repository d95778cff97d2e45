// Carries out an effect that hasn't been refused.
part of store

pub fn Store.apply(edit self, take effect: Effect) {
  proved require @refusal(effect) is none
  claim @used <= old @used + (old self).space_for(old effect)

  // An open file keeps its handles and its bytes, even if it's deleted, moved or replaced.
  claim identical(@handles, old @handles)
  claim if old effect is not :splice(_) { keeps_open_files(old @nodes, @nodes) }

  claim if old effect is :splice(splice) {
    is_spliced(
      (old self).held_by(splice.file),
      @held_by(splice.file),
      splice.size,
      splice.at,
      splice.bytes,
    )
  }

  claim follows(old effect, old self, self)
  claim if old effect is :splice(_) { has_same_entries(old @nodes, @nodes) }

  claim if (old effect).new_bytes() is some(bytes) {
    (old self).place_of_new(old effect) is some(place)
      and gains_only_file(place, bytes, old self, self)
  }

  // No real path changes, other than those that the effect is about.
  claim every address: Address {
    if differ_at(old self, self, address.names) { (old self).may_change(old effect, address.names) }
  }

  match take effect {
    :add(addition) => @add(addition)
    :splice(splice) => @splice(splice)
    :replace(file, bytes) => @replace(file, bytes)
    :remove(ids) => @remove(ids)
    :move(id, to) => @move(id, to)
    :leave(_) => {}
  }
}

fn Store.remove(edit self, ids: List<NodeId>) {
  proved require every id in ids { not @is_pinned(id) }
  claim @used <= old @used
  claim keeps_open_files(old @nodes, @nodes) and keeps_looks(old @nodes, @nodes)
  claim stays_within(:remove(ids), old self, self)
  claim moves_only(:remove(ids), old self, self)

  for done, id in ids {
    invariant every other: NodeId {
      if (old @nodes).get(other) is some(was) {
        @nodes.has(other) != (ids[..done].has(other) and was.open_count == 0)
          and (@place(other) == was.place or ids[..done].has(other))
          and (@nodes.get(other) is none or @nodes[other].open_count == was.open_count)
      } else {
        not @nodes.has(other)
      }
    }

    // Each unlink leaves the rest free to go, and keeps the rules that the whole removal has to.
    invariant every other in ids { not @is_pinned(other) }
    invariant @used <= old @used
    invariant keeps_read_only(old @nodes, @nodes)
    invariant keeps_open_files(old @nodes, @nodes)
    invariant keeps_looks(old @nodes, @nodes)
    invariant keeps_last_paths(old @nodes, @nodes)
    invariant stays_within(:remove(ids), old self, self)

    @unlink(id)
  }
}

fn Store.move(edit self, id: NodeId, to: Place) {
  proved require @refusal(:move(id, to)) is none
  claim @used <= old @used
  claim keeps_open_files(old @nodes, @nodes) and keeps_looks(old @nodes, @nodes)
  claim stays_within(:move(id, to), old self, self)
  claim moves_only(:move(id, to), old self, self)

  if @at(to) is some(replaced) {
    @unlink(replaced)
    proof unlinking_puts_nothing_within(old @nodes, @nodes, @ranks, to.folder, id)
    prove relinks_only(old @nodes, @nodes, to, to) and (old self).place(id) == @place(id)
  }

  @relocate(id, to)
  proof move_stays_within(old self, self, id, to)
}

fn Store.replace(edit self, file: NodeId, take bytes: List<u8>) {
  proved require @refusal_to_replace(file) is none
  claim @used <= old @used + (old self).space_for(:replace(file, old bytes))
  claim keeps_open_files(old @nodes, @nodes) and keeps_looks(old @nodes, @nodes)
  claim stays_within(:replace(file, old bytes), old self, self)
  claim moves_only(:replace(file, old bytes), old self, self)
  claim adds_only_file(old bytes, old self, self)
  claim (old self).place(file) is some(taken) and adds_at(taken, old self, self)

  place = @place_or_panic(file)
  @unlink(file)
  spec between = self
  prove every address: Address {
    if between.leads_to(address.names, place) { (old self).entry(address.names) == file }
  }

  @add(Addition { place, content: :file(bytes) })
}

fn Store.add(edit self, take addition: Addition) {
  proved require @refusal(:add(addition)) is none
  claim @used == old @used + (old addition).content.size()
  claim keeps_open_files(old @nodes, @nodes) and keeps_looks(old @nodes, @nodes)
  claim stays_within(:add(old addition), old self, self)
  claim moves_only(:add(old addition), old self, self)
  claim adds_only(old addition, old self, self)
  claim if (old addition).below.is_empty() { adds_at(old addition.place, old self, self) }

  Addition { place, below, content } = take addition
  var next = place
  for count, name in below {
    invariant @refusal_to_name(next) is none and not is_too_long(next.name) and @used == old @used
    invariant keeps_read_only(old @nodes, @nodes)
    invariant keeps_open_files(old @nodes, @nodes)
    invariant keeps_looks(old @nodes, @nodes) and every id, _ in old @nodes { @nodes.has(id) }
    invariant keeps_last_paths(old @nodes, @nodes)
    invariant stays_within(:add(old addition), old self, self)
    invariant moves_only(:add(old addition), old self, self)
    invariant @next_id == old @next_id + count
    invariant count > 0 or next == old addition.place
    invariant every id, node in @nodes { (old @nodes).has(id) or node.content is :folder }
    invariant every address: Address {
      if @leads_to(address.names, next) {
        (old self).is_on_chain(address.names, old addition, count)
      }
    }

    spec earlier = self
    spec previous = next
    next = Place { folder: @insert(next, :folder), name }
    prove every address: Address {
      if @leads_to(address.names, next) {
        (old self).is_on_chain(address.names, old addition, count + 1)
      }
    } by {
      spec above = Address { names: address.names[..address.names.size - 1] }
      if earlier.entry(above.names) is some(other) { up_undoes_down(earlier, above.names, other) }
      prove earlier.leads_to(above.names, previous)
      prove (old self).is_on_chain(above.names, old addition, count)
    }
  }

  _ = @insert(next, content)
}

fn Store.insert(edit self, place: Place, take content: Content) -> NodeId {
  proved require @refusal_to_name(place) is none and not is_too_long(place.name)
  claim every address: Address {
    entry_by(@nodes, address.names)
      == if ends_at(old @nodes, address.names, place) {
        result
      } else {
        entry_by(old @nodes, address.names)
      }
  } by {
    leaf_has_one_path(old @nodes, @nodes, place, address.names)
  }

  id = NodeId(@next_id)
  @next_id += 1
  @ranks = proof_only(@ranks + [Rank { value: rank_of(@ranks, place.folder) + 1 }])
  @used += content.size()
  @nodes[place.folder].children[place.name] = id
  @nodes[id] = Node { peak_size: content.size(), content, place }
  id
}

fn Store.splice(edit self, splice: Splice) {
  proved require @refusal_to_splice(splice) is none
  claim has_same_entries(old @nodes, @nodes)
  claim is_spliced(
    (old self).held_by(splice.file),
    @held_by(splice.file),
    splice.size,
    splice.at,
    splice.bytes,
  )

  edit node = @nodes[splice.file]
  :file(bytes) = edit node.content else panic("only a file is spliced")
  @used += splice.size - bytes.size
  node.peak_size = max(node.peak_size, splice.size)
  bytes.truncate(splice.size)
  bytes.grow_to(splice.size, 0)
  bytes[splice.at..splice.at + splice.bytes.size].copy_from(splice.bytes)

  // Giving memory back copies the file, so that waits until more than half of it is gone.
  if bytes.size < node.peak_size / 2 {
    bytes.shrink_to_fit()
    node.peak_size = bytes.size
  }
}

fn Store.unlink(edit self, id: NodeId) {
  require @nodes[id].children.is_empty()
  proved require not @is_pinned(id)
  claim relinks_only(old @nodes, @nodes, (old self).place(id), (old self).place(id))
  claim every address: Address {
    if (old self).place(id) is some(lost)
        and (old self).leads_to(address.names, lost)
        and @nodes.has(id) {
      @nodes[id].last_path is some(path) and path.bytes == spelled(address.names)
    }
  }

  claim keeps_open_files(old @nodes, @nodes) and keeps_looks(old @nodes, @nodes)
  claim every address: Address {
    entry_by(@nodes, address.names)
      == if entry_by(old @nodes, address.names) == id {
        none
      } else {
        entry_by(old @nodes, address.names)
      }
  } by {
    unlinked_leaf_has_no_path(old self, @nodes, id, address.names)
  }

  claim keeps_places_but(id, old self, self) and @nodes.has(id) == ((old @nodes)[id].open_count > 0)
  claim @used == old @used - if @nodes.has(id) { 0 } else { (old @nodes)[id].content.size() }

  place = @place_or_panic(id)
  last_path: Text? = if @nodes[id].open_count > 0 { @path_to(place) } else { none }
  @nodes[place.folder].children.swap_remove(place.name)
  edit node = @nodes[id]
  node.place = none
  node.last_path = last_path
  free_if_unused(edit @nodes, edit @used, id)
  prove relinks_only(old @nodes, @nodes, place, place) and entry_at(@nodes, place) is none
  prove every other, now in @nodes {
    other == id or ((old @nodes).get(other) is some(was) and now.place == was.place)
  }
}

fn Store.relocate(edit self, id: NodeId, to: Place) {
  proved require @refusal_to_name(to) is none and not is_too_long(to.name) and not @is_pinned(id)
  proved require not lies_within(@nodes, @ranks, to.folder, id)
  claim keeps_places_but(id, old self, self) and @nodes.has(id) and @used == old @used
  claim relinks_only(old @nodes, @nodes, (old self).place(id), to)
  claim keeps_open_files(old @nodes, @nodes) and keeps_looks(old @nodes, @nodes)

  @ranks = proof_only(raised(@nodes, @ranks, id, rank_of(@ranks, to.folder) + 1))
  from = @place_or_panic(id)
  @nodes[from.folder].children.swap_remove(from.name)
  @nodes[to.folder].children[to.name] = id
  @nodes[id].place = to
}
