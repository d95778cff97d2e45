// Makes a store from a table of its entries.
part of store

pub data Entry { content: Content, place: Place?, is_read_only: Bool = false }

pub spec fn Store.is_named(self, id: NodeId) -> Bool { id == root or @place(id) is not none }

// Whether a table has just this store's named entries, as they are apart from the files' bytes.
pub spec fn Store.is_laid_out_as(self, entries: Map<NodeId, Entry>) -> Bool {
  (every id: NodeId { entries.has(id) == @is_named(id) }) and every id, entry in entries {
    @nodes.get(id) is some(node)
      and entry.place == node.place
      and entry.is_read_only == node.is_read_only
      and is_same_sort(entry.content, node.content)
  }
}

spec fn are_made_from(nodes: Map<NodeId, Node>, entries: Map<NodeId, Entry>) -> Bool {
  every id, node in nodes {
    entries.get(id) is some(entry)
      and node.content == entry.content
      and node.place == entry.place
      and node.is_read_only == entry.is_read_only
      and node.last_path is none
      and node.open_count == 0
  }
}

// Returns a store that has just these entries, and nothing open. Its handles are numbered on from
// this store's, so that it never takes one of those for its own.
//
// The entries have to form a tree, and `layout` is an earlier store that shows that they do.
pub fn Store.rebuilt(self, entries: Map<NodeId, Entry>, layout: ProofOnly<Store>) -> Store {
  proved require layout.is_laid_out_as(entries) and layout.next_id <= @next_id
  claim result.handles.is_empty()
  claim are_made_from(result.nodes, entries) and every id, _ in entries { result.nodes.has(id) }
  claim every address: Address { result.entry(address.names) == layout.entry(address.names) } by {
    // Each folder has the entries that it had, so each path leads where it did.
    same_links_same_entry(layout.nodes, result.nodes, address.names)
  }

  var nodes = Map<NodeId, Node>(), used: Size = 0
  for id, entry in entries {
    invariant every other, _ in entries { nodes.has(other) != _rest.has(other) }
    invariant are_made_from(nodes, entries)
    invariant every _, node in nodes { node.children.is_empty() }

    used += entry.content.size()
    nodes[id] = Node {
      content: entry.content,
      place: entry.place,
      is_read_only: entry.is_read_only,
      peak_size: entry.content.size(),
    }
  }

  for id, entry in entries {
    invariant used == nodes.values().sum(node => node.content.size())
    invariant are_made_from(nodes, entries) and every other, _ in entries { nodes.has(other) }
    invariant every folder, parent in nodes {
      every name, child in parent.children { child_of(layout.nodes, folder, name) == child }
    }

    invariant every other, node in nodes {
      if node.place is some(place) and not _rest.has(other) { entry_at(nodes, place) == other }
    }

    if entry.place is some(place) { nodes[place.folder].children[place.name] = id }
  }

  prove every folder: NodeId {
    every name: Text {
      child_of(nodes, folder, name) == child_of(layout.nodes, folder, name)
    }
  } by {
    if child_of(layout.nodes, folder, name) is some(child) {
      // A child has a name, so it's in the table, and the second loop has linked it.
      prove layout.is_named(child) and entries.has(child)
      prove nodes.get(child)?.place is some(place)
        and is_place(place, folder, name)
        and entry_at(nodes, place) == child
    }
  }

  spec ranks = padded(layout.ranks, @next_id)
  Store { nodes, next_id: @next_id, next_handle: @next_handle, used, ranks: proof_only(ranks) }
}

proof fn same_links_same_entry(before: Map<NodeId, Node>, after: Map<NodeId, Node>, names: [Text]) {
  require relinks_only(before, after, none, none)

  claim entry_by(after, names) == entry_by(before, names)

  if names.size > 0 {
    same_links_same_entry(before, after, names[..names.size - 1])
  }
}
