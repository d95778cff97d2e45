// Makes a store from a table of its entries.
part of store

pub data Entry { content: Content, place: Place?, is_read_only: Bool = false }

// Returns a store that has just these entries, and nothing open. Its handles are numbered on from
// this store's, so that it never takes one of those for its own.
pub fn Store.rebuilt(self, entries: Map<NodeId, Entry>) -> Store {
  var nodes = Map<NodeId, Node>(), used: Size = 0
  for id, entry in entries {
    used += entry.content.size()
    nodes[id] = Node {
      content: entry.content,
      place: entry.place,
      is_read_only: entry.is_read_only,
      peak_size: entry.content.size(),
    }
  }

  for id, entry in entries {
    if entry.place is some(place) { nodes[place.folder].children[place.name] = id }
  }

  Store { nodes, next_id: @next_id, next_handle: @next_handle, used }
}
