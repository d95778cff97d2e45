// The proof that folders never form a cycle. Each id has a rank, which is higher than its folder's.
// None of this is compiled.
part of store

spec data Rank { value: Int }

spec fn rank_of(ranks: [Rank], id: NodeId) -> Int {
  claim result >= 0

  if 0 <= Int(id) < ranks.size { max(ranks[Int(id)].value, 0) } else { 0 }
}

// A number that falls with each step up toward the root.
pub spec fn Store.rank(self, id: NodeId) -> Int { rank_of(@ranks, id) }

spec fn is_ranked(nodes: Map<NodeId, Node>, ranks: [Rank]) -> Bool {
  every id, node in nodes {
    if node.place is some(place) { rank_of(ranks, place.folder) < rank_of(ranks, id) }
  }
}

// Whether going up from `id` reaches `top`.
spec fn lies_within(nodes: Map<NodeId, Node>, ranks: [Rank], id: NodeId, top: NodeId) -> Bool {
  decreases rank_of(ranks, id)

  if id == top { return true }
  node = nodes.get(id) else return false
  place = node.place else return false
  rank_of(ranks, place.folder) < rank_of(ranks, id) and lies_within(nodes, ranks, place.folder, top)
}

// Raises all that lies within `top`, so that it can go into another folder.
spec fn raised(nodes: Map<NodeId, Node>, ranks: [Rank], top: NodeId, amount: Int) -> [Rank] {
  claim result.size == ranks.size
  claim every id: NodeId {
    if 0 <= Int(id) < ranks.size and amount >= 0 {
      rank_of(result, id)
        == rank_of(ranks, id) + if lies_within(nodes, ranks, id, top) { amount } else { 0 }
    }
  }

  range_list(0, ranks.size).map(number => {
    id = NodeId(min(number, Int.max_value()))
    Rank { value: rank_of(ranks, id) + if lies_within(nodes, ranks, id, top) { amount } else { 0 } }
  })
}

// The same ranks, for a store that has given out more ids.
spec fn padded(ranks: [Rank], count: Int) -> [Rank] {
  claim if count >= ranks.size { result.size == count }
  claim every id: NodeId { rank_of(result, id) == rank_of(ranks, id) }

  ranks + range_list(ranks.size, max(count, ranks.size)).map(_ => Rank { value: 0 })
}

proof fn unlinking_puts_nothing_within(
  before: Map<NodeId, Node>,
  after: Map<NodeId, Node>,
  ranks: [Rank],
  id: NodeId,
  top: NodeId,
) {
  require every other, now in after {
    now.place is none or (before.get(other) is some(was) and was.place == now.place)
  }

  claim if lies_within(after, ranks, id, top) { lies_within(before, ranks, id, top) }
  decreases rank_of(ranks, id)

  if after.get(id) is some(node)
      and node.place is some(place)
      and rank_of(ranks, place.folder) < rank_of(ranks, id) {
    unlinking_puts_nothing_within(before, after, ranks, place.folder, top)
  }
}
