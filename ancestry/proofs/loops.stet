// Why all that a search has found, once it runs out of entries, can be given one new rank.

part of loops

spec fn holds(found: Set<EntryId>, id: u32) -> Bool { id >= 8 and found.has(EntryId(id)) }

spec fn extends(found: Set<EntryId>, before: Set<EntryId>) -> Bool {
  found.size >= before.size
    and (every i in 0..before.size { found.key_at(i) == before.key_at(i) })
    and every id in before { found.has(id) }
}

// Only ranks have changed, and these entries all have the new one.
spec fn has_moved(was: View, now: View, ids: Set<EntryId>, rank: Int) -> Bool {
  now == View { ..was, ranks: now.ranks } and every id: u32 {
    now.ranks[id] == if holds(ids, id) { rank } else { was.ranks[id] }
  }
}

// Each link that the search of sources follows from this entry was found, or is low enough already.
spec fn was_climbed(it: View, found: Set<EntryId>, floor: Int, id: u32) -> Bool {
  node = it.nodes[id]
  (node.earlier == 0 or holds(found, node.earlier) or it.ranks[node.earlier] <= floor)
    and (node.origin == 0 or holds(found, node.origin) or it.ranks[node.origin] <= floor)
    and if node.later != 0 and node.shares_generation(it.nodes[node.later]) {
      holds(found, node.later) or it.ranks[node.later] <= floor
    }
}

spec fn can_lower(it: View, found: Set<EntryId>, floor: Int) -> Bool {
  every id in found {
    it.ranks[Int(id)] > floor and was_climbed(it, found, floor, u32(id))
  }
}

// The same, for the links that the search of descendants follows.
spec fn was_descended(it: View, found: Set<EntryId>, ceiling: Int, id: u32) -> Bool {
  has_neighbors(it, found, ceiling, id) and every other: u32 {
    if it.siblings[other].owner == id { holds(found, other) or it.ranks[other] >= ceiling }
  }
}

spec fn has_neighbors(it: View, found: Set<EntryId>, ceiling: Int, id: u32) -> Bool {
  node = it.nodes[id]
  (node.later == 0 or holds(found, node.later) or it.ranks[node.later] >= ceiling)
    and if continues_generation(it.nodes, id) {
      holds(found, node.earlier) or it.ranks[node.earlier] >= ceiling
    }
}

spec fn can_raise(it: View, found: Set<EntryId>, ceiling: Int) -> Bool {
  every id in found {
    it.ranks[Int(id)] < ceiling and was_descended(it, found, ceiling, u32(id))
  }
}

proof fn moving(before: Store, after: Store, found: Set<EntryId>, rank: Int) {
  spec was = view(before)
  spec now = view(after)

  require is_sound(before), has_moved(was, now, found, rank)
  require can_lower(was, found, rank) or can_raise(was, found, rank)

  claim is_sound(after)

  prove every id: u32 { is_ranked_at(now.nodes, now.ranks, id) } by {
    prove is_ranked_at(was.nodes, was.ranks, id) and has_its_links(was.nodes, id)
    prove was.siblings[id].owner == was.nodes[id].origin
    cases can_lower(was, found, rank)
  }

  prove is_ranked(now.nodes, now.ranks)
}
