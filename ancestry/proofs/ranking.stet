// The rule about ranks: no link leads to a higher one, and a generation's writes have the same.
// Unlike heights they may tie, so they don't show that there's no loop, but they can show that a
// new link won't make one.

import ../../storage/records { address_count }
import ./heights { can_follow, continues_generation, is_layered, lifting }
import ./links { can_add, is_linked, with_entry }
import ./view { Node }

pub spec fn is_ranked(nodes: [Node], ranks: [Int]) -> Bool {
  opaque
  nodes.size == address_count
    and ranks.size == address_count
    and every id: u32 { is_ranked_at(nodes, ranks, id) }
}

pub spec fn is_ranked_at(nodes: [Node], ranks: [Int], id: u32) -> Bool {
  require nodes.size == address_count, ranks.size == address_count

  it = nodes[id]
  if it.is_entry() {
    (it.origin == 0 or ranks[it.origin] <= ranks[id])
      and (it.earlier == 0 or ranks[it.earlier] <= ranks[id])
      and if continues_generation(nodes, id) { ranks[it.earlier] == ranks[id] }
  }
}

// A new entry keeps the rule with this rank, and if it's a write then its origin is lower.
pub spec fn can_rank(nodes: [Node], ranks: [Int], it: Node, rank: Int) -> Bool {
  require nodes.size == address_count, ranks.size == address_count

  (it.origin == 0 or ranks[it.origin] + Int(it.role is :write) <= rank)
    and (it.earlier == 0 or ranks[it.earlier] <= rank)
    and if it.earlier != 0 and it.shares_generation(nodes[it.earlier]) { ranks[it.earlier] == rank }
}

// All that ranks as high as the write is an upper part, and the read isn't in it.
pub proof fn following(nodes: [Node], ranks: [Int], read: u32, write: u32) {
  require nodes.size == address_count, ranks.size == address_count
  require is_layered(nodes), is_ranked(nodes, ranks), ranks[read] < ranks[write]
  claim can_follow(nodes, read, write)

  lifting(nodes, ranks.map(rank => rank >= ranks[write]), read, write)
}

pub proof fn adding(nodes: [Node], ranks: [Int], id: u32, it: Node, rank: Int) {
  require nodes.size == address_count, ranks.size == address_count
  require is_linked(nodes), is_ranked(nodes, ranks), id != 0, nodes[id].role is :other
  require can_add(nodes, it), can_rank(nodes, ranks, it, rank)

  spec after = with_entry(nodes, id, it)
  spec ranked = ranks.with_item_at(id, rank)

  claim is_ranked(after, ranked)
}

// No entry has been added.
pub proof fn keeping(before: [Node], after: [Node], ranks: [Int]) {
  require before.size == address_count, after.size == address_count, ranks.size == address_count
  require is_ranked(before, ranks), is_linked(after)
  require every id: u32 {
    if after[id].is_entry() { after[id].continues(before[id]) }
  }

  claim is_ranked(after, ranks)
}
