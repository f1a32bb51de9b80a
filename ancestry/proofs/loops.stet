// Why a search that runs out of entries has found a set that can be given one new rank.

part of loops

spec fn holds(found: Set<EntryId>, id: u32) -> Bool { id >= 8 and found.has(EntryId(id)) }

// The ranks, once these entries have been given a new one.
spec fn moved(ranks: [Int], ids: Set<EntryId>, rank: Int) -> List<Int> {
  require ranks.size == address_count

  range_list(0, address_count).map(id => if holds(ids, u32(id)) { rank } else { ranks[id] })
}
