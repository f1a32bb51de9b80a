// Decides whether a write would make the ancestry circular.
//
// Entries can't form a loop, but people see files and generations, and to them all the writes in a
// generation are one thing. So a search that reaches one of those writes goes on from all of them.
//
// Each entry has a rank. None ranks below what it descends from, and a generation's writes all rank
// the same. So a read that ranks below a generation can't descend from it, and most writes need no
// search. Otherwise either the read's sources are lowered, or the generation's descendants are
// raised, and if there's a loop then looking for those finds it. Either side may be huge, so both
// are tried on a small budget, which grows until one of them finishes. Whichever does, all that
// both had found is now out of the way of a search between the same two.

part proofs/loops

import ../storage/names { NameId }
import ../storage/records { Store, address_count }
import ./layout { Entry, EntryId, FileId }
import ./proofs/heights { continues_generation }
import ./proofs/links { has_its_links, is_linked }
import ./proofs/lists { is_ahead }
import ./proofs/order { is_ranked, is_ranked_at }
import ./proofs/soundness { is_sound }
import ./proofs/view { Node, View, address, view }

const first_budget: Size = 8

// The longer that a search takes, the further apart it leaves the two sides. Otherwise ever deeper
// results would have the same large side moved a little at each append.
const margin_per_step = 1024

type Outcome = reached | exhausted | over_budget

// The writes of one generation, or the reads of one job, which alone share that record of its name.
type Group = writes(FileId, Size) | reads(NameId?)

fn Group.of(entry: Entry) -> Group {
  if entry.kind is :write { :writes(entry.file, entry.generation) } else { :reads(entry.job) }
}

// The rank for a new entry. A job's reads aren't spread out, so it only counts the generations on
// the way. If a write is to continue a generation, its origin has to rank below that already.
pub fn rank_for(store: Store, draft: Entry) -> Int {
  of_earlier = draft.earlier.map(id => store.ranks.get(id))
  origin = draft.origin else return of_earlier else 0
  least = store.ranks.get(origin) + Int(draft.kind is :write)
  max(least, of_earlier else least)
}

// Ranks `read` below the generation that `write` is in. Returns false, and changes nothing, if it
// or an earlier read in its chain descends from that generation. `read` has to end its chain.
pub fn rank_below(edit store: Store, read: EntryId, write: EntryId) -> Bool {
  proved require is_sound(store)
  claim is_sound(store) and store.room() == (old store).room()
  claim view(store) == View { ..view(old store), ranks: view(store).ranks }
  claim if result { view(store).ranks[Int(read)] < view(store).ranks[Int(write)] }

  if store.ranks.get(read) < store.ranks.get(write) { return true }
  var budget = first_budget
  loop {
    margin = 1 + margin_per_step * (budget - first_budget)
    var rank = store.ranks.get(write) - margin, found = Set.of([read])
    var outcome = search_sources(store, write, rank, budget, edit found)
    if outcome is :over_budget {
      goals = groups_behind(store, read, found)
      rank = store.ranks.get(read) + margin
      found = Set.of([write])
      outcome = search_descendants(store, goals, rank, budget, edit found)
    }

    if outcome is :exhausted { set_ranks(edit store, found, rank) }
    if outcome is not :over_budget { return outcome is :exhausted }
    budget *= 4
  }
}

fn set_ranks(edit store: Store, ids: Set<EntryId>, rank: Int) {
  claim store.room() == (old store).room()
  claim view(store) == View { ..view(old store), ranks: moved(view(old store).ranks, ids, rank) }

  for id in ids { store.set_rank(id, rank) }
}

// Adds what `found` descends from and ranks above `floor`, breadth first, unless that reaches the
// write's generation.
fn search_sources(
  store: Store,
  write: EntryId,
  floor: Int,
  budget: Size,
  edit found: Set<EntryId>,
) -> Outcome {
  goal = Group.of(store.get(write))
  for at in 0..budget {
    if at == found.size { return :exhausted }
    entry = store.get(found.key_at(at))
    if Group.of(entry) == goal { return :reached }
    for next in [entry.earlier, entry.origin, in_same_generation(store, entry, entry.later)] {
      if next is some(id) and store.ranks.get(id) > floor { found.add(id) }
    }
  }

  :over_budget
}

// The groups that a read descends from all of, going by these sources of it. Reaching any part of
// one shows a loop, with no need to go along it.
fn groups_behind(store: Store, read: EntryId, sources: Set<EntryId>) -> Set<Group> {
  var groups = Set.of([Group.of(store.get(read))])
  for id in sources {
    entry = store.get(id)
    if entry.kind is :write or entry.later is none { groups.add(Group.of(entry)) }
  }

  groups
}

// Adds what descends from `found` and ranks below `ceiling`, unless that reaches one of the goals.
fn search_descendants(
  store: Store,
  goals: Set<Group>,
  ceiling: Int,
  budget: Size,
  edit found: Set<EntryId>,
) -> Outcome {
  var dependents = 0
  for at in 0..budget {
    if at == found.size { return :exhausted }
    entry = store.get(found.key_at(at))
    if goals.has(Group.of(entry)) { return :reached }
    for next in [entry.later, in_same_generation(store, entry, entry.earlier)] {
      if next is some(id) and store.ranks.get(id) < ceiling { found.add(id) }
    }

    var next_dependent = entry.first_dependent
    while next_dependent is some(id) {
      if dependents == budget { return :over_budget }
      dependents += 1
      if store.ranks.get(id) < ceiling { found.add(id) }
      next_dependent = store.get(id).siblings.next
    }
  }

  :over_budget
}

// Returns an entry's neighbor in its chain, if the two are writes in the same generation.
fn in_same_generation(store: Store, entry: Entry, neighbor: EntryId?) -> EntryId? {
  id = try neighbor
  if entry.kind is :write and store.get(id).generation == entry.generation { id } else { none }
}
