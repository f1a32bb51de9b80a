// Decides whether a write would make the ancestry circular.
//
// Entries can't form a loop, but people see files and generations, and to them all the writes in a
// generation are one thing. So a search that reaches one of those writes goes on from all of them.
//
// Each entry has a rank. None ranks below what it descends from, and a generation's writes all rank
// the same. So a read that ranks below a generation can't descend from it, and most writes need no
// search. Otherwise either the read's sources are lowered, or the generation's descendants are
// raised, and if there's a loop then looking for those finds it. Either side may be huge, so both
// are tried on a small budget, which grows until one of them finishes. Whichever does, all that
// both had found is now out of the way of a search between the same two.

part proofs/loops

import ../storage/records { Store }
import ./layout { Entry, EntryId, FileId, Reader }
import ./proofs/heights { continues_generation }
import ./proofs/links { has_its_links }
import ./proofs/lists { is_ahead }
import ./proofs/ranking { is_ranked, is_ranked_at }
import ./proofs/soundness { is_sound }
import ./proofs/view { View, address, entry_node, view }

const first_budget: Size = 8

// The longer that a search takes, the further apart it leaves the two sides. Otherwise ever deeper
// results would have the same large side moved a little at each append.
const margin_per_step = 1024

pub type Finding = no_loop | would_loop

type Outcome = reached | exhausted | over_budget

// The writes of one generation, or the reads of one job.
type Group = writes(FileId, Size) | reads(Reader)

fn Group.of(entry: Entry) -> Group {
  if entry.kind is :write { :writes(entry.file, entry.generation) } else { :reads(entry.reader()) }
}

// The lowest rank that a new entry can have, or 0 if it has no links. A write has to rank above its
// origin, but any other link may tie, so ranks only rise from one generation to the next, however
// many files a job reads. A write that continues a generation gets that one's rank, since
// `find_loop_or_rerank` has already put its origin lower.
pub fn rank_for(store: Store, draft: Entry) -> Int {
  earlier_rank = draft.earlier.map(id => store.ranks.get(id))
  origin = draft.origin else return earlier_rank else 0
  least = store.ranks.get(origin) + Int(draft.kind is :write)
  max(least, earlier_rank else least)
}

// Finds out whether `read`, or an earlier read in its chain, descends from the generation that
// `write` is in. If so it changes nothing, and if not it leaves `read` ranked below that
// generation. `read` has to end its chain, and `first` to begin it.
pub fn find_loop_or_rerank(
  edit store: Store,
  first: EntryId,
  read: EntryId,
  write: EntryId,
) -> Finding {
  proved require is_sound(store)
  claim is_sound(store) and store.room() == (old store).room()
  claim view(store) == View { ..view(old store), ranks: view(store).ranks }
  claim if result is :no_loop { view(store).ranks[Int(read)] < view(store).ranks[Int(write)] }

  if store.ranks.get(read) < store.ranks.get(write) { return :no_loop }
  var budget = first_budget
  loop {
    invariant identical(store, old store) and budget >= first_budget

    margin = 1 + margin_per_step * (budget - first_budget)
    floor = store.ranks.get(write) - margin
    var sources = Set.of([read])

    // A job often starts by reading what all its work depends on, so it's searched from both ends.
    if store.ranks.get(first) > floor { sources.add(first) }
    match search_sources(store, read, write, floor, budget, edit sources) {
      :reached => return :would_loop
      :exhausted => {
        set_ranks(edit store, sources, floor)
        return :no_loop
      }
      :over_budget => {}
    }

    ceiling = store.ranks.get(read) + margin
    goals = groups_behind(store, sources)
    var descendants = Set.of([write])
    match search_descendants(store, read, goals, ceiling, budget, edit descendants) {
      :reached => return :would_loop
      :exhausted => {
        set_ranks(edit store, descendants, ceiling)
        return :no_loop
      }
      :over_budget => {}
    }

    budget *= 4
  }
}

fn set_ranks(edit store: Store, ids: Set<EntryId>, rank: Int) {
  proved require is_sound(store),
    can_lower(view(store), ids, rank) or can_raise(view(store), ids, rank)
  claim is_sound(store) and store.room() == (old store).room()
  claim has_moved(view(old store), view(store), ids, rank)

  for id in ids {
    invariant store.room() == (old store).room()
    invariant every other: u32 {
      is_done = holds(ids, other) and not _rest.has(EntryId(other))
      view(store).ranks[other] == if is_done { rank } else { view(old store).ranks[other] }
    }

    store.set_rank(id, rank)
  }

  proof moving(old store, store, ids, rank)
}

// Adds to `found` what the read descends from and ranks above `floor`, breadth first, unless that
// reaches the write's generation.
fn search_sources(
  store: Store,
  read: EntryId,
  write: EntryId,
  floor: Int,
  budget: Size,
  edit found: Set<EntryId>,
) -> Outcome {
  spec it = view(store)

  proved require every id in found { it.ranks[Int(id)] > floor }
  claim extends(found, old found)
  claim if result is :exhausted { can_lower(it, found, floor) and not found.has(write) }

  (reader, goal) = (store.get(read).reader(), Group.of(store.get(write)))
  for at in 0..budget {
    invariant at <= found.size and extends(found, old found)
    invariant every id in found { it.ranks[Int(id)] > floor }
    invariant every i in 0..at {
      found.key_at(i) != write and was_climbed(it, found, floor, u32(found.key_at(i)))
    }

    if at == found.size { return :exhausted }
    entry = store.get(found.key_at(at))
    if Group.of(entry) == goal { return :reached }
    is_own_read = entry.kind is :read and entry.reader() == reader
    later = if is_own_read { entry.later } else { in_same_generation(store, entry, entry.later) }
    for next in [entry.earlier, entry.origin, later] {
      if next is some(id) and store.ranks.get(id) > floor { found.add(id) }
    }
  }

  :over_budget
}

// The groups that a read descends from all of, going by these sources of it, itself included.
// Reaching any part of one shows a loop, with no need to go along it.
fn groups_behind(store: Store, sources: Set<EntryId>) -> Set<Group> {
  var groups = Set<Group>()
  for id in sources {
    entry = store.get(id)
    if entry.kind is :write or entry.later is none { groups.add(Group.of(entry)) }
  }

  groups
}

// Adds what descends from `found` and ranks below `ceiling`, unless that reaches the read or a
// goal.
fn search_descendants(
  store: Store,
  read: EntryId,
  goals: Set<Group>,
  ceiling: Int,
  budget: Size,
  edit found: Set<EntryId>,
) -> Outcome {
  spec it = view(store)

  proved require is_sound(store), every id in found { it.ranks[Int(id)] < ceiling }
  claim extends(found, old found)
  claim if result is :exhausted { can_raise(it, found, ceiling) and not found.has(read) }

  var allowance = budget
  for at in 0..budget {
    invariant every i in 0..at {
      found.key_at(i) != read and was_descended(it, found, ceiling, u32(found.key_at(i)))
    }

    if at == found.size { return :exhausted }
    spec before = found
    id = found.key_at(at)
    if id == read or goals.has(Group.of(store.get(id))) { return :reached }
    if not descend(store, id, ceiling, edit allowance, edit found) { return :over_budget }
    prove every other: u32 {
      if was_descended(it, before, ceiling, other) { was_descended(it, found, ceiling, other) }
    }
  }

  :over_budget
}

// Adds each entry that's one step down from this one and ranks below `ceiling`. Returns false if it
// has more dependents than are left in the allowance.
fn descend(
  store: Store,
  id: EntryId,
  ceiling: Int,
  edit allowance: Size,
  edit found: Set<EntryId>,
) -> Bool {
  spec it = view(store)

  proved require is_sound(store), every other in found { it.ranks[Int(other)] < ceiling }
  claim extends(found, old found) and every other in found { it.ranks[Int(other)] < ceiling }
  claim if result { was_descended(it, found, ceiling, u32(id)) }

  entry = store.get(id)
  prove it.nodes[Int(id)] == entry_node(entry, store.serial(id))
    and has_its_links(it.nodes, u32(id))
  for next in [entry.later, in_same_generation(store, entry, entry.earlier)] {
    if next is some(other) and store.ranks.get(other) < ceiling { found.add(other) }
  }

  spec with_neighbors = found
  prove extends(found, old found) and has_neighbors(it, found, ceiling, u32(id))
  proof lists.starting_walk(it.siblings, u32(id))
  var next = entry.first_dependent
  while next is some(dependent) {
    invariant extends(found, with_neighbors)
    invariant every other in found { it.ranks[Int(other)] < ceiling }
    invariant next is none or it.siblings[address(next)].owner == u32(id)
    invariant every other: u32 {
      if it.siblings[other].owner == u32(id) and it.ranks[other] < ceiling {
        holds(found, other) or is_ahead(it.siblings, address(next), other)
      }
    }

    proof lists.walking(it.siblings, u32(dependent))
    if allowance == 0 { return false }
    allowance -= 1
    if store.ranks.get(dependent) < ceiling { found.add(dependent) }
    next = store.get(dependent).siblings.next
  }

  true
}

// Returns an entry's neighbor in its chain, if the two are writes in the same generation.
fn in_same_generation(store: Store, entry: Entry, neighbor: EntryId?) -> EntryId? {
  id = try neighbor
  if entry.kind is :write and store.get(id).generation == entry.generation { id } else { none }
}
