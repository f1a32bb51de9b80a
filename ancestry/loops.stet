// Decides whether a write would make the ancestry circular.
//
// Entries can't form a loop, but people see files and generations, and to them all the writes in a
// generation are one thing. So a search that reaches one of those writes goes on from all of them.
//
// Two searches take turns: one goes up through the job's sources, and one goes down through the
// generation's descendants. There's a loop if they meet, and none if either runs out, so the cost
// follows the smaller side.

import ../storage/records { Store }
import ./layout { Entry, EntryId }

// `found` is also the queue: the entries from `done` on haven't been followed yet.
type Search { found: Set<EntryId>, done: Size = 0 }

fn Search.next(edit self) -> EntryId? {
  if @done == @found.size { return none }
  @done += 1
  @found.key_at(@done - 1)
}

// Adds an entry, and returns whether the other search has it too.
fn Search.meets(edit self, other: Search, entry: EntryId?) -> Bool {
  entry is some(id) and @found.add(id) and other.found.has(id)
}

// Whether `read`, or an earlier read in its chain, descends from the generation that `write` is in.
// `linked` has reads that the generation already descends from, which the search needn't go past.
pub fn descends_from(store: Store, read: EntryId, write: EntryId, linked: [EntryId?]) -> Bool {
  var up = Search { found: Set.of(linked.filter_map(id => id)) }
  up.done = up.found.size
  up.found.add(read)
  var down = Search { found: Set.of([write]) }

  // A write may have a million dependents, so each of them takes a turn of its own.
  var next_dependent: EntryId? = none
  loop {
    above = store.get(up.next() else return false)
    if up.meets(down, above.earlier)
        or up.meets(down, above.origin)
        or up.meets(down, in_same_generation(store, above, above.later)) {
      return true
    }

    if next_dependent is some(dependent) {
      if down.meets(up, dependent) { return true }
      next_dependent = store.get(dependent).siblings.next
    } else {
      below = store.get(down.next() else return false)
      if down.meets(up, below.later)
          or down.meets(up, in_same_generation(store, below, below.earlier)) {
        return true
      }

      next_dependent = below.first_dependent
    }
  }
}

// Returns an entry's neighbor in its chain, if the two are writes in the same generation.
fn in_same_generation(store: Store, entry: Entry, neighbor: EntryId?) -> EntryId? {
  id = try neighbor
  if entry.kind is :write and store.get(id).generation == entry.generation { id } else { none }
}
