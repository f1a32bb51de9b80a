// Decides whether a write would make the ancestry circular.
//
// Entries can't form a loop, but people see files and generations, and to them all the writes in a
// generation are one thing. So a search that reaches one of those writes goes on from all of them.
//
// The answer can be found by going up through the job's sources, or down through the generation's
// descendants, and either side may be huge. So both are tried on a small budget, which grows until
// one of them finishes.

import ../storage/records { Store }
import ./layout { Entry, EntryId }

type Outcome = reached | exhausted | over_budget

// Whether `read`, or an earlier read in its chain, descends from the generation that `write` is in.
// That has to be its file's newest generation.
pub fn descends_from(store: Store, read: EntryId, write: EntryId) -> Bool {
  var budget: Size = 8
  loop {
    var outcome = search_sources(store, read, write, budget)
    if outcome is :over_budget { outcome = search_descendants(store, read, write, budget) }
    if outcome is not :over_budget { return outcome is :reached }
    budget *= 4
  }
}

fn search_sources(store: Store, read: EntryId, write: EntryId, budget: Size) -> Outcome {
  // What the generation descends from can't also descend from it, so the search needn't go past any
  // of that. Jobs that add to the same file tend to share most of their ancestry.
  var visited = Set<EntryId>()
  _ = climb(store, write, budget, edit visited, _ => false)

  goal = store.get(write)
  climb(store, read, budget, edit visited, entry => {
    entry.file == goal.file and entry.generation == goal.generation
  })
}

// Searches what `start` descends from, breadth first, leaving out what has been visited already.
fn climb(
  store: Store,
  start: EntryId,
  budget: Size,
  edit visited: Set<EntryId>,
  is_goal: fn(Entry) -> Bool,
) -> Outcome {
  first = visited.size
  visited.add(start)
  for at in first..first + budget {
    if at == visited.size { return :exhausted }
    entry = store.get(visited.key_at(at))
    if is_goal(entry) { return :reached }
    for next in [entry.earlier, entry.origin, in_same_generation(store, entry, entry.later)] {
      if next is some(id) { visited.add(id) }
    }
  }

  :over_budget
}

fn search_descendants(store: Store, read: EntryId, write: EntryId, budget: Size) -> Outcome {
  var visited = Set.of([write])
  for at in 0..budget {
    if at == visited.size { return :exhausted }
    if visited.key_at(at) == read { return :reached }
    entry = store.get(visited.key_at(at))
    for next in [entry.later, in_same_generation(store, entry, entry.earlier)] {
      if next is some(id) { visited.add(id) }
    }

    var next_dependent = entry.first_dependent
    while next_dependent is some(id) {
      if visited.size > budget { return :over_budget }
      visited.add(id)
      next_dependent = store.get(id).siblings.next
    }
  }

  :over_budget
}

// Returns an entry's neighbor in its chain, if the two are writes in the same generation.
fn in_same_generation(store: Store, entry: Entry, neighbor: EntryId?) -> EntryId? {
  id = try neighbor
  if entry.kind is :write and store.get(id).generation == entry.generation { id } else { none }
}
