// Decides whether a write would make the ancestry circular.
//
// Entries can't form a loop, but people see files and generations, and to them all the writes in a
// generation are one thing. So a search that reaches one of those writes goes on from all of them.
//
// The answer can be found by going up through the job's sources, or down through the generation's
// descendants, and either side may be huge. So both are tried on a small budget, which grows until
// one of them finishes.

part proofs/loops

import ../storage/records { Store, address_count }
import ./layout { Entry, EntryId }
import ./proofs/heights {
  Heights, can_follow, continues_generation, is_above_its_links, is_layered, is_upper_at,
  leads_down, lifting,
}
import ./proofs/links { has_its_links, is_linked }
import ./proofs/lists { is_ahead }
import ./proofs/soundness { is_sound }
import ./proofs/view { Node, View, address, view }

type Outcome = reached | exhausted | over_budget

// Whether `read`, or an earlier read in its chain, descends from the generation that `write` is in.
// That has to be its file's newest generation, and `read` has to end its chain.
pub fn descends_from(store: Store, read: EntryId, write: EntryId) -> Bool {
  proved require is_sound(store),
    view(store).nodes[Int(read)].role is :read,
    is_newest(store, write)
  claim result or can_follow(view(store).nodes, u32(read), u32(write))

  var budget: Size = 8
  loop {
    var outcome = search_sources(store, read, write, budget)
    if outcome is :over_budget { outcome = search_descendants(store, read, write, budget) }
    if outcome is not :over_budget { return outcome is :reached }
    budget *= 4
  }
}

fn search_sources(store: Store, read: EntryId, write: EntryId, budget: Size) -> Outcome {
  proved require is_sound(store),
    view(store).nodes[Int(read)].role is :read,
    is_newest(store, write)
  claim if result is :exhausted { can_follow(view(store).nodes, u32(read), u32(write)) }

  // What the generation descends from can't also descend from it, so the search needn't go past any
  // of that. Jobs that add to the same file tend to share most of their ancestry.
  var visited = Set<EntryId>()
  _ = climb(store, write, budget, edit visited, _ => false)

  spec behind = visited
  goal = store.get(write)
  outcome = climb(store, read, budget, edit visited, entry => {
    entry.file == goal.file and entry.generation == goal.generation
  })

  proof if outcome is :exhausted {
    sources_are_clear(view(store).nodes, behind, visited, u32(read), u32(write))
  }

  outcome
}

// Searches what `start` descends from, breadth first, leaving out what has been visited already.
fn climb(
  store: Store,
  start: EntryId,
  budget: Size,
  edit visited: Set<EntryId>,
  is_goal: fn(Entry) -> Bool,
) -> Outcome {
  spec nodes = view(store).nodes

  proved require is_sound(store)
  claim visited.has(start)
  claim every id in visited {
    (old visited).has(id) or is_behind(nodes, u32(id), u32(start))
  }

  claim if result is :exhausted {
    every id in visited {
      (old visited).has(id)
        or (was_climbed(nodes, visited, u32(id))
          and store.find(id) is some(entry)
          and not is_goal(entry))
    }
  }

  first = visited.size
  visited.add(start)
  for at in first..first + budget {
    invariant at <= visited.size and visited.has(start)
    invariant every i in 0..visited.size {
      id = visited.key_at(i)
      if i < first { (old visited).has(id) } else { is_behind(nodes, u32(id), u32(start)) }
    }

    invariant every i in first..at {
      id = visited.key_at(i)
      was_climbed(nodes, visited, u32(id)) and store.find(id) is some(entry) and not is_goal(entry)
    }

    if at == visited.size { return :exhausted }
    entry = store.get(visited.key_at(at))
    if is_goal(entry) { return :reached }
    proof staying_behind(nodes, u32(visited.key_at(at)), u32(start))
    for next in [entry.earlier, entry.origin, in_same_generation(store, entry, entry.later)] {
      if next is some(id) { visited.add(id) }
    }
  }

  :over_budget
}

fn search_descendants(store: Store, read: EntryId, write: EntryId, budget: Size) -> Outcome {
  proved require is_sound(store)
  claim if result is :exhausted { can_follow(view(store).nodes, u32(read), u32(write)) }

  // Reaching any of the job's reads is enough, and only they share this record of its name.
  job = store.get(read).job
  var visited = Set.of([write])
  for at in 0..budget {
    invariant every i in 0..at {
      visited.key_at(i) != read and was_descended(view(store), visited, u32(visited.key_at(i)))
    }

    proof if at == visited.size { descendants_are_clear(store, visited, u32(read), u32(write)) }
    if at == visited.size { return :exhausted }
    spec here = u32(visited.key_at(at))
    spec before = visited
    spec siblings = view(store).siblings
    entry = store.get(visited.key_at(at))
    if entry.job == job { return :reached }
    for next in [entry.later, in_same_generation(store, entry, entry.earlier)] {
      if next is some(id) { visited.add(id) }
    }

    var next_dependent = entry.first_dependent
    spec found = visited
    prove extends(found, before)
    proof lists.starting_walk(siblings, here)
    while next_dependent is some(id) {
      invariant extends(visited, found)
      invariant next_dependent is none or siblings[address(next_dependent)].owner == here
      invariant every other: u32 {
        if siblings[other].owner == here {
          holds(visited, other) or is_ahead(siblings, address(next_dependent), other)
        }
      }

      proof lists.walking(siblings, u32(id))
      if visited.size > budget { return :over_budget }
      visited.add(id)
      next_dependent = store.get(id).siblings.next
    }

    prove extends(visited, before) and was_descended(view(store), visited, here)
    prove every id: u32 {
      if was_descended(view(store), before, id) { was_descended(view(store), visited, id) }
    }
  }

  :over_budget
}

// Returns an entry's neighbor in its chain, if the two are writes in the same generation.
fn in_same_generation(store: Store, entry: Entry, neighbor: EntryId?) -> EntryId? {
  id = try neighbor
  if entry.kind is :write and store.get(id).generation == entry.generation { id } else { none }
}
