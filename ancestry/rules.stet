// The rules that researchers rely on, stated of the records themselves. Each holds of a sound
// store, and FileSystem claims that its store is always sound.

part proofs/rules

import ../storage/records { Store }
import ./layout { EntryId, FileId }
import ./proofs/changes { watches_rightly }
import ./proofs/heights { Heights, generation_is_level, is_above_its_links, leads_down }
import ./proofs/links { has_its_links }
import ./proofs/marks { due_at }
import ./proofs/soundness { is_sound }
import ./proofs/view { view }

// A source's entry and its file's record are kept for as long as a descendant's entry is.
pub proof fn sources_are_kept(store: Store, id: EntryId) {
  require is_sound(store)
  claim if store.find(id) is some(entry) {
    store.find(entry.file) is not none
      and (if entry.earlier is some(earlier) { store.find(earlier) is not none })
      and if entry.origin is some(origin) { store.find(origin) is not none }
  }

  prove has_its_links(view(store).nodes, u32(id))
}

spec fn are_in_one_generation(store: Store, a: EntryId, b: EntryId) -> Bool {
  store.find(a) is some(first)
    and store.find(b) is some(second)
    and first.kind is :write
    and second.kind is :write
    and first.file == second.file
    and first.generation == second.generation
}

// Each step goes to what an entry was made from. People see a generation as one thing, so a step
// may also go to any other write in it.
spec fn is_trail(store: Store, trail: [EntryId]) -> Bool {
  every i in 1..trail.size {
    from = store.find(trail[i - 1])
    from?.earlier == trail[i]
      or from?.origin == trail[i]
      or are_in_one_generation(store, trail[i - 1], trail[i])
  }
}

// The ancestry has no loop: a trail that leaves a generation never comes back to it.
pub proof fn has_no_loop(store: Store, trail: [EntryId]) {
  require is_sound(store), is_trail(store, trail), trail.size >= 2
  claim if trail[trail.size - 1] == trail[0] {
    every id in trail { are_in_one_generation(store, trail[0], id) }
  }

  // So no generation is among its own sources, however indirect.
  claim if store.find(trail[0]) is some(write) and write.kind is :write {
    every id in trail {
      if store.find(id) is some(read) and read.kind is :read {
        read.file != write.file or read.generation != write.generation
      }
    }
  }

  trail_never_returns(store, trail)
}

// Whether an entry is a read of one of these files, or descends from one. This goes through the
// whole ancestry, and looks at no names or generations.
pub spec fn is_made_from(store: Store, id: EntryId, sample: Set<FileId>) -> Bool {
  require is_sound(store)
  decreases store.serial(id)

  prove has_its_links(view(store).nodes, u32(id))

  entry = store.find(id) else return false
  (entry.kind is :read and sample.has(entry.file))
    or (entry.earlier is some(earlier) and is_made_from(store, earlier, sample))
    or (entry.origin is some(origin) and is_made_from(store, origin, sample))
}

// A read's memo is how many times its file had changed when the job read it.
pub spec fn has_changed_since(store: Store, read: EntryId) -> Bool {
  store.find(read) is some(entry)
    and store.find(entry.file) is some(file)
    and file.changes > store.memo(read)
}

// A source is marked as changed exactly when it has changed since it was read.
pub proof fn changes_are_marked(store: Store, id: EntryId) {
  require is_sound(store)
  claim if store.find(id) is some(read) and read.kind is :read {
    read.has_changed == has_changed_since(store, id)
  }
}

// Whether a file is stale if it's made from this entry. This looks at no marks, and goes through
// the whole ancestry. Any source that has changed since it was read counts, except that a job's
// read of the very file that it then wrote, or of one whose name that file has taken, only counts
// if a write says that it was overtaken.
pub spec fn spoils(store: Store, id: EntryId, output: FileId) -> Bool {
  require is_sound(store)
  decreases store.serial(id)

  prove has_its_links(view(store).nodes, u32(id))

  entry = store.find(id) else return false
  made = if entry.kind is :write { entry.file } else { output }
  is_cause = match entry.kind {
    :read => entry.file != output and entry.heir != output and has_changed_since(store, id)
    :write => entry.is_overtaken
  }

  is_cause
    or (entry.earlier is some(earlier) and spoils(store, earlier, made))
    or (entry.origin is some(origin) and spoils(store, origin, made))
}

// The marks give that same answer, for every entry.
pub proof fn marks_are_right(store: Store, id: EntryId, output: FileId) {
  require is_sound(store), store.find(id) is not none
  decreases store.serial(id)
  claim if store.find(id) is some(entry) {
    entry.freshness.spoils(output) == spoils(store, id, output)
      and (entry.kind is :read or entry.freshness is :fresh | :stale)
  }

  it = view(store)
  prove has_its_links(it.nodes, u32(id))
  prove it.marks[0].freshness is :fresh
    and it.marks[Int(id)].freshness == due_at(it.nodes, it.marks, id)

  // The entry's own mark is right, and so are those of the two older entries that it leads to.
  changes_are_marked(store, id)
  if store.find(id) is some(entry) {
    made = if entry.kind is :write { entry.file } else { output }
    if entry.earlier is some(earlier) { marks_are_right(store, earlier, made) }
    if entry.origin is some(origin) { marks_are_right(store, origin, made) }
  }
}

// Each entry that's still there has the same file and generation, and descends from the same ones.
pub spec fn keeps_ancestry(before: Store, after: Store) -> Bool {
  every id: u32 {
    (was, now) = (view(before).nodes[id], view(after).nodes[id])
    if was.is_entry() and now.is_entry() { now.continues(was) }
  }
}
