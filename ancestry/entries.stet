// Adds entries to the ancestry, and frees each as soon as nothing descends from it.

import ../storage/names
import ../storage/records { Store, no_memo }
import ./layout { Entry, EntryId, FileId, Neighbors }
import ./proofs/links
import ./proofs/lists { joined, left }
import ./proofs/soundness {
  can_add, grew, has_same_files, has_same_pins, is_sound, shrank, spare_pins,
}
import ./proofs/view { Mark, View, address, entry_node, sibling_of, view, watcher_of }
import ./staleness

// Stores an entry, and links it from its `earlier` and its `origin`. It starts with one pin, and
// takes over the pin that was on the end of its chain. A write becomes its file's latest. For
// a read, `seen` tells the proofs how many times the file had changed when it was read.
pub fn add(
  edit store: Store,
  draft: Entry,
  rank: Int,
  seen: ProofOnly<u64> = no_memo(),
) -> EntryId {
  proved require store.room() >= 1,
    is_sound(store),
    can_add(store, draft, rank, seen),
    draft.freshness is :fresh
  claim store.room() == (old store).room() - 1 and grew(old store, store)
  claim view(store).nodes[Int(result)] == entry_node(draft, old store.added.value)
  claim view(old store).nodes[Int(result)].role is :other
  claim every other: u32 {
    other == u32(result)
      or view(store).nodes[other].is_entry() == view(old store).nodes[other].is_entry()
  }

  claim view(store).seen == view(old store).seen.with_item_at(Int(result), seen)
  claim if draft.kind is :write { view(store).nodes[Int(draft.file)].latest == u32(result) }
  claim if draft.kind is :read {
    links.has_same_writes(view(old store).nodes, view(store).nodes)
  }

  claim every id: u32 {
    spare_pins(store, id) - spare_pins(old store, id)
      == if draft.kind is :write {
        0
      } else {
        Int(id == u32(result)) - Int(id != 0 and id == address(draft.earlier))
      }
  }

  var entry = Entry { ..draft, pins: 1 }
  staleness.inherit(store, edit entry)
  if entry.origin is some(origin) { entry.siblings.next = store.get(origin).first_dependent }
  if entry.is_watching() { entry.watchers.next = store.get(entry.file).first_watcher }
  id = store.add(entry, seen)

  spec serial = old store.added.value
  prove view(store) == soundness.with_unlinked(view(old store), u32(id), entry, serial, seen)
  if entry.origin is some(origin) { join_siblings(edit store, origin, id, entry.siblings) }
  if entry.is_watching() { join_watchers(edit store, entry.file, id, entry.watchers) }
  if entry.earlier is some(earlier) { follow(edit store, earlier, id) }
  prove view(store).nodes == links.with_later(
    view(old store).nodes.with_item_at(Int(id), entry_node(entry, serial)),
    address(entry.earlier),
    u32(id),
  )
  if entry.kind is :write { count_write(edit store, entry.file, id) }
  store.set_rank(id, rank)
  proof soundness.adding(old store, store, id, entry, rank, seen)
  id
}

// Makes an entry the end of a chain, in place of the one that was.
fn follow(edit store: Store, earlier: EntryId, id: EntryId) {
  spec was = view(old store)
  spec at = Int(earlier)
  spec nodes = links.with_later(was.nodes, u32(earlier), u32(id))

  claim view(store) == View { ..was, nodes, pins: was.pins.with_item_at(at, was.pins[at] - 1) }

  store.update(earlier, (edit it) => {
    it.later = id
    it.pins -= 1
  })
}

fn count_write(edit store: Store, file: FileId, id: EntryId) {
  spec was = view(old store)

  claim view(store) == View { ..was, nodes: links.with_latest(was.nodes, u32(file), u32(id)) }

  store.update(file, (edit it) => {
    it.write_count += 1
    it.latest = id
  })
}

pub fn pin(edit store: Store, id: EntryId) {
  proved require is_sound(store), view(store).nodes[Int(id)].role is :write
  claim is_sound(store) and view(store) == View { ..view(old store), pins: view(store).pins }
  claim every other: u32 {
    spare_pins(store, other) == spare_pins(old store, other) + Int(other == u32(id))
  }

  store.update(id, (edit it) => { it.pins += 1 })
  proof soundness.repinning(old store, store, id, 1)
}

// Removes a pin, and frees nothing.
pub fn drop_pin(edit store: Store, id: EntryId) {
  proved require is_sound(store), spare_pins(store, u32(id)) >= 1
  claim is_sound(store) and view(store) == View { ..view(old store), pins: view(store).pins }
  claim every other: u32 {
    spare_pins(store, other) == spare_pins(old store, other) - Int(other == u32(id))
  }

  store.update(id, (edit it) => { it.pins -= 1 })
  proof soundness.repinning(old store, store, id, -1)
}

// None of these files has any entries left.
pub spec fn are_unused(store: Store, files: [FileId]) -> Bool {
  every file in files { view(store).nodes[Int(file)].write_count == 0 }
}

// Removes a pin, and frees the entries that only it was keeping. The deleted files that this leaves
// with no entries are added to `forgotten`.
pub fn unpin(edit store: Store, id: EntryId, edit forgotten: List<FileId>) {
  proved require is_sound(store), spare_pins(store, u32(id)) >= 1, are_unused(store, forgotten)
  claim shrank(old store, store) and are_unused(store, forgotten)
  claim has_same_files(old store, store)
  claim every other: u32 {
    spare_pins(store, other) == spare_pins(old store, other) - Int(other == u32(id))
  }

  drop_pin(edit store, id)
  if is_needed(store.get(id)) { return }

  var unneeded: List<EntryId> = [id]
  while unneeded.pop() is some(next) {
    invariant shrank(old store, store) and are_unused(store, forgotten)
    invariant has_same_files(old store, store)
    invariant every other in unneeded { is_unneeded(store, other) }

    entry = store.get(next)
    remove(edit store, next, entry)
    if entry.earlier is some(earlier) and not is_needed(store.get(earlier)) {
      unneeded.push(earlier)
    }

    if entry.origin is some(origin) and not is_needed(store.get(origin)) { unneeded.push(origin) }
    if entry.kind is :write and store.get(entry.file).write_count == 0 {
      forgotten.push(entry.file)
    }
  }
}

pub fn is_needed(entry: Entry) -> Bool {
  entry.pins > 0 or entry.later is not none or entry.first_dependent is not none
}

spec fn is_unneeded(store: Store, id: EntryId) -> Bool {
  it = view(store)
  it.pins[Int(id)] == 0 and it.nodes[Int(id)].later == 0 and it.siblings[Int(id)].first == 0
}

fn remove(edit store: Store, id: EntryId, entry: Entry) {
  proved require is_sound(store), store.find(id) == entry, is_unneeded(store, id)
  claim shrank(old store, store) and has_same_pins(old store, store)
  claim has_same_files(old store, store)
  claim every other: EntryId {
    if is_unneeded(old store, other) { is_unneeded(store, other) }
  }

  claim every file: u32 {
    if view(old store).nodes[file].write_count == 0 { view(store).nodes[file].write_count == 0 }
  }

  spec was = view(store)
  prove was.nodes[Int(id)] == entry_node(entry, store.serial(id))
  prove was.siblings[Int(id)] == sibling_of(entry, store.serial(id))
  prove was.watchers[Int(id)] == watcher_of(entry, store.serial(id))
  proof lists.neighbors(was.siblings, u32(id))
  if entry.earlier is some(earlier) {
    store.update(earlier, (edit it) => { it.later = none })
  } else if entry.job is some(name) {
    names.remove(edit store, name)
    proof soundness.changing_names(old store, store)
  }

  prove view(store) == View { ..was, nodes: links.with_later(was.nodes, address(entry.earlier), 0) }
  if entry.origin is some(origin) { leave_siblings(edit store, origin, entry.siblings) }
  if entry.is_watching() { leave_watchers(edit store, entry.file, entry.watchers) }
  if entry.kind is :write {
    store.update(entry.file, (edit file) => { file.write_count -= 1 })
  }

  store.remove(id)
  prove view(store).nodes == links.without_entry(was.nodes, u32(id))
  prove view(store).pins == was.pins
  prove view(store).siblings == lists.without_member(was.siblings, u32(id))
  prove view(store).watchers == lists.without_member(was.watchers, u32(id))
  prove view(store).marks == was.marks.with_item_at(Int(id), Mark {})
  prove view(store).seen == was.seen.with_item_at(Int(id), 0)
  proof soundness.removing(old store, store, id)
}

fn join_siblings(edit store: Store, origin: EntryId, id: EntryId, place: Neighbors) {
  spec was = view(old store)
  spec siblings = joined(was.siblings, u32(origin), u32(id), address(place.next))

  claim view(store) == View { ..was, siblings }

  if place.next is some(next) {
    store.update(next, (edit it) => { it.siblings.previous = id })
  }

  store.update(origin, (edit it) => { it.first_dependent = id })
}

fn leave_siblings(edit store: Store, origin: EntryId, place: Neighbors) {
  spec was = view(old store)
  spec siblings = left(was.siblings, u32(origin), address(place.previous), address(place.next))

  claim view(store) == View { ..was, siblings }

  if place.next is some(next) {
    store.update(next, (edit it) => { it.siblings.previous = place.previous })
  }

  if place.previous is some(previous) {
    store.update(previous, (edit it) => { it.siblings.next = place.next })
  } else {
    store.update(origin, (edit it) => { it.first_dependent = place.next })
  }
}

fn join_watchers(edit store: Store, file: FileId, id: EntryId, place: Neighbors) {
  spec was = view(old store)
  spec watchers = joined(was.watchers, u32(file), u32(id), address(place.next))

  claim view(store) == View { ..was, watchers }

  if place.next is some(next) {
    store.update(next, (edit it) => { it.watchers.previous = id })
  }

  store.update(file, (edit it) => { it.first_watcher = id })
}

fn leave_watchers(edit store: Store, file: FileId, place: Neighbors) {
  spec was = view(old store)
  spec watchers = left(was.watchers, u32(file), address(place.previous), address(place.next))

  claim view(store) == View { ..was, watchers }

  if place.next is some(next) {
    store.update(next, (edit it) => { it.watchers.previous = place.previous })
  }

  if place.previous is some(previous) {
    store.update(previous, (edit it) => { it.watchers.next = place.next })
  } else {
    store.update(file, (edit it) => { it.first_watcher = place.next })
  }
}
