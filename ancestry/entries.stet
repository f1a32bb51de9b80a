// Adds entries to the ancestry, and frees each as soon as nothing descends from it.

import ../storage/names
import ../storage/records { Store }
import ./layout { Entry, EntryId, FileId, Neighbors }
import ./staleness

// Stores an entry, and links it from its `earlier` and its `origin`. It starts with one pin, and
// takes over the pin that was on the end of its chain.
pub fn add(edit store: Store, draft: Entry) -> EntryId {
  proved require store.room() >= 1
  claim store.room() == (old store).room() - 1

  var entry = Entry { ..draft, pins: 1 }
  staleness.inherit(store, edit entry)
  if entry.origin is some(origin) { entry.siblings.next = store.get(origin).first_dependent }
  if entry.is_watching() { entry.watchers.next = store.get(entry.file).first_watcher }
  id = store.add(entry)

  if entry.origin is some(origin) { join_siblings(edit store, origin, id, entry.siblings) }
  if entry.is_watching() { join_watchers(edit store, entry.file, id, entry.watchers) }
  if entry.earlier is some(earlier) {
    store.update(earlier, (edit it) => {
      it.later = id
      it.pins -= 1
    })
  }

  if entry.kind is :write {
    store.update(entry.file, (edit file) => { file.write_count += 1 })
  }

  id
}

pub fn pin(edit store: Store, id: EntryId) {
  store.update(id, (edit it) => { it.pins += 1 })
}

// Removes a pin, and frees the entries that only it was keeping. The deleted files that this leaves
// with no entries are added to `forgotten`.
pub fn unpin(edit store: Store, id: EntryId, edit forgotten: List<FileId>) {
  store.update(id, (edit it) => { it.pins -= 1 })
  if is_needed(store.get(id)) { return }

  var unneeded: List<EntryId> = [id]
  while unneeded.pop() is some(next) {
    entry = store.get(next)
    remove(edit store, next, entry)
    if entry.earlier is some(earlier) and not is_needed(store.get(earlier)) {
      unneeded.push(earlier)
    }

    if entry.origin is some(origin) and not is_needed(store.get(origin)) { unneeded.push(origin) }
    if entry.kind is :write and store.get(entry.file).write_count == 0 {
      forgotten.push(entry.file)
    }
  }
}

fn is_needed(entry: Entry) -> Bool {
  entry.pins > 0 or entry.later is not none or entry.first_dependent is not none
}

fn remove(edit store: Store, id: EntryId, entry: Entry) {
  if entry.earlier is some(earlier) {
    store.update(earlier, (edit it) => { it.later = none })
  } else if entry.job is some(name) {
    names.remove(edit store, name)
  }

  if entry.origin is some(origin) { leave_siblings(edit store, origin, entry.siblings) }
  if entry.is_watching() { leave_watchers(edit store, entry.file, entry.watchers) }
  if entry.kind is :write {
    store.update(entry.file, (edit file) => { file.write_count -= 1 })
  }

  store.remove(id)
}

fn join_siblings(edit store: Store, origin: EntryId, id: EntryId, place: Neighbors) {
  if place.next is some(next) {
    store.update(next, (edit it) => { it.siblings.previous = id })
  }

  store.update(origin, (edit it) => { it.first_dependent = id })
}

fn leave_siblings(edit store: Store, origin: EntryId, place: Neighbors) {
  if place.next is some(next) {
    store.update(next, (edit it) => { it.siblings.previous = place.previous })
  }

  if place.previous is some(previous) {
    store.update(previous, (edit it) => { it.siblings.next = place.next })
  } else {
    store.update(origin, (edit it) => { it.first_dependent = place.next })
  }
}

fn join_watchers(edit store: Store, file: FileId, id: EntryId, place: Neighbors) {
  if place.next is some(next) {
    store.update(next, (edit it) => { it.watchers.previous = id })
  }

  store.update(file, (edit it) => { it.first_watcher = id })
}

fn leave_watchers(edit store: Store, file: FileId, place: Neighbors) {
  if place.next is some(next) {
    store.update(next, (edit it) => { it.watchers.previous = place.previous })
  }

  if place.previous is some(previous) {
    store.update(previous, (edit it) => { it.watchers.next = place.next })
  } else {
    store.update(file, (edit it) => { it.first_watcher = place.next })
  }
}
