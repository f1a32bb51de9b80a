// Marks what a change makes stale, at the time of the change, so that asking costs nothing. An
// entry is marked at most twice in its life, so all the marking costs no more than adding the
// entries did.

import ../storage/records { Store }
import ./freshness { Freshness }
import ./layout { Entry, EntryId, FileId }

// The freshness that an entry has once it takes account of something that it depends on.
fn after(entry: Entry, cause: Freshness) -> Freshness {
  match entry.kind {
    :read => entry.freshness.combine(cause)
    :write => if cause.spoils(entry.file) { :stale } else { entry.freshness }
  }
}

// Gives a new entry the marks that it would have had if it had been there all along.
pub fn inherit(store: Store, edit entry: Entry) {
  if entry.has_changed { entry.freshness = after(entry, :only_changed(entry.file)) }
  for parent in [entry.earlier, entry.origin] {
    if parent is some(id) { entry.freshness = after(entry, store.get(id).freshness) }
  }
}

// Notes that a file's bytes have changed, and marks all that descends from a read of them.
pub fn note_change(edit store: Store, id: FileId) {
  claim store.room() == (old store).room()

  var next = store.get(id).first_watcher
  store.update(id, (edit file) => {
    file.changes += 1
    file.first_watcher = none
  })

  var work = List<(EntryId, Freshness)>()
  while next is some(read) {
    next = store.get(read).watchers.next
    store.update(read, (edit it) => { it.has_changed = true })
    work.push((read, :only_changed(id)))
    spread(edit store, edit work)
  }
}

fn spread(edit store: Store, edit work: List<(EntryId, Freshness)>) {
  claim store.room() == (old store).room()

  while work.pop() is some((id, cause)) {
    entry = store.get(id)
    freshness = after(entry, cause)
    if freshness == entry.freshness { continue }
    store.update(id, (edit it) => { it.freshness = freshness })

    if entry.later is some(later) { work.push((later, freshness)) }
    var next = entry.first_dependent
    while next is some(dependent) {
      work.push((dependent, freshness))
      next = store.get(dependent).siblings.next
    }
  }
}

pub fn is_stale(store: Store, write: EntryId) -> Bool { store.get(write).freshness is :stale }
