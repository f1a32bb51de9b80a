// Marks what a change makes stale, at the time of the change, so that asking costs nothing. An
// entry is marked at most twice in its life, so all the marking costs no more than adding the
// entries did.

import ../storage/records { Store }
import ./freshness { Freshness }
import ./layout { Entry, EntryId, FileId }
import ./proofs/lists { Member, is_ahead }
import ./proofs/soundness { grew, has_same_pins, is_sound }
import ./proofs/view { View, address, view }

// The freshness that an entry has once it takes account of something that it depends on.
fn after(entry: Entry, cause: Freshness) -> Freshness {
  match entry.kind {
    :read => entry.freshness.combine(cause)
    :write => if cause.spoils(entry.file) { :stale } else { entry.freshness }
  }
}

// Gives a new entry the marks that it would have had if it had been there all along.
pub fn inherit(store: Store, edit entry: Entry) {
  if entry.has_changed { entry.freshness = after(entry, :only_changed(entry.file)) }
  for parent in [entry.earlier, entry.origin] {
    if parent is some(id) { entry.freshness = after(entry, store.get(id).freshness) }
  }
}

// Notes that a file's bytes have changed, and marks all that descends from a read of them.
pub fn note_change(edit store: Store, id: FileId) {
  proved require is_sound(store)
  claim store.room() == (old store).room()
  claim grew(old store, store) and has_same_pins(old store, store)
  claim view(store).nodes[Int(id)].latest == view(old store).nodes[Int(id)].latest

  var next = store.get(id).first_watcher
  store.update(id, (edit file) => {
    file.changes += 1
    file.first_watcher = none
  })

  spec was = view(old store)
  spec at_end = soundness.with_change(was, u32(id))
  proof lists.starting_walk(was.watchers, u32(id))
  var work = List<(EntryId, Freshness)>()
  while next is some(read) {
    invariant view(store) == View { ..at_end, watchers: view(store).watchers }
    invariant next is none or was.watchers[address(next)].owner == u32(id)
    invariant every other: u32 {
      is_left =
        was.watchers[other].owner == u32(id) and is_ahead(was.watchers, address(next), other)
      view(store).watchers[other]
        == if is_left { was.watchers[other] } else { at_end.watchers[other] }
    }

    proof lists.walking(was.watchers, u32(read))
    next = store.get(read).watchers.next
    mark_changed(edit store, read)
    work.push((read, :only_changed(id)))
    spread(edit store, edit work)
  }

  proof soundness.counting_change(old store, store, id)
}

fn mark_changed(edit store: Store, read: EntryId) {
  spec was = view(old store)
  spec watchers =
    was.watchers.with_item_at(Int(read), Member { ..was.watchers[Int(read)], owner: 0 })

  claim view(store) == View { ..was, watchers }

  store.update(read, (edit it) => { it.has_changed = true })
}

fn spread(edit store: Store, edit work: List<(EntryId, Freshness)>) {
  claim store.room() == (old store).room() and view(store) == view(old store)

  while work.pop() is some((id, cause)) {
    invariant view(store) == view(old store)

    entry = store.get(id)
    freshness = after(entry, cause)
    if freshness == entry.freshness { continue }
    store.update(id, (edit it) => { it.freshness = freshness })

    if entry.later is some(later) { work.push((later, freshness)) }
    var next = entry.first_dependent
    while next is some(dependent) {
      work.push((dependent, freshness))
      next = store.get(dependent).siblings.next
    }
  }
}

pub fn is_stale(store: Store, write: EntryId) -> Bool { store.get(write).freshness is :stale }
