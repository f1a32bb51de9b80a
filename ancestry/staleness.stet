// Marks what a change makes stale, at the time of the change, so that asking costs nothing. An
// entry is marked at most three times in its life, so all the marking costs no more than adding the
// entries did.

import ../storage/records { Store }
import ./freshness { Freshness }
import ./layout { Entry, EntryId, FileId }
import ./proofs/links { has_its_links, is_linked }
import ./proofs/lists { Member, is_ahead, is_listed }
import ./proofs/marks { due, effect, is_marked, is_settling, passes_on, worse }
import ./proofs/soundness { grew, has_same_pins, is_sound }
import ./proofs/view { Mark, View, address, entry_node, mark_of, view }
import ./rules

// The freshness that an entry has once it takes account of something that it depends on.
fn after(entry: Entry, cause: Freshness) -> Freshness {
  claim result == worse(entry.freshness, effect(entry_node(entry, 0), cause))

  match entry.kind {
    :read => entry.freshness.combine(cause)
    :write => if cause.spoils(entry.file) { :stale } else { entry.freshness }
  }
}

// Gives a new entry the marks that it would have had if it had been there all along.
pub fn inherit(store: Store, edit entry: Entry) {
  proved require is_sound(store), entry.freshness is :fresh
  claim entry == Entry {
    ..old entry,
    freshness: due(view(store).marks, entry_node(entry, 0), mark_of(entry).own),
  }

  if entry.kind is :write and entry.is_overtaken { entry.freshness = :stale }
  if entry.has_changed {
    entry.freshness = after(entry, Freshness.of_change(entry.file, entry.heir))
  }

  for parent in [entry.earlier, entry.origin] {
    if parent is some(id) { entry.freshness = after(entry, store.get(id).freshness) }
  }
}

// Notes that a file's bytes have changed, or that an heir has taken its name, and marks all that
// descends from a read of it.
pub fn note_change(edit store: Store, id: FileId, heir: FileId? = none) {
  proved require is_sound(store)
  claim store.room() == (old store).room()
  claim grew(old store, store) and has_same_pins(old store, store)
  claim view(store).nodes[Int(id)].latest == view(old store).nodes[Int(id)].latest
  claim every other: u32 {
    view(store).nodes[other].role == view(old store).nodes[other].role
  }

  var next = store.get(id).first_watcher
  store.update(id, (edit file) => {
    file.changes += 1
    file.first_watcher = none
  })

  spec was = view(old store)
  spec at_end = soundness.with_change(was, u32(id))
  proof soundness.before_marking(old store, id)
  proof lists.starting_walk(was.watchers, u32(id))
  cause = Freshness.of_change(id, heir)
  var work = List<(EntryId, Freshness)>()
  while next is some(read) {
    invariant view(store)
      == View { ..at_end, watchers: view(store).watchers, marks: view(store).marks }
    invariant is_marked(at_end.nodes, view(store).marks) and work.is_empty()
    invariant next is none or was.watchers[address(next)].owner == u32(id)
    invariant every other: u32 {
      is_left =
        was.watchers[other].owner == u32(id) and is_ahead(was.watchers, address(next), other)
      view(store).watchers[other]
        == if is_left { was.watchers[other] } else { at_end.watchers[other] }
    }

    proof lists.walking(was.watchers, u32(read))
    next = store.get(read).watchers.next
    proof soundness.watcher(old store, read)
    proof marks.unsettling(at_end.nodes, view(store).marks, read, cause)
    mark_changed(edit store, read, heir)
    work.push((read, cause))
    spread(edit store, edit work)
  }

  proof soundness.counting_change(old store, store, id)
}

// A read's job has come too late to update its heir in place, so the change spoils that as well.
pub fn drop_heir(edit store: Store, read: EntryId) {
  proved require is_sound(store)
  claim is_sound(store) and store.room() == (old store).room()
  claim view(store) == View { ..view(old store), marks: view(store).marks }

  entry = store.get(read)
  if entry.kind is :write or not entry.has_changed { return }
  cause = Freshness.of_change(entry.file, none)
  proof marks.unsettling(view(store).nodes, view(store).marks, read, cause)
  var work: List<(EntryId, Freshness)> = [(read, cause)]
  mark_changed(edit store, read, none)
  spread(edit store, edit work)
}

fn mark_changed(edit store: Store, read: EntryId, heir: FileId?) {
  spec was = view(old store)
  spec at = Int(read)

  claim view(store) == View {
    ..was,
    watchers: was.watchers.with_item_at(at, Member { ..was.watchers[at], owner: 0 }),
    marks: view(store).marks,
  }

  claim if (old store).find(read) is some(entry) and entry.kind is :read {
    view(store).marks == was.marks.with_item_at(at, Mark {
      ..was.marks[at],
      own: Freshness.of_change(entry.file, heir),
    })
  }

  store.update(read, (edit it) => {
    it.has_changed = true
    it.heir = heir
  })
}

fn spread(edit store: Store, edit work: List<(EntryId, Freshness)>) {
  spec was = view(old store)

  proved require is_linked(was.nodes),
    is_listed(was.siblings),
    is_settling(was.nodes, was.marks, work)
  claim store.room() == (old store).room()
    and view(store) == View { ..was, marks: view(store).marks }
  claim is_marked(was.nodes, view(store).marks) and work.is_empty()

  while work.pop() is some((id, cause)) {
    invariant view(store) == View { ..was, marks: view(store).marks }
    invariant is_settling(was.nodes, view(store).marks, work)

    spec rest = work
    spec before = view(store).marks
    entry = store.get(id)
    freshness = after(entry, cause)
    if freshness != entry.freshness {
      mark(edit store, id, freshness)
      queue_dependents(store, id, freshness, edit work)
    } else if entry.kind is :write and freshness is :fresh {
      mark_in_place(edit store, id)
    }

    proof marks.settling(was.nodes, before, rest, id, cause, work)
  }

  proof marks.settled(was.nodes, view(store).marks)
}

fn mark(edit store: Store, id: EntryId, freshness: Freshness) {
  spec was = view(old store)

  claim view(store) == View {
    ..was,
    marks: was.marks.with_item_at(Int(id), Mark { ..was.marks[Int(id)], freshness }),
  }

  store.update(id, (edit it) => { it.freshness = freshness })
}

// A write that a change has spared is an update in place, though it may have been to a draft.
fn mark_in_place(edit store: Store, write: EntryId) {
  claim view(store) == view(old store) and store.room() == (old store).room()

  var next: EntryId? = write
  while next is some(id) and not store.get(id).is_in_place {
    invariant view(store) == view(old store) and store.room() == (old store).room()

    store.update(id, (edit it) => { it.is_in_place = true })
    next = store.get(id).later
  }
}

// Adds a task for each entry whose `earlier` or `origin` is this one.
fn queue_dependents(
  store: Store,
  id: EntryId,
  freshness: Freshness,
  edit work: List<(EntryId, Freshness)>,
) {
  spec nodes = view(store).nodes
  spec siblings = view(store).siblings

  proved require is_linked(nodes), is_listed(siblings)
  claim passes_on(nodes, old work, work, id, freshness)
  claim every other: EntryId {
    if marks.depends_on(nodes, other, id) { work.has((other, freshness)) }
  } by {
    prove has_its_links(nodes, u32(other))
  }

  entry = store.get(id)
  prove has_its_links(nodes, u32(id))
  if entry.later is some(later) { work.push((later, freshness)) }

  proof lists.starting_walk(siblings, u32(id))
  var next = entry.first_dependent
  while next is some(dependent) {
    invariant passes_on(nodes, old work, work, id, freshness)
    invariant if entry.later is some(later) { work.has((later, freshness)) }
    invariant next is none or siblings[address(next)].owner == u32(id)
    invariant every other: EntryId {
      if siblings[Int(other)].owner == u32(id) {
        work.has((other, freshness)) or is_ahead(siblings, address(next), u32(other))
      }
    }

    proof lists.walking(siblings, u32(dependent))
    work.push((dependent, freshness))
    next = store.get(dependent).siblings.next
  }
}

pub fn is_stale(store: Store, write: EntryId) -> Bool {
  proved require is_sound(store)
  claim if store.find(write) is some(entry) and entry.kind is :write {
    result == rules.spoils(store, write, entry.file)
  }

  entry = store.get(write)
  proof rules.marks_are_right(store, write, entry.file)
  entry.freshness is :stale
}
