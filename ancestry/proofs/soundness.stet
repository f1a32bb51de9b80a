// Everything that's true of the records between calls, and why each kind of edit keeps it so.

import ../../storage/names
import ../../storage/records { Store }
import ../layout { Entry, EntryId, FileId }
import ./changes { is_watched, watches_rightly }
import ./heights { has_empty_generation, is_layered }
import ./links { can_become, has_grown, has_shrunk, is_linked, is_pinned }
import ./lists { is_listed }
import ./marks { due, is_marked }
import ./ranking { can_rank, is_ranked }
import ./view { Mark, Node, View, address, entry_node, mark_of, sibling_of, view, watcher_of }

pub spec fn is_sound(store: Store) -> Bool {
  it = view(store)
  is_linked(it.nodes)
    and is_pinned(it.nodes, it.pins)
    and is_listed(it.siblings)
    and is_layered(it.nodes)
    and is_ranked(it.nodes, it.ranks)
    and is_listed(it.watchers)
    and is_watched(it.nodes, it.watchers, it.seen)
    and is_marked(it.nodes, it.marks)
}

pub spec fn spare_pins(store: Store, id: u32) -> Int {
  links.spare_pins(view(store).nodes, view(store).pins, id)
}

// The store is sound, and has every record that it had, each still saying what it did.
pub spec fn grew(before: Store, after: Store) -> Bool {
  is_sound(after) and has_grown(view(before).nodes, view(after).nodes)
}

// The store is sound, and the records that are left still say what they did.
pub spec fn shrank(before: Store, after: Store) -> Bool {
  is_sound(after) and has_shrunk(view(before).nodes, view(after).nodes)
}

// No file has been written or deleted, and no entry that's left has become stale or fresh.
pub spec fn has_same_files(before: Store, after: Store) -> Bool {
  (was, now) = (view(before), view(after))
  every id: u32 {
    now.nodes[id].latest == was.nodes[id].latest
      and if now.nodes[id].is_entry() { now.marks[id] == was.marks[id] }
  }
}

// The same, except that these files have been deleted.
pub spec fn has_deleted(before: Store, after: Store, files: [FileId]) -> Bool {
  (was, now) = (view(before), view(after))
  (every id: FileId {
    now.nodes[Int(id)].latest == if files.has(id) { 0 } else { was.nodes[Int(id)].latest }
  })
    and every id: u32 {
      if now.nodes[id].is_entry() { now.marks[id] == was.marks[id] }
    }
}

pub spec fn has_same_pins(before: Store, after: Store) -> Bool {
  every id: u32 { spare_pins(after, id) == spare_pins(before, id) }
}

// The draft leads to records that fit it, makes no loop, and says truly whether it has changed.
pub spec fn can_add(store: Store, draft: Entry, rank: Int, seen: u64) -> Bool {
  links.can_add(view(store).nodes, entry_node(draft, 0))
    and can_rank(view(store).nodes, view(store).ranks, entry_node(draft, 0), rank)
    and (draft.kind is :read
      or draft.earlier is not none
      or has_empty_generation(view(store).nodes, u32(draft.file)))
    and draft.first_dependent is none
    and draft.siblings.previous is none
    and draft.watchers.previous is none
    and watches_rightly(view(store).nodes, entry_node(draft, 0), watcher_of(draft, 0).owner, seen)
    and if draft.kind is :read and draft.earlier is some(earlier) {
      spare_pins(store, u32(earlier)) >= 1
    }
}

// An entry has been stored, and nothing leads to it yet.
pub spec fn with_unlinked(was: View, id: u32, entry: Entry, serial: Int, seen: u64) -> View {
  View {
    nodes: was.nodes.with_item_at(id, entry_node(entry, serial)),
    pins: was.pins.with_item_at(id, 1),
    siblings: was.siblings.with_item_at(id, sibling_of(entry, serial)),
    watchers: was.watchers.with_item_at(id, watcher_of(entry, serial)),
    marks: was.marks.with_item_at(id, mark_of(entry)),
    ranks: was.ranks,
    seen: was.seen.with_item_at(id, seen),
  }
}

pub spec fn with_entry(
  was: View,
  id: u32,
  entry: Entry,
  serial: Int,
  rank: Int,
  seen: u64,
) -> View {
  node = entry_node(entry, serial)
  View {
    nodes: links.with_entry(was.nodes, id, node),
    pins: links.with_pin_moved(was.pins, node.earlier, id),
    siblings: lists.with_member(was.siblings, id, sibling_of(entry, serial)),
    watchers: lists.with_member(was.watchers, id, watcher_of(entry, serial)),
    marks: was.marks.with_item_at(id, mark_of(entry)),
    ranks: was.ranks.with_item_at(id, rank),
    seen: was.seen.with_item_at(id, seen),
  }
}

pub spec fn without_entry(was: View, id: u32) -> View {
  View {
    nodes: links.without_entry(was.nodes, id),
    pins: was.pins,
    siblings: lists.without_member(was.siblings, id),
    watchers: lists.without_member(was.watchers, id),
    marks: was.marks.with_item_at(id, Mark {}),
    ranks: was.ranks,
    seen: was.seen.with_item_at(id, 0),
  }
}

pub proof fn adding(before: Store, after: Store, id: EntryId, entry: Entry, rank: Int, seen: u64) {
  require is_sound(before), can_add(before, entry, rank, seen), before.slots[Int(id)].tag is :vacant
  require if entry.origin is some(origin) {
    entry.siblings.next == before.find(origin)?.first_dependent
  }

  require if entry.is_watching() {
    entry.watchers.next == before.find(entry.file)?.first_watcher
  }

  require entry.freshness == due(view(before).marks, entry_node(entry, 0), mark_of(entry).own)
  require view(after) == with_entry(view(before), u32(id), entry, before.added.value, rank, seen)
  claim grew(before, after)
  claim every other: u32 {
    spare_pins(after, other) - spare_pins(before, other)
      == if entry.kind is :write {
        0
      } else {
        Int(other == u32(id)) - Int(other != 0 and other == address(entry.earlier))
      }
  }

  was = view(before)
  node = entry_node(entry, before.added.value)
  links.adding(was.nodes, u32(id), node)
  links.adding_pins(was.nodes, was.pins, u32(id), node)
  if node.role is :write
      and node.origin != 0
      and node.earlier != 0
      and node.shares_generation(was.nodes[node.earlier]) {
    ranking.following(was.nodes, was.ranks, node.origin, node.earlier)
  }

  heights.adding(was.nodes, u32(id), node)
  ranking.adding(was.nodes, was.ranks, u32(id), node, rank)
  lists.joining(was.siblings, u32(id), sibling_of(entry, before.added.value))
  lists.joining(was.watchers, u32(id), watcher_of(entry, before.added.value))
  now = view(after)
  marks.keeping(was.nodes, was.marks, now.nodes, u32(id), mark_of(entry))
  prove every x: u32 {
    watches_rightly(now.nodes, now.nodes[x], now.watchers[x].owner, now.seen[x])
  } by {
    prove watches_rightly(was.nodes, was.nodes[x], was.watchers[x].owner, was.seen[x])
    prove links.has_its_links(was.nodes, x)
  }
}

pub proof fn removing(before: Store, after: Store, id: EntryId) {
  require is_sound(before), view(after) == without_entry(view(before), u32(id))
  require before.find(id) is some(it)
    and it.pins == 0
    and it.later is none
    and it.first_dependent is none
  claim shrank(before, after)
  claim has_same_pins(before, after)

  was = view(before)
  lists.is_empty(was.siblings, u32(id))
  prove every other, node in was.nodes { not node.is_entry() or node.origin != u32(id) } by {
    prove was.siblings[other].owner != u32(id)
  }

  links.removing_pins(was.nodes, was.pins, u32(id))
  links.removing(was.nodes, u32(id))
  heights.keeping(was.nodes, view(after).nodes)
  ranking.keeping(was.nodes, view(after).nodes, was.ranks)
  lists.leaving(was.siblings, u32(id))
  lists.leaving(was.watchers, u32(id))
  now = view(after)
  marks.keeping(was.nodes, was.marks, now.nodes, u32(id), Mark {})
  prove every x: u32 {
    watches_rightly(now.nodes, now.nodes[x], now.watchers[x].owner, now.seen[x])
  } by {
    prove watches_rightly(was.nodes, was.nodes[x], was.watchers[x].owner, was.seen[x])
    prove links.has_its_links(was.nodes, x)
  }
}

pub proof fn changing_names(before: Store, after: Store) {
  require names.differs_in_names(before, after), after.ranks.all() == before.ranks.all()
  claim view(after) == view(before)
}

// One file record has been added, changed or freed.
pub proof fn changing_file(before: Store, after: Store, id: FileId) {
  spec was = view(before).nodes[Int(id)]
  spec now = view(after).nodes[Int(id)]

  require is_sound(before), can_become(was, now)
  require before.slots[Int(id)].tag is not :entry, after.slots[Int(id)].tag is not :entry
  require if after.find(id) is some(file) {
    file.changes == was.changes and file.first_watcher == before.find(id)?.first_watcher
  }

  require after.slots == before.slots.with_item_at(Int(id), after.slots[Int(id)])
  require after.ranks.all() == before.ranks.all()

  claim if now.role is :file { grew(before, after) } else { shrank(before, after) }
  claim every other: u32 {
    spare_pins(after, other)
      == spare_pins(before, other)
        + Int(other != 0 and other == was.latest and now.role is :file and now.latest == 0)
  }

  it = view(before)
  lists.neighbors(it.watchers, u32(id))
  prove every x: u32 {
    if now.role is :other and it.nodes[x].is_entry() { it.nodes[x].file != u32(id) }
  } by {
    prove links.has_its_links(it.nodes, x) and links.has_its_writes(it.nodes, u32(id))
  }

  prove it.watchers[Int(id)] == view(after).watchers[Int(id)] by {
    first = it.watchers[Int(id)].first
    prove watches_rightly(it.nodes, it.nodes[first], it.watchers[first].owner, it.seen[first])
  }

  prove view(after) == View { ..view(before), nodes: view(before).nodes.with_item_at(Int(id), now) }
  prove every x: u32 {
    watches_rightly(view(after).nodes, view(after).nodes[x], it.watchers[x].owner, it.seen[x])
  } by {
    prove watches_rightly(it.nodes, it.nodes[x], it.watchers[x].owner, it.seen[x])
  }

  links.changing_file(view(before).nodes, u32(id), now)
  heights.keeping(view(before).nodes, view(after).nodes)
  ranking.keeping(it.nodes, view(after).nodes, it.ranks)
  marks.keeping(it.nodes, it.marks, view(after).nodes, u32(id), it.marks[Int(id)])
  links.changing_file_pins(view(before).nodes, view(before).pins, u32(id), now)
}

// A file has counted a change, and let go of its watchers.
pub spec fn with_change(was: View, file: u32) -> View {
  View {
    ..was,
    nodes: was.nodes.with_item_at(file, Node {
      ..was.nodes[file],
      changes: was.nodes[file].changes + 1,
    }),
    watchers: lists.emptied(was.watchers, file),
  }
}

// Counting a change leaves the links and the marks right, until the first watcher is told.
pub proof fn before_marking(store: Store, id: FileId) {
  require is_sound(store), store.find(id) is not none

  spec was = view(store)
  spec nodes = with_change(was, u32(id)).nodes

  claim is_linked(nodes) and is_marked(nodes, was.marks)

  links.changing_file(was.nodes, u32(id), nodes[Int(id)])
}

pub proof fn watcher(store: Store, id: EntryId) {
  require is_sound(store)

  spec it = view(store)

  claim watches_rightly(it.nodes, it.nodes[Int(id)], it.watchers[Int(id)].owner, it.seen[Int(id)])
}

pub proof fn counting_change(before: Store, after: Store, id: FileId) {
  require is_sound(before),
    before.find(id) is not none,
    view(after) == View { ..with_change(view(before), u32(id)), marks: view(after).marks }
  require is_marked(view(after).nodes, view(after).marks)
  claim grew(before, after) and has_same_pins(before, after)

  (was, now) = (view(before), view(after))
  links.changing_file(was.nodes, u32(id), now.nodes[Int(id)])
  links.changing_file_pins(was.nodes, was.pins, u32(id), now.nodes[Int(id)])
  heights.keeping(was.nodes, now.nodes)
  ranking.keeping(was.nodes, now.nodes, was.ranks)
  lists.emptying(was.watchers, u32(id))
  prove every x: u32 {
    watches_rightly(now.nodes, now.nodes[x], now.watchers[x].owner, now.seen[x])
  }
}

// A pin has been put on a write, or a spare one has been taken off any entry.
pub proof fn repinning(before: Store, after: Store, id: EntryId, change: Int) {
  require is_sound(before)
  require after.slots == before.slots.with_item_at(Int(id), after.slots[Int(id)])
  require after.ranks.all() == before.ranks.all()
  require after.serial(id) == before.serial(id), after.memo(id) == before.memo(id)
  require before.find(id) is some(was)
    and after.find(id) is some(now)
    and now.pins == was.pins + change
    and now == Entry { ..was, pins: now.pins }
    and if change > 0 { was.kind is :write } else { spare_pins(before, u32(id)) + change >= 0 }
  claim is_sound(after) and view(after) == View { ..view(before), pins: view(after).pins }
  claim every other: u32 {
    spare_pins(after, other)
      == spare_pins(before, other) + if other == u32(id) { change } else { 0 }
  }

  was = view(before)
  prove view(after)
    == View { ..was, pins: was.pins.with_item_at(Int(id), was.pins[Int(id)] + change) }
}

// A file's latest write is there, and is what the file takes it for.
pub proof fn latest_write(store: Store, id: FileId) {
  require is_sound(store)

  spec nodes = view(store).nodes

  claim links.has_its_writes(nodes, u32(id)) and links.has_its_links(nodes, nodes[Int(id)].latest)
}

pub proof fn starting(store: Store) {
  require every slot in store.slots { slot.tag is :vacant }
  claim is_sound(store)

  heights.starting(view(store).nodes)
}

pub proof fn pinned_entry(store: Store, id: u32) {
  require is_sound(store)

  spec nodes = view(store).nodes

  claim if spare_pins(store, id) >= 1 { nodes[id].is_entry() and links.has_its_links(nodes, id) }
}
