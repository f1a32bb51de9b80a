// The records as proofs see them. Each part of a view has an item for every address, with just the
// fields that one rule is about, so an edit of any other field plainly keeps that rule.

import ../../storage/records { Id, Slot, Store, address_count }
import ../freshness { Freshness }
import ../layout { Entry, File }
import ./lists { Member }

pub type Role = other | file | read | write

// A file record or an entry. A link is an address, or 0 for none.
pub spec data Node {
  role: Role = :other,
  generation: Int = 0,

  // These are for an entry.
  file: u32 = 0,
  earlier: u32 = 0,
  later: u32 = 0,
  origin: u32 = 0,
  serial: Int = 0,

  // These are for a file.
  latest: u32 = 0,
  write_count: Int = 0,
  changes: Int = 0,
}

pub spec fn Node.is_entry(self) -> Bool { @role is :read | :write }

pub spec fn Node.shares_generation(self, other: Node) -> Bool {
  @role is :write
    and other.role is :write
    and @file == other.file
    and @generation == other.generation
}

// This is the same record at a later time. What an entry descends from never changes.
pub spec fn Node.continues(self, was: Node) -> Bool {
  if @role is not :file { return self == Node { ..was, later: @later } }
  was.role is :file and @changes >= was.changes and @generation >= was.generation
}

// An entry's freshness, and what that would be if nothing behind it had changed.
pub spec data Mark { freshness: Freshness = :fresh, own: Freshness = :fresh }

pub spec data View {
  nodes: List<Node>,
  pins: List<Int>,
  siblings: List<Member>,
  watchers: List<Member>,
  marks: List<Mark>,
  ranks: List<Int>,

  // For each read, how many times its file had changed when it was read.
  seen: List<Int>,
}
  where nodes.size == address_count,
    pins.size == address_count,
    siblings.size == address_count,
    watchers.size == address_count,
    marks.size == address_count,
    ranks.size == address_count,
    seen.size == address_count

pub spec fn view(store: Store) -> View {
  View {
    nodes: store.slots.map(slot => node_in(slot)),
    pins: store.slots.map(slot => pins_in(slot)),
    siblings: store.slots.map(slot => sibling_in(slot)),
    watchers: store.slots.map(slot => watcher_in(slot)),
    marks: store.slots.map(slot => if slot.record<Entry>() is some(entry) {
      mark_of(entry)
    } else {
      Mark {}
    }),
    ranks: store.ranks.all(),
    seen: store.slots.map(slot => if slot.tag is :entry { Int(slot.memo) } else { 0 }),
  }
}

pub spec fn address<R>(id: Id<R>?) -> u32 {
  if id is some(it) { u32(it) } else { 0 }
}

pub spec fn entry_node(entry: Entry, serial: Int) -> Node {
  Node {
    role: if entry.kind is :read { :read } else { :write },
    generation: entry.generation,
    file: u32(entry.file),
    earlier: address(entry.earlier),
    later: address(entry.later),
    origin: address(entry.origin),
    serial,
  }
}

pub spec fn file_node(file: File) -> Node {
  Node {
    role: :file,
    generation: file.generation,
    latest: address(file.latest),
    write_count: file.write_count,
    changes: file.changes,
  }
}

spec fn node_in(slot: Slot) -> Node {
  if slot.record<Entry>() is some(entry) { return entry_node(entry, slot.serial) }
  if slot.record<File>() is some(file) { file_node(file) } else { Node {} }
}

spec fn pins_in(slot: Slot) -> Int { slot.record<Entry>()?.pins else 0 }

spec fn sibling_in(slot: Slot) -> Member {
  entry = slot.record<Entry>() else return Member {}
  sibling_of(entry, slot.serial)
}

pub spec fn sibling_of(entry: Entry, serial: Int) -> Member {
  Member {
    owner: address(entry.origin),
    previous: address(entry.siblings.previous),
    next: address(entry.siblings.next),
    serial,
    first: address(entry.first_dependent),
  }
}

spec fn watcher_in(slot: Slot) -> Member {
  if slot.record<Entry>() is some(entry) { return watcher_of(entry, slot.serial) }
  Member { first: address(slot.record<File>()?.first_watcher) }
}

pub spec fn watcher_of(entry: Entry, serial: Int) -> Member {
  Member {
    owner: if entry.kind is :read and not entry.has_changed { u32(entry.file) } else { 0 },
    previous: address(entry.watchers.previous),
    next: address(entry.watchers.next),
    serial,
  }
}

pub spec fn mark_of(entry: Entry) -> Mark {
  own: Freshness = match entry.kind {
    :read => if entry.has_changed { Freshness.of_change(entry.file, entry.heir) } else { :fresh }
    :write => if entry.is_overtaken { :stale } else { :fresh }
  }

  Mark { freshness: entry.freshness, own }
}
