// The name of a file or a job, kept in a chain of records so that it can be of any length.

import ./records { Id, Record, Store, load_id, record_size, store_id }

const header_size = 5
const part_size = record_size - header_size

pub type NamePart { next: Id<NamePart>?, size: u8, bytes: [u8; part_size] }
pub type NameId = Id<NamePart>

pub NamePart is Record {
  tag = :name

  fn decode(bytes: [u8]) -> NamePart {
    var part = NamePart { next: load_id(bytes, 0), size: bytes[4], bytes: [u8(0); part_size] }
    part.bytes.copy_from(bytes[header_size..])
    part
  }

  fn encode(self, edit bytes: [u8]) {
    store_id(edit bytes, 0, @next)
    bytes[4] = @size
    bytes[header_size..].copy_from(@bytes)
  }
}

pub fn records_for(name: Str) -> Size { max(name.size.ceil_div(part_size), 1) }

// Nothing but names has been added or freed.
pub spec fn differs_in_names(before: Store, after: Store) -> Bool {
  every at, slot in after.slots {
    slot == before.slots[at]
      or (slot.tag is :vacant | :name and before.slots[at].tag is :vacant | :name)
  }
}

pub fn add(edit store: Store, name: Str) -> NameId {
  require store.has_room(records_for(name), 0)
  proved require store.room() >= records_for(name)
  claim store.room() == (old store).room() - records_for(name)
  claim differs_in_names(old store, store)

  var start = (records_for(name) - 1) * part_size
  var id = add_part(edit store, name.bytes[start..], none)
  while start > 0 {
    invariant start % part_size == 0 and differs_in_names(old store, store)
    invariant store.room() - start / part_size == (old store).room() - records_for(name)

    start -= part_size
    id = add_part(edit store, name.bytes[start..start + part_size], id)
  }

  id
}

fn add_part(edit store: Store, bytes: [u8], next: NameId?) -> NameId {
  proved require store.room() >= 1

  var part = NamePart { next, size: u8(bytes.size), bytes: [u8(0); part_size] }
  part.bytes[..bytes.size].copy_from(bytes)
  store.add(part)
}

pub fn text(store: Store, name: NameId) -> Text {
  var bytes = List<u8>(), next: NameId? = name
  while next is some(id) {
    part = store.get(id)
    bytes.extend(part.bytes[..part.size])
    next = part.next
  }

  bytes.into_text() else panic("a name was stored from text")
}

// The part that's this many steps along a name's chain.
spec fn part_after(store: Store, name: NameId, steps: Int) -> NameId? {
  if steps <= 0 { return name }
  id = part_after(store, name, steps - 1) else return none
  store.find(id)?.next
}

pub spec fn has_records(store: Store, name: NameId, count: Int) -> Bool {
  part_after(store, name, count) is none
    and every steps in 0..count { part_after(store, name, steps) is not none }
}

// How many records a stored name takes.
pub fn records_in(store: Store, name: NameId) -> Size {
  claim has_records(store, name, result)

  var count: Size = 0, next: NameId? = name
  while next is some(id) {
    invariant next == part_after(store, name, count)

    next = store.get(id).next
    count += 1
  }

  count
}

pub fn remove(edit store: Store, name: NameId) {
  claim differs_in_names(old store, store)
  claim has_records(old store, name, store.room() - (old store).room())

  var next: NameId? = name
  while next is some(id) {
    spec count = store.room() - (old store).room()

    invariant count >= 0 and next == part_after(old store, name, count)
    invariant every at, slot in store.slots { slot.tag is :vacant or slot == (old store).slots[at] }

    next = store.get(id).next
    store.remove(id)
  }
}
