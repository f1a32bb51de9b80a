// The name of a file or a job, kept in a chain of records so that it can be of any length.

import ./records { Id, Record, Store, load_id, record_size, store_id }

const header_size = 5
const part_size = record_size - header_size

pub type NamePart { next: Id<NamePart>?, size: u8, bytes: [u8; part_size] }
pub type NameId = Id<NamePart>

pub NamePart is Record {
  tag = :name

  fn decode(bytes: [u8]) -> NamePart {
    var part = NamePart { next: load_id(bytes, 0), size: bytes[4], bytes: [u8(0); part_size] }
    part.bytes.copy_from(bytes[header_size..])
    part
  }

  fn encode(self, edit bytes: [u8]) {
    store_id(edit bytes, 0, @next)
    bytes[4] = @size
    bytes[header_size..].copy_from(@bytes)
  }
}

pub fn records_for(name: Str) -> Size { max(name.size.ceil_div(part_size), 1) }

pub fn add(edit store: Store, name: Str) -> NameId {
  require store.has_room(records_for(name), 0)

  var start = (records_for(name) - 1) * part_size
  var id = add_part(edit store, name.bytes[start..], none)
  while start > 0 {
    start -= part_size
    id = add_part(edit store, name.bytes[start..start + part_size], id)
  }

  id
}

fn add_part(edit store: Store, bytes: [u8], next: NameId?) -> NameId {
  var part = NamePart { next, size: u8(bytes.size), bytes: [u8(0); part_size] }
  part.bytes[..bytes.size].copy_from(bytes)
  store.add(part)
}

pub fn text(store: Store, name: NameId) -> Text {
  var bytes = List<u8>(), next: NameId? = name
  while next is some(id) {
    part = store.get(id)
    bytes.extend(part.bytes[..part.size])
    next = part.next
  }

  bytes.into_text() else panic("a name was stored from text")
}

pub fn remove(edit store: Store, name: NameId) {
  var next: NameId? = name
  while next is some(id) {
    next = store.get(id).next
    store.remove(id)
  }
}
