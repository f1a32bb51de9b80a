// Records of 64 bytes, packed eight to a block. Records of every kind share the same blocks, so a
// file's ancestry lies beside its file record.

import ./disk { Block, Capacity, Disk, block_size }

pub const record_size = 64
const slots_per_block = block_size / record_size
const all_slots: u8 = 0xff

pub trait Record: Plain {
  decode(bytes: [u8]) -> Self

  // Every record reads back as it was stored, whatever was in those bytes before.
  encode(self, edit bytes: [u8])
    require bytes.size == record_size
    claim decoded<Self>(bytes) is some(record) and identical(record, self)
}

// To a proof, this is none if the bytes can't be decoded.
pub fn decoded<R: Record>(bytes: [u8]) -> R? { R.decode(bytes) }

// A record's address, which is its block times eight, plus its slot. "None" is stored as 0.
pub type Id<R> = distinct u32 where it >= 8

pub fn load_id<R>(bytes: [u8], at: Size) -> Id<R>? {
  require at + 4 <= bytes.size

  address = bytes.load_le32(at)
  if address == 0 { none } else { Id<R>(address) }
}

pub fn store_id<R>(edit bytes: [u8], at: Size, id: Id<R>?) {
  require at + 4 <= bytes.size

  bytes.store_le32(at, if id is some(address) { u32(address) } else { 0 })
}

pub type Store {
  pub disk: Disk,

  // For each block, a bit for each slot that holds a record.
  taken: List<u8> = [],

  // The blocks of records that have a slot to spare.
  roomy: Set<Block> = Set(),
  pub readonly record_blocks: Size = 0,
  pub readonly record_count: Size = 0,
}

pub fn Store.new(capacity: Capacity) -> Store { Store { disk: Disk.new(capacity) } }

// Whether this many more records would fit, along with this many more blocks of contents. The
// blocks are negative if some will be freed first.
pub fn Store.has_room(self, records: Size, blocks: Int) -> Bool {
  spare_slots = @record_blocks * slots_per_block - @record_count
  blocks + max(records - spare_slots, 0).ceil_div(slots_per_block) <= @disk.free_blocks()
}

inline fn Store.bytes<R>(self, id: Id<R>) -> edit [u8] {
  @disk.span((Int(id) - slots_per_block) * record_size, record_size)
}

pub inline fn Store.get<R: Record>(self, id: Id<R>) -> R { R.decode(@bytes(id)) }

pub inline fn Store.put<R: Record>(edit self, id: Id<R>, record: R) {
  record.encode(edit @bytes(id))
}

pub inline fn Store.update<R: Record>(edit self, id: Id<R>, change: fn(edit R)) {
  var record = @get(id)
  change(edit record)
  @put(id, record)
}

// Stores a new record. Callers ask `has_room` before they change anything.
pub fn Store.add<R: Record>(edit self, record: R) -> Id<R> {
  id = Id<R>(@take_slot())
  @put(id, record)
  id
}

fn Store.take_slot(edit self) -> u32 {
  if @roomy.is_empty() {
    fresh = @disk.allocate(:records)
    @taken.grow_to(Int(fresh) + 1, 0)
    @roomy.add(fresh)
    @record_blocks += 1
  }

  block = @roomy.key_at(@roomy.size - 1)
  edit taken = @taken[Int(block)]
  slot = u64(~taken).trailing_zeros()
  taken |= u8(1) << slot
  if taken == all_slots { @roomy.swap_remove(block) }
  @record_count += 1
  u32(Int(block) * slots_per_block + slot)
}

// Frees a record, and its block too if that was the last record in it.
pub fn Store.remove<R>(edit self, id: Id<R>) {
  block = Block(u32(id) / slots_per_block)
  bit = u8(1) << (Int(id) % slots_per_block)
  edit taken = @taken[Int(block)]
  if taken & bit == 0 { panic("a record was freed twice") }
  if taken == all_slots { @roomy.add(block) }
  taken ^= bit
  @record_count -= 1
  if taken == 0 {
    @roomy.swap_remove(block)
    @disk.free(block, :records)
    @record_blocks -= 1
  }
}
