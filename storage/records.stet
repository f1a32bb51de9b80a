// Records of 64 bytes, packed eight to a block. Records of every kind share the same blocks, so a
// file's ancestry lies beside its file record.

import ./contents { Contents, blocks_for }
import ./disk { Block, Capacity, Disk, block_size, max_blocks }
import ./ranks { Ranks }

pub const record_size = 64
pub const address_count = 1 << 32
pub const slots_per_block = block_size / record_size

// The kind of record that's in a slot.
pub type Tag = vacant | name | file | entry

pub trait Record: Plain {
  const tag: Tag
  decode(bytes: [u8]) -> Self

  // Every record reads back as it was stored, whatever was in those bytes before.
  encode(self, edit bytes: [u8])
    require bytes.size == record_size
    claim decoded<Self>(bytes) is some(record) and identical(record, self)
}

// To a proof, this is none if the bytes can't be decoded.
pub fn decoded<R: Record>(bytes: [u8]) -> R? { R.decode(bytes) }

// A record's address, which is its block times eight, plus its slot. "None" is stored as 0.
pub type Id<R> = distinct u32 where it >= 8

pub fn load_id<R>(bytes: [u8], at: Size) -> Id<R>? {
  require at + 4 <= bytes.size

  // It's proved that only an address or 0 is ever stored. Testing for all that's too low to be an
  // address leaves no guard, so a link that isn't used needn't be loaded.
  address = bytes.load_le32(at)
  if address < slots_per_block { none } else { Id<R>(address) }
}

pub fn store_id<R>(edit bytes: [u8], at: Size, id: Id<R>?) {
  require at + 4 <= bytes.size

  bytes.store_le32(at, if id is some(address) { u32(address) } else { 0 })
}

// What proofs know of a slot. `serial` counts the records that were added before its own, and
// `memo` is a number that was given with it, which proofs need and the disk doesn't.
pub spec data Slot { tag: Tag = :vacant, bytes: List<u8> = [], serial: Int = 0, memo: u64 = 0 }

pub spec fn Slot.record<R: Record>(self) -> R? {
  opaque

  claim if result is not none { @tag == R.tag and @tag is not :vacant }

  if @tag == R.tag and @tag is not :vacant and @bytes.size == record_size {
    decoded<R>(@bytes)
  } else {
    none
  }
}

pub spec data Count { value: Int }

pub type Store {
  pub readonly disk: Disk,

  // For each block, what's in each of its slots. Each use of a record is checked against this.
  tags: List<[Tag; slots_per_block]> = [],

  // The blocks of records that have a slot to spare.
  roomy: Set<Block> = Set(),
  pub readonly record_blocks: Size = 0,
  pub readonly record_count: Size = 0,
  pub readonly ranks: Ranks = Ranks.new(),

  // There's a slot for every address.
  pub readonly slots: ProofOnly<List<Slot>> =
    proof_only(range_list(0, address_count).map(_ => Slot {})),
  pub readonly added: ProofOnly<Count> = proof_only(Count { value: 0 }),
}
  claim @slots.size == address_count

  // The slots are just what the tags and the disk's bytes say.
  claim has_tags(@slots, @tags)
  claim has_bytes(@slots, @disk)
  claim has_serials(@slots, @added.value)

  // The counts are right, and no spare slot is lost.
  claim @spare_slots() == @tags.sum(tags => spare_in(tags))
  claim has_roomy(@roomy, @tags)
  claim every block in @roomy { @disk.use_of(Int(block)) is :records }

spec fn tag_at(tags: [[Tag; slots_per_block]], address: Int) -> Tag {
  block = address / slots_per_block
  if address >= 0 and block < tags.size { tags[block][address % slots_per_block] } else { :vacant }
}

spec fn has_tags(slots: [Slot], tags: [[Tag; slots_per_block]]) -> Bool {
  opaque
  every address, slot in slots { slot.tag == tag_at(tags, address) }
}

spec fn has_bytes(slots: [Slot], disk: Disk) -> Bool {
  opaque
  every address, slot in slots {
    start = (address - slots_per_block) * record_size
    slot.tag is :vacant
      or (disk.use_of(address / slots_per_block) is :records
        and slot.bytes == disk.bytes[start..start + record_size])
  }
}

spec fn has_serials(slots: [Slot], added: Int) -> Bool {
  opaque
  added >= 0
    and (every slot in slots { slot.tag is :vacant or 0 <= slot.serial < added })
    and every i, a in slots {
      every j, b in slots {
        i == j or a.tag is :vacant or b.tag is :vacant or a.serial != b.serial
      }
    }
}

spec fn spare_in(tags: [Tag; slots_per_block]) -> Int {
  claim 0 <= result < slots_per_block

  tags.count(tag => tag is :vacant) % slots_per_block
}

spec fn has_roomy(roomy: Set<Block>, tags: [[Tag; slots_per_block]]) -> Bool {
  opaque
  (every block in roomy { Int(block) < tags.size }) and every block, its_tags in tags {
    block <= max_blocks and roomy.has(Block(u32(block))) == (spare_in(its_tags) > 0)
  }
}

spec fn Store.spare_slots(self) -> Int { @record_blocks * slots_per_block - @record_count }

// How many more records would fit.
pub spec fn Store.room(self) -> Int {
  (@disk.capacity - @disk.used_blocks) * slots_per_block + @spare_slots()
}

// The record at an address, if there's one of that kind.
pub spec fn Store.find<R: Record>(self, id: Id<R>) -> R? { @slots[Int(id)].record<R>() }

// Says which of two records is the older.
pub spec fn Store.serial<R>(self, id: Id<R>) -> Int { @slots[Int(id)].serial }

pub spec fn Store.memo<R>(self, id: Id<R>) -> u64 { @slots[Int(id)].memo }

pub fn Store.new(capacity: Capacity) -> Store {
  claim every slot in result.slots { slot.tag is :vacant }

  Store { disk: Disk.new(capacity) }
}

// Whether this many more records would fit, along with this many more blocks of contents. The
// blocks are negative if some will be freed first.
pub fn Store.has_room(self, records: Size, blocks: Int) -> Bool {
  claim result == (blocks <= @disk.free_blocks() and records + blocks * slots_per_block <= @room())

  spare = @record_blocks * slots_per_block - @record_count
  blocks + max(records - spare, 0).ceil_div(slots_per_block) <= @disk.free_blocks()
}

// Returns where a record begins on the disk.
inline fn Store.locate<R: Record>(self, id: Id<R>) -> Size {
  claim @slots[Int(id)].tag == R.tag and R.tag is not :vacant
  claim result == (Int(id) - slots_per_block) * record_size

  tag = @tags[Int(id) / slots_per_block][Int(id) % slots_per_block]
  if tag != R.tag or tag is :vacant { panic("a record was used after it was freed") }
  (Int(id) - slots_per_block) * record_size
}

pub inline fn Store.get<R: Record>(self, id: Id<R>) -> R {
  claim @find(id) is some(record) and identical(record, result)

  R.decode(@disk.span(@locate(id), record_size))
}

pub inline fn Store.put<R: Record>(edit self, id: Id<R>, record: R) {
  claim @room() == (old self).room()
  claim @find(id) is some(found) and identical(found, record)
  claim @slots == (old @slots).with_item_at(Int(id), @slots[Int(id)])
  claim (old @slots)[Int(id)].tag == R.tag
  claim @serial(id) == (old self).serial(id) and @memo(id) == (old self).memo(id)

  start = @locate(id)
  record.encode(edit @disk.span(start, record_size))
  @slots = proof_only(
    @slots.with_item_at(Int(id), Slot {
      ..@slots[Int(id)],
      bytes: @disk.bytes[start..start + record_size],
    }),
  )
}

pub inline fn Store.update<R: Record>(edit self, id: Id<R>, change: fn(edit R)) {
  var record = @get(id)
  change(edit record)
  @put(id, record)
}

pub fn Store.set_rank<R>(edit self, id: Id<R>, rank: Int) {
  claim @room() == (old self).room()
  claim @ranks.all() == (old @ranks).all().with_item_at(Int(id), rank)

  @ranks.set(id, rank)
}

pub fn no_memo() -> ProofOnly<u64> { proof_only(0) }

// Stores a new record. Callers ask `has_room` before they change anything.
pub fn Store.add<R: Record>(edit self, record: R, memo: ProofOnly<u64> = no_memo()) -> Id<R> {
  proved require @room() >= 1
  claim @room() == (old self).room() - 1
  claim @find(result) is some(found) and identical(found, record)
  claim @slots == (old @slots).with_item_at(Int(result), @slots[Int(result)])
  claim (old @slots)[Int(result)].tag is :vacant
  claim @slots[Int(result)].serial == old @added.value and @added.value == old @added.value + 1
  claim @memo(result) == memo

  id = Id<R>(@take_slot(R.tag, memo))
  @put(id, record)
  id
}

fn Store.take_slot(edit self, tag: Tag, memo: ProofOnly<u64>) -> u32 {
  require tag is not :vacant
  proved require @room() >= 1
  claim @room() == (old self).room() - 1
  claim @slots == (old @slots).with_item_at(result, @slots[result])
  claim (old @slots)[result].tag is :vacant
  claim @slots[result].serial == old @added.value and @added.value == old @added.value + 1
  claim @slots[result].memo == memo

  if @roomy.is_empty() {
    fresh = @disk.allocate(:records)
    @tags.grow_to(Int(fresh) + 1, [Tag.vacant; slots_per_block])
    prove every slot in 0..slots_per_block {
      @slots[Int(fresh) * slots_per_block + slot].tag is :vacant
        and @tags[Int(fresh)][slot] is :vacant
    }

    @roomy.add(fresh)
    @record_blocks += 1
  }

  block = @roomy.key_at(@roomy.size - 1)
  prove @disk.use_of(Int(block)) is :records

  // So the panic below can't happen, and room that was counted is always found.
  prove @tags[Int(block)].has(:vacant)
  edit tags = @tags[Int(block)]
  slot = tags.find(:vacant) else panic("a roomy block has a vacant slot")
  tags[slot] = tag
  if not tags.has(:vacant) { @roomy.swap_remove(block) }
  @record_count += 1

  address = Int(block) * slots_per_block + slot
  spec start = (address - slots_per_block) * record_size
  spec taken = Slot {
    tag,
    bytes: @disk.bytes[start..start + record_size],
    serial: @added.value,
    memo,
  }

  @slots = proof_only(@slots.with_item_at(address, taken))
  @added = proof_only(Count { value: @added.value + 1 })
  u32(address)
}

// Frees a record, and its block too if that was the last record in it.
pub fn Store.remove<R: Record>(edit self, id: Id<R>) {
  claim @room() == (old self).room() + 1
  claim @slots == (old @slots).with_item_at(Int(id), Slot {})
  claim (old @slots)[Int(id)].tag == R.tag

  _ = @locate(id)
  block = Block(u32(id) / slots_per_block)
  edit tags = @tags[Int(block)]
  if not tags.has(:vacant) { @roomy.add(block) }
  tags[Int(id) % slots_per_block] = :vacant
  @record_count -= 1
  if tags.all(tag => tag is :vacant) {
    @roomy.swap_remove(block)
    @disk.free(block, :records)
    @record_blocks -= 1
  }

  @slots = proof_only(@slots.with_item_at(Int(id), Slot {}))
}

// A file's contents share the disk with the records, and never disturb them.
pub fn Store.resize(edit self, edit contents: Contents, size: Size) {
  spec growth = blocks_for(size) - blocks_for(old contents.size)

  proved require growth <= @disk.free_blocks()
  claim @room() == (old self).room() - growth * slots_per_block and contents.size == size

  contents.resize(edit @disk, size)
}

pub fn Store.write(edit self, contents: Contents, offset: Size, bytes: [u8]) {
  claim @room() == (old self).room()

  contents.write(edit @disk, offset, bytes)
}
