// The simulated disk: numbered blocks of bytes, which are handed out and given back.

pub const block_size = 512

// A record's address has 32 bits, and three of them choose a slot in its block.
pub const max_blocks = (1 << 29) - 1

pub type Capacity = Int where 0 <= it <= max_blocks

// Blocks are numbered from 1, so that 0 can be stored for "none".
pub type Block = distinct u32

// What a block was handed out for.
pub type Use = vacant | contents | records

// Memory is taken only for the blocks that have been needed so far.
pub type Disk {
  pub readonly capacity: Capacity,
  pub readonly bytes: List<u8> = [],
  uses: List<Use> = [],
  vacant: List<Block> = [],
  pub readonly used_blocks: Size = 0,
}
  claim @used_blocks + @vacant.size == @uses.size <= @capacity
  claim @bytes.size == @uses.size * block_size

  // No block is waiting to be handed out while it's in use, or twice.
  claim every block in @vacant {
    1 <= Int(block) <= @uses.size and @uses[Int(block) - 1] is :vacant
  }
  claim every j in 0..@vacant.size {
    every i in 0..j { @vacant[i] != @vacant[j] }
  }

pub spec fn Disk.use_of(self, block: Int) -> Use {
  claim result is :vacant or (1 <= block <= max_blocks and block * block_size <= @bytes.size)

  if 1 <= block <= @uses.size { @uses[block - 1] } else { :vacant }
}

// The same blocks hold records as on the other disk, and have the same bytes.
pub spec fn Disk.has_records_of(self, other: Disk) -> Bool {
  @capacity == other.capacity
    and @bytes.size >= other.bytes.size
    and (every block: u32 {
      (@use_of(block) is :records) == (other.use_of(block) is :records)
    })
    and every at in 0..other.bytes.size {
      if other.use_of(at / block_size + 1) is :records { @bytes[at] == other.bytes[at] }
    }
}

pub fn Disk.new(capacity: Capacity) -> Disk {
  claim result.capacity == capacity and result.used_blocks == 0
  claim every block: u32 { result.use_of(block) is :vacant }

  Disk { capacity }
}

pub fn Disk.free_blocks(self) -> Size { @capacity - @used_blocks }

// Returns a block of zeros. Every caller is proved to have checked for room.
pub fn Disk.allocate(edit self, use: Use) -> Block {
  require @used_blocks < @capacity, use is not :vacant
  proved require @used_blocks < @capacity
  claim @used_blocks == old @used_blocks + 1

  // A block that's in use is never handed out, or disturbed.
  claim (old self).use_of(Int(result)) is :vacant and @use_of(Int(result)) == use
  claim every other: u32 {
    other == u32(result) or @use_of(other) == (old self).use_of(other)
  }

  claim @bytes.size >= old @bytes.size
  claim every at in 0..old @bytes.size {
    at / block_size + 1 == Int(result) or @bytes[at] == (old @bytes)[at]
  }

  @used_blocks += 1
  if @vacant.pop() is some(block) {
    @uses[Int(block) - 1] = use
    start = start_of(block)
    @bytes[start..start + block_size].fill(0)
    return block
  }

  @uses.push(use)
  @bytes.grow_by(block_size, 0)
  Block(u32(@uses.size))
}

pub fn Disk.free(edit self, block: Block, use: Use) {
  require @used_blocks > 0, use is not :vacant
  claim @used_blocks == old @used_blocks - 1
  claim (old self).use_of(Int(block)) == use and @use_of(Int(block)) is :vacant
  claim every other: u32 {
    other == u32(block) or @use_of(other) == (old self).use_of(other)
  }

  if @uses[Int(block) - 1] != use { panic("a block was freed twice, or by what didn't have it") }
  @uses[Int(block) - 1] = :vacant
  @used_blocks -= 1
  @vacant.push(block)
}

pub fn start_of(block: Block) -> Int { (Int(block) - 1) * block_size }

// The bytes of a block of contents. The test keeps a bug in a file's tree away from the records.
pub fn Disk.block(self, block: Block) -> edit [u8] {
  if @uses[Int(block) - 1] is not :contents { panic("a block doesn't hold contents") }
  start = start_of(block)
  @bytes[start..start + block_size]
}

// Some bytes in a block of records, by their place on the whole disk.
pub fn Disk.span(self, start: Size, size: Size) -> edit [u8] { @bytes[start..start + size] }
