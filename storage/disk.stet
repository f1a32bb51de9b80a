// The simulated disk: numbered blocks of bytes, which are handed out and given back.

pub const block_size = 512

// A record's address has 32 bits, and three of them choose a slot in its block.
pub const max_blocks = (1 << 29) - 1

pub type Capacity = Int where 0 <= it <= max_blocks

// Blocks are numbered from 1, so that 0 can be stored for "none".
pub type Block = distinct u32

// Memory is taken only for the blocks that have been needed so far.
pub type Disk {
  capacity: Capacity,
  bytes: List<u8> = [],
  vacant: List<Block> = [],
  pub readonly used_blocks: Size = 0,
}
  claim @used_blocks <= @capacity

pub fn Disk.new(capacity: Capacity) -> Disk { Disk { capacity } }

pub fn Disk.free_blocks(self) -> Size { @capacity - @used_blocks }

// Returns a block of zeros. Callers check for room before they change anything.
pub fn Disk.allocate(edit self) -> Block {
  require @used_blocks < @capacity

  @used_blocks += 1
  if @vacant.pop() is some(block) {
    @block(block).fill(0)
    return block
  }

  @bytes.grow_by(block_size, 0)
  Block(u32(@bytes.size / block_size))
}

pub fn Disk.free(edit self, block: Block) {
  require @used_blocks > 0

  @used_blocks -= 1
  @vacant.push(block)
}

pub fn Disk.block(self, block: Block) -> edit [u8] {
  start = (Int(block) - 1) * block_size
  @bytes[start..start + block_size]
}
