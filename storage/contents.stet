// A file's bytes, kept in a tree of blocks.
//
// The leaves hold the bytes, and each block above them holds the numbers of up to 128 blocks. The
// tree is as low as its size allows, so a small file is a single block. Bytes past the end of the
// last leaf are zero.

part proofs/contents

import ./disk { Block, Disk, block_size }

const fanout_bits = 7
const fanout = 1 << fanout_bits

// The root means nothing while the size is 0.
pub data Contents { root: Block = 0, size: Size = 0 }

// How many blocks it takes to hold this many bytes, counting those above the leaves.
pub fn blocks_for(size: Size) -> Int {
  claim result == tree_size(leaves_for(size))

  var level = leaves_for(size), total = level
  while level > 1 {
    invariant total - level + tree_size(level) == tree_size(leaves_for(size))

    level = level.ceil_div(fanout)
    total += level
  }

  total
}

// The blocks in a tree with this many leaves.
pub spec fn tree_size(leaves: Int) -> Int {
  decreases leaves
  claim result >= 0

  if leaves <= 1 { max(leaves, 0) } else { leaves + tree_size((leaves + fanout - 1) / fanout) }
}

fn leaves_for(size: Size) -> Size { size.ceil_div(block_size) }

// The number of levels above the leaves.
fn height_for(leaves: Size) -> Int {
  claim result == tree_height(leaves)

  if leaves <= 1 { 0 } else { u64(leaves - 1).bit_width().ceil_div(fanout_bits) }
}

// Where a block at this level keeps the number of its child on the way to a leaf.
fn child_offset(leaf: Size, level: Int) -> Int {
  4 * ((leaf >> (fanout_bits * (level - 1))) % fanout)
}

// Whether a leaf is the first of those under its ancestor at this level.
fn is_first_under(leaf: Size, level: Int) -> Bool {
  claim result == is_first(leaf, level)

  leaf % (1 << (fanout_bits * level)) == 0
}

fn child(disk: Disk, parent: Block, leaf: Size, level: Int) -> Block {
  Block(disk.block(parent).load_le32(child_offset(leaf, level)))
}

// Returns the block that holds a byte, and how that byte and the rest, up to `end`, lie in it.
fn Contents.piece(self, disk: Disk, at: Size, end: Size) -> (Block, Size, Size) {
  var block = @root
  for level in reverse 1..height_for(leaves_for(@size)) + 1 {
    block = child(disk, block, at / block_size, level)
  }

  start = at % block_size
  (block, start, min(block_size - start, end - at))
}

pub fn Contents.read(self, disk: Disk, offset: Size, size: Size) -> List<u8> {
  require offset + size <= @size

  var bytes = List<u8>()
  bytes.reserve(size)
  while bytes.size < size {
    (block, start, count) = @piece(disk, offset + bytes.size, offset + size)
    bytes.extend(disk.block(block)[start..start + count])
  }

  bytes
}

// Whether these bytes are already there.
pub fn Contents.holds(self, disk: Disk, offset: Size, bytes: [u8]) -> Bool {
  if offset + bytes.size > @size { return false }
  var done = 0
  while done < bytes.size {
    (block, start, count) = @piece(disk, offset + done, offset + bytes.size)
    if disk.block(block)[start..start + count] != bytes[done..done + count] { return false }
    done += count
  }

  true
}

// Whether writing these bytes would alter any that's already there. Those past the end don't count.
pub fn Contents.is_altered_by(self, disk: Disk, offset: Size, bytes: [u8]) -> Bool {
  offset < @size and not @holds(disk, offset, bytes.first_items(@size - offset))
}

pub fn Contents.write(self, edit disk: Disk, offset: Size, bytes: [u8]) {
  require offset + bytes.size <= @size
  claim disk.has_records_of(old disk) and disk.used_blocks == old disk.used_blocks

  var done = 0
  while done < bytes.size {
    (block, start, count) = @piece(disk, offset + done, offset + bytes.size)
    disk.block(block)[start..start + count].copy_from(bytes[done..done + count])
    done += count
  }
}

// Cuts the contents short, or pads them with zeros. The disk must have room for the difference in
// `blocks_for`.
pub fn Contents.resize(edit self, edit disk: Disk, size: Size) {
  spec growth = blocks_for(size) - blocks_for(old @size)

  proved require growth <= disk.free_blocks()
  claim disk.has_records_of(old disk)
  claim @size == size and disk.used_blocks == old disk.used_blocks + growth

  if size < @size and size % block_size > 0 {
    (block, start, count) = @piece(disk, size, @size)
    disk.block(block)[start..start + count].fill(0)
  }

  for leaf in leaves_for(@size)..leaves_for(size) {
    proof more_leaves(leaf + 1, leaves_for(size))
    @add_leaf(edit disk, leaf)
  }

  for leaf in reverse leaves_for(size)..leaves_for(@size) { @remove_leaf(edit disk, leaf) }

  @size = size
}

// Adds the leaf that follows the last one, and any blocks that are missing above it.
fn Contents.add_leaf(edit self, edit disk: Disk, leaf: Size) {
  proved require tree_size(leaf + 1) - tree_size(leaf) <= disk.free_blocks()
  claim disk.has_records_of(old disk)
  claim disk.used_blocks == old disk.used_blocks + tree_size(leaf + 1) - tree_size(leaf)

  proof one_more_leaf(leaf)
  height = height_for(leaf + 1)
  if leaf == 0 or height > height_for(leaf) {
    root = disk.allocate(:contents)
    if leaf > 0 { disk.block(root).store_le32(0, u32(@root)) }
    @root = root
  }

  spec at_end = disk.used_blocks + firsts_below(leaf, height)
  var parent = @root
  for level in reverse 1..height + 1 {
    invariant disk.used_blocks + firsts_below(leaf, level - 1) == at_end

    if is_first_under(leaf, level - 1) {
      block = disk.allocate(:contents)
      disk.block(parent).store_le32(child_offset(leaf, level), u32(block))
    }

    parent = child(disk, parent, leaf, level)
  }
}

// Frees the last leaf, and any blocks above it that no other leaf needs.
fn Contents.remove_leaf(edit self, edit disk: Disk, leaf: Size) {
  claim disk.has_records_of(old disk)
  claim disk.used_blocks == old disk.used_blocks - tree_size(leaf + 1) + tree_size(leaf)

  proof one_more_leaf(leaf)
  height = height_for(leaf + 1)
  var block = @root, is_unneeded = height > height_for(leaf)
  if is_unneeded { @root = child(disk, block, 0, height) }
  for level in reverse 1..height + 1 {
    invariant disk.used_blocks - Int(is_unneeded) - firsts_below(leaf, level - 1)
      == old disk.used_blocks - tree_size(leaf + 1) + tree_size(leaf) + Int(leaf == 0)
    invariant leaf == 0 or level > 1 or is_unneeded

    below = child(disk, block, leaf, level)
    if is_unneeded { disk.free(block, :contents) }
    block = below
    is_unneeded = is_first_under(leaf, level - 1)
  }

  disk.free(block, :contents)
}
