test blocks_for {
  0             => 0
  1             => 1
  512           => 1
  513           => 3
  128 * 512     => 129
  128 * 512 + 1 => 132
}

fn pattern(size: Size, seed: u8) -> List<u8> { List.filled_by(size, i => u8((i + seed) % 251)) }

type Position = Int where 0 <= it <= 3000
type Step = resize(Position) | write(Position, Position, u8)

test "contents behave like a list of bytes" (steps: List<Step>) {
  var disk = Disk.new(100), contents = Contents {}, model = List<u8>()
  for step in steps {
    match step {
      :resize(size) => {
        contents.resize(edit disk, size)
        model.truncate(size)
        model.grow_to(size, 0)
      }
      :write(offset, size, seed) => {
        bytes = pattern(size, seed)
        expect contents.holds(disk, offset, bytes) == (model.slice(offset, offset + size) == bytes)
        contents.resize(edit disk, max(model.size, offset + size))
        contents.write(edit disk, offset, bytes)
        model.grow_to(offset + size, 0)
        model[offset..offset + size].copy_from(bytes)
        expect contents.holds(disk, offset, bytes) and contents.read(disk, offset, size) == bytes
      }
    }

    expect contents.read(disk, 0, contents.size) == model
    expect disk.used_blocks == blocks_for(model.size)
  }
}

test "the tree gains and loses levels without losing a leaf or a block" {
  most_leaves = 128 * 128 + 130
  var disk = Disk.new(blocks_for(most_leaves * block_size)), contents = Contents {}
  for leaf in 0..most_leaves {
    contents.resize(edit disk, (leaf + 1) * block_size)
    contents.write(edit disk, leaf * block_size, u32(leaf).le_bytes())
    expect disk.used_blocks == blocks_for(contents.size)
  }

  for leaf in reverse 0..most_leaves {
    expect contents.read(disk, leaf * block_size, 4) == u32(leaf).le_bytes()
    contents.resize(edit disk, leaf * block_size)
    expect disk.used_blocks == blocks_for(contents.size)
  }
}
