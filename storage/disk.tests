test "a block that's given back is handed out again, wiped" {
  var disk = Disk.new(2)
  first = disk.allocate()
  second = disk.allocate()
  disk.block(first).fill(1)
  disk.block(second).fill(2)
  expect disk.free_blocks() == 0

  disk.free(first)
  expect disk.allocate() == first
  expect disk.block(first).all(byte => byte == 0) and disk.block(second).all(byte => byte == 2)
}
