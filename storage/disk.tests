test "a block that's given back is handed out again, wiped" {
  var disk = Disk.new(2)
  first = disk.allocate(:contents)
  second = disk.allocate(:contents)
  disk.block(first).fill(1)
  disk.block(second).fill(2)
  expect disk.free_blocks() == 0

  disk.free(first, :contents)
  expect disk.allocate(:contents) == first
  expect disk.block(first).all(byte => byte == 0) and disk.block(second).all(byte => byte == 2)
}
