import ../storage/records { Store }

test "a file record reads back as it was stored" (file: File) {
  var store = Store.new(1)
  id = store.add(file)
  expect store.get(id) == file
}
