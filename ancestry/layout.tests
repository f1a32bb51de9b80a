import ../storage/records { Store }

test "records read back as they were stored" (file: File, entry: Entry) {
  var store = Store.new(1)
  file_id = store.add(file)
  entry_id = store.add(entry)
  expect store.get(file_id) == file and store.get(entry_id) == entry
}
