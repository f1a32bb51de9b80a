test "a name of any length reads back, even if a character spans two records" {
  name = each("", "a") + each("x", "ë").repeat(each(0, 1, 29, 30, 58, 59, 60, 118, 500))
  var store = Store.new(10)
  id = add(edit store, name)
  expect text(store, id) == name and store.record_count == records_for(name)

  remove(edit store, id)
  expect store.disk.used_blocks == 0
}
