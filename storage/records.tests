data Sample { number: u64 }

Sample is Record {
  tag = :entry

  fn decode(bytes: [u8]) -> Sample { Sample { number: bytes.load_le64(record_size - 8) } }
  fn encode(self, edit bytes: [u8]) { bytes.store_le64(record_size - 8, @number) }
}

type Step = add(u8) | remove(u8) | increment(u8)

test "records keep their values, and take only the blocks that they're in" (steps: List<Step>) {
  var store = Store.new(3), model = Map<Id<Sample>, u64>()
  for step in steps {
    match step {
      :add(count) => for number in 0..count % 12 {
        expect store.has_room(1, 0) == (model.size < 24)
        if model.size == 24 { break }
        expect model.put(store.add(Sample { number: u64(number) }), u64(number)) is none
      }
      :remove(pick) => if not model.is_empty() {
        id = model.key_at(Int(pick) % model.size)
        store.remove(id)
        model.swap_remove(id)
      }
      :increment(pick) => if not model.is_empty() {
        id = model.key_at(Int(pick) % model.size)
        store.update(id, (edit sample) => { sample.number += 1 })
        model[id] += 1
      }
    }

    expect model.all((id, number) => store.get(id).number == number)
    expect store.record_count == model.size
    expect store.disk.used_blocks == Set.of(model.map((id, _) => Int(id) / 8)).size
  }
}

test "spare slots count as room for records, but not for contents" {
  var store = Store.new(2)
  _ = store.add(Sample { number: 1 })
  expect store.has_room(15, 0) and not store.has_room(16, 0)
  expect store.has_room(7, 1) and not store.has_room(8, 1) and not store.has_room(0, 2)
}
