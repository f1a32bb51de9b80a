// Ages, made from a calibration that has been deleted.
fn sample() -> Image {
  write = Access.write(SavedWrite { generation: 1, is_overtaken: false })
  read = Access.read(SavedRead { job: "date", has_changed: false, heir: none })
  Image {
    capacity: 20,
    jobs_started: 2,
    files: [
      SavedFile { name: "ages", generation: 1, state: :live(copy "236".bytes) },
      SavedFile { name: "calibration", generation: 1, state: :deleted },
    ],
    entries: [
      SavedEntry { file: 1, earlier: none, origin: none, access: write },
      SavedEntry { file: 1, earlier: none, origin: 0, access: read },
      SavedEntry { file: 0, earlier: none, origin: 1, access: write },
    ],
  }
}

test "an image says what it is and which format it's in, and reads back" {
  sealed = sample().encode()
  expect sealed[..7] == "lineage" and sealed[7..12] == [0, 1, 0, 0, 0]
  expect Image.decode(sealed) == sample()
}

test "an image in a later format isn't read, even with the right checksum" {
  var sealed = sample().encode()
  sealed.store_le32(8, format_number + 1)
  expect Image.decode(sealed) is none
}

test "a body that's cut short or added to isn't read, even with a header to match" {
  var sealed = sample().encode() + [0]
  size = each(header_size..=sealed.size)
  is_whole = size == sealed.size - 1
  sealed.truncate(size)
  seal(edit sealed)
  expect (Image.decode(sealed) is not none) == is_whole
}
