// The file system as a place to keep bytes.
import lineage { FileSystem }

test "a file gives back what was saved, appended and overwritten" {
  var files = FileSystem.new()
  job = files.start("import")
  files.save(job, "depths", "a longer first draft")
  files.save(job, "depths", "10 20")
  files.append(job, "depths", " 30")
  files.write_at(job, "depths", 3, "25")
  expect files.read(job, "depths") == "10 25 30"
  expect files.read_at(job, "depths", 6, 99) == "30"
  expect files.read_at(job, "depths", 99, 1).is_empty()
  expect files.details("depths").size == 8
}

test "a write past the end leaves zeros in the gap" {
  var files = FileSystem.new()
  job = files.start("import")
  files.write_at(job, "spectrum", 2, [7])
  expect files.read(job, "spectrum") == [0, 0, 7]
}

test "a rename replaces the file that had the name" {
  var files = FileSystem.new()
  job = files.start("import")
  files.save(job, "new", "2")
  files.save(job, "old", "1")
  files.rename("new", "old")
  files.rename("old", "old")
  expect files.names() == ["old"] and files.read(job, "old") == "2"

  files.finish(job)
  files.remove("old")
  expect files.usage().used_blocks == 0
}

test "missing files and finished jobs are refused" {
  var files = FileSystem.new()
  job = files.start("import")
  expect files.read(job, "nothing") fails :missing("nothing")
  expect files.rename("nothing", "something") fails :missing("nothing")
  expect files.remove("nothing") fails :missing("nothing")
  expect files.is_stale("nothing") fails :missing("nothing")
  expect "{lineage.Problem.missing("nothing")}" == "there's no file named nothing"

  files.save(job, "depths", "10")
  files.finish(job)
  expect files.read(job, "depths") fails :job_finished
  expect files.append(job, "depths", "20") fails :job_finished
  expect files.finish(job) fails :job_finished
}

test "a call that doesn't fit on the disk changes nothing" {
  var files = FileSystem.new(2)
  job = files.start("import")
  files.save(job, "depths", "1".repeat(512))
  before = files.usage()
  expect before.free_blocks == 0

  expect files.append(job, "depths", "1") fails :disk_full
  expect files.save(job, "other", "1") fails :disk_full
  expect files.write_at(job, "depths", 1 << 56, "1") fails :disk_full
  expect files.rename("depths", "d".repeat(1000)) fails :disk_full
  expect files.usage() == before and files.names() == ["depths"]
  expect files.read(job, "depths") == "1".repeat(512)
}

test "a file with two levels of blocks above its bytes is read whole" {
  var files = FileSystem.new()
  job = files.start("import")
  spectrum = List.filled_by(200_000, at => u8(at % 251))
  files.save(job, "spectrum", spectrum)
  expect files.read(job, "spectrum") == spectrum
}
