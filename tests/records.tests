// When records are added, and when they're freed.
import lineage { FileSystem }
import ./helpers { derive, measure, source_names }

test "repeated reads add no records, even between writes" {
  var files = FileSystem.new()
  measure(edit files, "calibration", "1.02")
  job = files.start("fit")
  _ = files.read(job, "calibration")
  files.append(job, "ages", "236")
  records = files.usage().records

  for _ in 0..100 {
    _ = files.read(job, "calibration")
    _ = files.read_at(job, "calibration", 1, 2)
    files.append(job, "ages", " 335")
  }

  expect files.usage().records == records
}

test "a read is still a repeat after other files have been read" {
  var files = FileSystem.new()
  for name in ["a", "b"] { measure(edit files, name, "1") }
  before = files.usage()
  job = files.start("fit")
  writes_between = each(false, true)
  for name in ["a", "b", "a", "b", "b", "a"] {
    _ = files.read(job, name)
    if writes_between { files.append(job, "ages", "1") }
  }

  files.append(job, "ages", "1")
  expect source_names(files, "ages") == ["a", "b"]

  // The ages and their name, the job's name, two reads, and each write that followed a new read.
  expect files.usage().records == before.records + 5 + if writes_between { 2 } else { 1 }
}

test "a job that only reads leaves no records" {
  var files = FileSystem.new()
  measure(edit files, "calibration", "1.02")
  before = files.usage()
  job = files.start("look")
  _ = files.read(job, "calibration")
  expect files.usage() == before
  files.finish(job)
  expect files.usage() == before
}

test "running a job again frees the records of its last run" {
  var files = FileSystem.new()
  measure(edit files, "calibration", "1.02")
  derive(edit files, "ages", ["calibration"])
  before = files.usage()
  for _ in 0..100 { derive(edit files, "ages", ["calibration"]) }
  expect files.usage().records == before.records
}

test "a job's reads are recorded once, however many files it writes" {
  var files = FileSystem.new()
  for n in 0..100 { measure(edit files, "counts {n}", "1") }
  before = files.usage()
  job = files.start("batch")
  for n in 0..100 { files.save(job, "age {n}", files.read(job, "counts {n}")) }

  // Each age takes a file record, a name, a read and a write, and the job has a name.
  expect files.usage().records == before.records + 4 * 100 + 1
}

test "deleted sources keep their records until their last descendant goes" {
  var files = FileSystem.new()
  measure(edit files, "counts", "17")
  derive(edit files, "ratios", ["counts"])
  derive(edit files, "ages", ["ratios"])
  records = files.usage().records

  files.remove("counts")
  files.remove("ratios")
  expect files.names() == ["ages"] and files.usage().records == records
  expect files.remove("counts") fails :missing("counts")

  files.remove("ages")
  expect files.usage().used_blocks == 0
}

test "a running job keeps the records of what it has read" {
  var files = FileSystem.new()
  measure(edit files, "counts", "17")
  records = files.usage().records
  job = files.start("fit")
  _ = files.read(job, "counts")
  files.remove("counts")
  expect files.usage().records == records

  files.finish(job)
  expect files.usage().used_blocks == 0
}
