// Where a result came from.
import ./helpers { cave, measure, source_names }

test "sources are listed nearest first, with the job that read each" {
  sources = cave().sources("ages")
  expect sources.map(it => "{it.distance}: {it.job} read {it.name} for {it.used_for}") == [
    "1: date read ratio for ages",
    "2: reduce read calibration for ratio",
    "2: reduce read counts for ratio",
  ]
}

test "only what a job read before a write is a source of it" {
  var files = cave()
  job = files.start("report")
  other = files.start("look")
  _ = files.read(job, "counts")
  _ = files.read(other, "ages")
  files.save(job, "first", "a")
  _ = files.read(job, "calibration")
  files.save(job, "second", "b")
  expect source_names(files, "first") == ["counts"]
  expect source_names(files, "second") == ["counts", "calibration"]
}

test "reading any part of a file, even no bytes, makes it a source" {
  var files = cave()
  job = files.start("peek")
  _ = files.read_at(job, "calibration", each(0, 1, 4, 99), each(0, 1, 99))
  files.save(job, "note", "a")
  expect source_names(files, "note") == ["calibration"]

  measure(edit files, "calibration", "1.03")
  expect files.is_stale("note")
}

test "a read that fails, and looking at names and details, make nothing a source" {
  var files = cave()
  files.remove("counts")
  job = files.start("browse")
  expect files.read(job, "counts") fails :missing("counts")
  for name in files.names() { _ = files.details(name) }
  files.save(job, "note", "a")
  expect source_names(files, "note").is_empty()
}

test "appending keeps a file's sources, and saving replaces them" {
  var files = cave()
  measure(edit files, "depths", "10")
  job = files.start("add depths")
  files.append(job, "ratio", files.read(job, "depths"))
  expect source_names(files, "ratio") == ["calibration", "counts", "depths"]

  files.save(job, "ratio", "0.9")
  expect source_names(files, "ratio") == ["depths"]

  // The ages were made before either write.
  expect source_names(files, "ages") == ["ratio", "calibration", "counts"]
}

test "ancestry follows a file through a rename, and not its old name" {
  var files = cave()
  files.rename("ratio", "ratio 2026")
  files.rename("ages", "published")
  measure(edit files, "ratio", "unrelated")
  expect source_names(files, "published") == ["ratio 2026", "calibration", "counts"]
}

test "ancestry leads through deleted files" {
  var files = cave()
  files.remove("ratio")
  files.rename("calibration", "counts")
  expect files.sources("ages").map(it => (it.name, it.is_deleted))
    == [("ratio", true), ("counts", false), ("counts", true)]
  expect files.sources("ratio") fails :missing("ratio")
}

test "a deleted source isn't mistaken for a new file that started out with its name" {
  var files = cave()
  files.rename("ratio", "scratch")
  files.remove("scratch")
  measure(edit files, "scratch", "rope, lamps")
  files.rename("scratch", "packing list")
  expect files.sources("ages").map(it => (it.name, it.is_deleted))
    == [("scratch", true), ("calibration", false), ("counts", false)]
}
