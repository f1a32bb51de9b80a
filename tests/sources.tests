// Where a result came from.
import ./helpers { dated_cave, measure, source_names }

test "sources are listed nearest first, with the job that read each" {
  sources = dated_cave().sources("ages")
  expect sources.map(it => "{it.distance}: {it.job} read {it.name} for {it.used_for}") == [
    "1: make ages read ratios for ages",
    "2: make ratios read counts for ratios",
    "2: make ratios read calibration for ratios",
  ]
}

test "only what a job read before a write is a source of it" {
  var files = dated_cave()
  job = files.start("report")
  other = files.start("look")
  _ = files.read(job, "counts")
  _ = files.read(other, "ages")
  files.save(job, "first", "a")
  _ = files.read(job, "calibration")
  files.save(job, "second", "b")
  expect source_names(files, "first") == ["counts"]
  expect source_names(files, "second") == ["counts", "calibration"]
}

test "reading any part of a file, even no bytes, makes it a source" {
  var files = dated_cave()
  job = files.start("peek")
  _ = files.read_at(job, "calibration", each(0, 1, 4, 99), each(0, 1, 99))
  files.save(job, "note", "a")
  expect source_names(files, "note") == ["calibration"]

  measure(edit files, "calibration", "1.03")
  expect files.is_stale("note")
}

test "a read that fails, and looking at names and details, make nothing a source" {
  var files = dated_cave()
  files.remove("counts")
  job = files.start("browse")
  expect files.read(job, "counts") fails :missing("counts")
  for name in files.names() { _ = files.details(name) }
  files.save(job, "note", "a")
  expect source_names(files, "note").is_empty()
}

test "appending keeps a file's sources, and saving replaces them" {
  var files = dated_cave()
  measure(edit files, "depths", "10")
  job = files.start("add depths")
  files.append(job, "ratios", files.read(job, "depths"))
  expect source_names(files, "ratios") == ["counts", "calibration", "depths"]

  files.save(job, "ratios", "0.9")
  expect source_names(files, "ratios") == ["depths"]

  // The ages were made before either write.
  expect source_names(files, "ages") == ["ratios", "counts", "calibration"]
}

test "ancestry follows a file through a rename, and not its old name" {
  var files = dated_cave()
  files.rename("ratios", "ratios 2026")
  files.rename("ages", "published")
  measure(edit files, "ratios", "unrelated")
  expect source_names(files, "published") == ["ratios 2026", "counts", "calibration"]
}

test "ancestry leads through deleted files" {
  var files = dated_cave()
  files.remove("ratios")
  files.rename("calibration", "counts")
  expect files.sources("ages").map(it => (it.name, it.is_deleted))
    == [("ratios", true), ("counts", true), ("counts", false)]
  expect files.sources("ratios") fails :missing("ratios")
}

test "a deleted source isn't mistaken for a new file that started out with its name" {
  var files = dated_cave()
  files.rename("ratios", "scratch")
  files.remove("scratch")
  measure(edit files, "scratch", "rope, lamps")
  files.rename("scratch", "packing list")
  expect files.sources("ages").map(it => (it.name, it.is_deleted))
    == [("scratch", true), ("counts", false), ("calibration", false)]
}
