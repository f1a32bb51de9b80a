// The ways of correcting a source that leave it fresh, and where each stops.
import lineage { FileSystem }
import ./helpers { derive }

// calibration and counts -> ages
fn cave() -> FileSystem {
  var files = FileSystem.new()
  job = files.start("data entry")
  files.save(job, "calibration", "1.00")
  files.save(job, "counts", "17")
  files.finish(job)
  redo_ages(edit files)
  files
}

fn redo_ages(edit files: FileSystem) { derive(edit files, "ages", ["calibration", "counts"]) }

// Runs a job that reads one file and saves another, or the same one.
fn revise(edit files: FileSystem, input: Str, output: Str, bytes: Str) {
  job = files.start("revise")
  _ = files.read(job, input)
  files.save(job, output, bytes)
  files.finish(job)
}

// These two run a job that has read nothing.
fn append_unread(edit files: FileSystem, name: Str, bytes: Str) {
  job = files.start("add")
  files.append(job, name, bytes)
  files.finish(job)
}

fn write_unread(edit files: FileSystem, name: Str, offset: Size, bytes: Str) {
  job = files.start("patch")
  files.write_at(job, name, offset, bytes)
  files.finish(job)
}

fn stale(files: FileSystem) -> List<Text> { files.needs_redoing().sorted() }

test "rows can be added to counts that were mended in place" {
  var files = cave()
  revise(edit files, "counts", "counts", "71")
  append_unread(edit files, "counts", ",18")
  expect stale(files) == ["ages"]
  redo_ages(edit files)
  expect stale(files) == []

  write_unread(edit files, "counts", 5, ",19")
  expect stale(files) == ["ages"]
  write_unread(edit files, "counts", 0, "72")
  expect stale(files) == ["ages", "counts"]
}

test "a write across the end spoils an update only if it alters a byte that was there" {
  var files = cave()
  revise(edit files, "counts", "counts", "71")
  (offset, bytes, is_stale) = each((1, "1,18", false), (1, "2,18", true), (9, "18", false))
  write_unread(edit files, "counts", offset, bytes)
  expect files.is_stale("counts") == is_stale
}

test "an added row still overtakes a job that read the file before it" {
  var files = cave()
  job = files.start("mend")
  _ = files.read(job, "counts")
  if each(true, false) { files.save(job, "counts", "71") }
  append_unread(edit files, "counts", ",18")
  expect stale(files) == ["ages"]
  files.write_at(job, "counts", 0, "72")
  expect stale(files) == ["ages", "counts"]
}

fn generation(files: FileSystem, name: Str) -> Int { files.details(name).generation }

// Each source's name and generation, and whether it's deleted and has changed.
fn cited(files: FileSystem, name: Str) -> List<(Text, Int, Bool, Bool)> {
  files.sources(name).map(it => (it.name, Int(it.generation), it.is_deleted, it.has_changed))
}

test "a draft's generations go on from the file that it replaces, even in earlier reads" {
  var files = cave()
  revise(edit files, "calibration", "draft", "1.02")
  derive(edit files, "preview", ["draft"])
  if each(true, false) { files.remove("calibration") }
  files.rename("draft", "calibration")
  expect generation(files, "calibration") == 2
  expect cited(files, "preview")
    == [("calibration", 2, false, false), ("calibration", 1, true, true)]

  // A rename to a name that nothing holds changes no number, and neither does one to the same name.
  files.rename("calibration", "curve")
  files.rename("curve", "curve")
  expect generation(files, "curve") == 2
}
