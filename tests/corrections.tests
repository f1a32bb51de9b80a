// Updates in place: the ways of correcting a source that leave it fresh, and where each stops.
import lineage { FileSystem }
import ./helpers {
  append_unread, cave, cited, correct, derive, extend, make_results, measure, run, stale,
  write_unread,
}

test "a file that's updated in place is fresh until one of its other sources changes" {
  var files = cave()
  for _ in 0..3 { derive(edit files, "ratio", ["ratio", "ratio"]) }
  expect stale(files) == ["ages"]
  derive(edit files, "ages", ["ratio"])
  expect stale(files).is_empty()

  measure(edit files, "counts", "18")
  expect stale(files) == ["ages", "ratio"]
}

test "an update in place spoils what the job made from the old contents" {
  var files = cave()
  job = files.start("correct")
  files.save(job, "backup", files.read(job, "calibration"))
  files.save(job, "calibration", "1.03")
  expect files.is_stale("backup") and not files.is_stale("calibration")
}

test "rows can be added to counts that were mended in place" {
  var files = cave()
  run(edit files, "revise", ["counts"], "counts", "71")
  append_unread(edit files, "counts", ",18")
  expect stale(files) == ["ages", "ratio"]
  make_results(edit files)
  expect stale(files) == []

  write_unread(edit files, "counts", 5, ",19")
  expect stale(files) == ["ages", "ratio"]
  write_unread(edit files, "counts", 0, "72")
  expect stale(files) == ["ages", "counts", "ratio"]
}

test "a write across the end spoils an update only if it alters a byte that was there" {
  var files = cave()
  run(edit files, "revise", ["counts"], "counts", "71")
  (offset, bytes, is_stale) = each((1, "1,18", false), (1, "2,18", true), (9, "18", false))
  write_unread(edit files, "counts", offset, bytes)
  expect files.is_stale("counts") == is_stale
}

test "an update in place is stale if another job got there first, even by adding a row" {
  var files = cave()
  job = files.start("mend")
  _ = files.read(job, "counts")
  match each("nothing", "save", "append") {
    "save" => files.save(job, "counts", "71")
    "append" => files.append(job, "counts", "5")
    else => {}
  }

  append_unread(edit files, "counts", ",18")
  expect stale(files) == ["ages", "ratio"]
  if each(true, false) {
    files.write_at(job, "counts", 0, "72")
  } else {
    files.append(job, "counts", "5")
  }

  expect stale(files) == ["ages", "counts", "ratio"]
}

test "an update in place is stale once another job corrects what it read" {
  var files = FileSystem.new()
  measure(edit files, "sample", "count 17")
  dating = files.start("date")
  _ = files.read(dating, "sample")
  files.append(dating, "sample", ", age 236 ka")
  files.finish(dating)
  expect not files.is_stale("sample")

  // A write that changes nothing leaves it fresh, and doesn't hide the update even if it's
  // recorded.
  measure(edit files, "lab book", "71")
  correction = files.start("correct the count")
  if each(true, false) { _ = files.read(correction, "lab book") }
  files.write_at(correction, "sample", 6, "17")
  expect not files.is_stale("sample")
  files.write_at(correction, "sample", 6, "71")
  expect files.needs_redoing() == ["sample"]
}

fn generation(files: FileSystem, name: Str) -> Int { files.details(name).generation }

test "a draft's generations go on from the file that it replaces, even in earlier reads" {
  var files = cave()
  run(edit files, "revise", ["calibration"], "draft", "1.02")
  derive(edit files, "preview", ["draft"])
  if each(true, false) { files.remove("calibration") }
  files.rename("draft", "calibration")
  expect generation(files, "calibration") == 2
  expect cited(files, "preview")
    == [("calibration", 2, false, false), ("calibration", 1, true, true)]

  // A rename to a name that nothing holds changes no number, and neither does one to the same name.
  files.rename("calibration", "curve")
  files.rename("curve", "curve")
  expect generation(files, "curve") == 2
}

test "a draft that replaces its source is fresh, but its job's other outputs aren't" {
  var files = cave()
  job = files.start("correct")
  _ = files.read(job, "calibration")
  files.save(job, "draft", "1.02")
  files.save(job, "memo", "it was 1.00")
  if each(true, false) { files.finish(job) }
  derive(edit files, "preview", ["draft"])
  files.rename("draft", "calibration")
  expect stale(files) == ["ages", "dose", "memo", "ratio"] and generation(files, "calibration") == 2
  expect cited(files, "preview")
    == [("calibration", 2, false, false), ("calibration", 1, true, true)]
  expect files.sources("preview").map(it => it.distance) == [1, 2]

  make_results(edit files)
  expect stale(files) == ["memo"]
}

test "a job can read a file, remove it and write another under its name" {
  var files = cave()
  job = files.start("correct")
  _ = files.read(job, "calibration")
  files.remove("calibration")
  files.save(job, "calibration", "1.0")
  expect stale(files) == ["ages", "dose", "ratio"]
  files.append(job, "calibration", "2")
  files.finish(job)
  expect stale(files) == ["ages", "dose", "ratio"] and generation(files, "calibration") == 2
  make_results(edit files)
  expect stale(files) == []
}

test "a draft can be revised before it replaces its source, and be replaced in turn" {
  var files = cave()
  run(edit files, "revise", ["calibration"], "draft", "1.00")
  run(edit files, "revise", ["draft"], "draft", "1.02")
  files.rename("draft", "calibration")
  expect stale(files) == ["ages", "dose", "ratio"] and generation(files, "calibration") == 3
  expect cited(files, "calibration")
    == [("calibration", 2, false, true), ("calibration", 1, true, true)]

  correct(edit files, "calibration", "1.02", :rename_draft)
  expect generation(files, "calibration") == 4
  make_results(edit files)
  expect stale(files) == []
}

test "a correction is stale if its source had changed in another way" {
  var files = cave()
  run(edit files, "revise", ["calibration"], "draft", "1.02")
  measure(edit files, "calibration", "1.01")
  files.rename("draft", "calibration")
  expect stale(files) == ["ages", "calibration", "dose", "ratio"]
}

test "a result that's fed back into its source through a second file is stale, as is the source" {
  var files = cave()
  result = each("ratio", "ages")
  if each(true, false) {
    extend(edit files, "calibration", [result])
  } else {
    run(edit files, "revise", [result], "draft", "1.02")
    files.rename("draft", "calibration")
  }

  expect stale(files) == ["ages", "calibration", "dose", "ratio"]
}

test "any other job that read the old file makes the new one stale by writing to it" {
  var files = cave()
  late = files.start("late")
  _ = files.read(late, "calibration")
  if each(false, true) { files.save(late, "memo", "its read is now on the disk") }
  correct(edit files, "calibration", "1.02", :rename_draft)
  expect not files.is_stale("calibration")

  if each(false, true) { _ = files.read(late, "calibration") }
  for _ in 0..2 {
    files.save(late, "calibration", each("1.05", "1.02"))
    expect files.is_stale("calibration")
  }
}

test "a job that hasn't read a correction can add to it, but not alter it" {
  var files = cave()
  correct(edit files, "calibration", "1.02", :rename_draft)
  append_unread(edit files, "calibration", "5")
  expect not files.is_stale("calibration")
  write_unread(edit files, "calibration", 0, "2")
  expect files.is_stale("calibration")
}

test "altering a correction makes it stale, however it took its name" {
  var files = cave()
  job = files.start("correct")
  _ = files.read(job, "calibration")
  if each(true, false) {
    files.remove("calibration")
    files.save(job, "calibration", "1.02")
  } else {
    files.save(job, "draft", "1.02")
    measure(edit files, "lab book", "5")
    extend(edit files, "draft", ["lab book"])
    files.rename("draft", "calibration")
  }

  expect not files.is_stale("calibration")
  write_unread(edit files, "calibration", 0, "2")
  expect files.is_stale("calibration")
}

test "a job that was too late for a correction isn't let off when that replaces another input" {
  var files = cave()
  late = files.start("late")
  for name in ["calibration", "counts"] { _ = files.read(late, name) }
  correct(edit files, "calibration", "1.02", :rename_draft)
  files.save(late, "calibration", "1.05")
  files.rename("calibration", "counts")
  files.save(late, "counts", "1.06")
  expect files.is_stale("counts")
}

test "moving a source aside and saving a new one makes nothing stale" {
  var files = cave()
  files.rename("calibration", "calibration.old")
  measure(edit files, "calibration", "1.02")
  expect stale(files) == []
  expect cited(files, "ratio")
    == [("calibration.old", 1, false, false), ("counts", 1, false, false)]
}

test "the correcting job may go on writing, until another job changes the new file" {
  var files = cave()
  job = files.start("correct")
  has_read_first = each(true, false)
  if has_read_first { _ = files.read(job, "calibration") }
  files.save(job, "draft", "1.0")
  if not has_read_first { _ = files.read(job, "calibration") }

  // What other jobs do to the draft doesn't count, even if it leaves none of this job's work.
  if each(false, true) { measure(edit files, "draft", "1.1") }
  files.rename("draft", "calibration")
  files.append(job, "calibration", "2")
  if each(false, true) { _ = files.read(job, "calibration") }
  files.write_at(job, "calibration", 0, "2")
  files.save(job, "calibration", "1.03")
  append_unread(edit files, "calibration", "5")
  expect stale(files) == ["ages", "dose", "ratio"]

  files.append(job, "calibration", "7")
  expect stale(files) == ["ages", "calibration", "dose", "ratio"]
}

test "a source that was once saved back unchanged can still be corrected" {
  var files = cave()
  job = files.start("tidy")
  files.save(job, "calibration", files.read(job, "calibration"))
  files.finish(job)
  correct(edit files, "calibration", "1.02", :rename_draft)
  expect stale(files) == ["ages", "dose", "ratio"]
}

test "a file that takes over a removed correction's record isn't taken for it" {
  var files = cave()
  for _ in 0..each(0, 20) { _ = files.start("idle") }
  job = files.start("correct")
  _ = files.read(job, "calibration")
  files.save(job, "draft", "1.02")
  was_renamed = each(true, false)
  if was_renamed { files.rename("draft", "calibration") }
  files.remove(if was_renamed { "calibration" } else { "draft" })

  // Each of these may get the address that was freed.
  for n in 0..each(1..=4) { measure(edit files, "other {n}".repeat(each(1, 9, 17)), "1") }
  other = each(files.names().filter(name => name.starts_with("other")))
  if not was_renamed { files.rename(other, "calibration") }
  written = if was_renamed { other } else { "calibration" }
  files.append(job, written, "5")
  expect files.is_stale(written)
}

test "a backup that's copied leaves the calibration's results stale when it's corrected" {
  var files = cave()
  derive(edit files, "calibration.old", ["calibration"])
  measure(edit files, "calibration", "1.02")
  expect stale(files) == ["ages", "calibration.old", "dose", "ratio"]
}

test "one scratch name for every sample makes earlier results stale, and a name for each doesn't" {
  var files = FileSystem.new()
  is_shared = each(true, false)
  for sample in ["a", "b"] {
    scratch = if is_shared { "scratch" } else { "scratch {sample}" }
    measure(edit files, scratch, sample)
    derive(edit files, "age {sample}", [scratch])
    files.remove(scratch)
  }

  expect files.is_stale("age a") == is_shared and not files.is_stale("age b")
}

test "added rows make a result stale only if it's kept apart from its source" {
  var files = cave()
  run(edit files, "revise", ["counts"], "counts", "17,total 17")
  run(edit files, "revise", ["counts"], "total", "17")
  append_unread(edit files, "counts", ",18")
  expect stale(files) == ["ages", "ratio", "total"]
}
