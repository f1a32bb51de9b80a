// What a change makes stale.
import lineage { FileSystem }
import ./helpers { cave, derive, extend, measure, stale }

test "a corrected calibration makes results stale until each is redone" {
  var files = cave()
  derive(edit files, "count plot", ["counts"])
  expect stale(files).is_empty()

  measure(edit files, "calibration", "1.03")
  expect stale(files) == ["ages", "dose", "ratio"]
  expect files.sources("ages").filter(it => it.has_changed).map(it => it.name) == ["calibration"]

  // Redoing the ages from stale ratio doesn't help.
  derive(edit files, "ages", ["ratio"])
  derive(edit files, "ratio", ["counts", "calibration"])
  derive(edit files, "dose", ["calibration", "quartz"])
  expect stale(files) == ["ages"]
  derive(edit files, "ages", ["ratio"])
  expect stale(files).is_empty()
}

test "a change between a job's read and its write is noticed" {
  var files = cave()
  job = files.start("plot")
  counts = files.read(job, "counts")
  extend(edit files, "counts", [])
  files.save(job, "count plot", counts)
  expect files.is_stale("count plot")
}

test "writing the same bytes is no change, and doesn't hide a later one" {
  var files = cave()
  measure(edit files, "calibration", "1.00")
  job = files.start("touch")
  files.write_at(job, "calibration", 2, "0")
  files.append(job, "calibration", "")
  expect stale(files).is_empty()

  files.write_at(job, "calibration", 2, "1")
  expect stale(files) == ["ages", "dose", "ratio"]
}

test "renaming and deleting make nothing stale, and don't hide a later change" {
  var files = cave()
  files.rename("calibration", "curve")
  files.remove("ratio")
  expect stale(files).is_empty()

  measure(edit files, "curve", "1.03")
  expect stale(files) == ["ages", "dose"]
}

test "a source has changed once another file takes its place" {
  var files = cave()
  if each(true, false) { files.remove("calibration") }
  if each(true, false) {
    measure(edit files, "calibration", "1.03")
  } else {
    measure(edit files, "draft", "1.03")
    files.rename("draft", "calibration")
  }

  expect stale(files) == ["ages", "dose", "ratio"]
}

test "a result that takes its source's name is an update in place" {
  var files = cave()
  job = files.start("correct")
  _ = files.read(job, "calibration")
  if each(true, false) {
    files.remove("calibration")
    files.save(job, "calibration", "1.03")
  } else {
    files.save(job, "draft", "1.03")
    files.rename("draft", "calibration")
  }

  expect stale(files) == ["ages", "dose", "ratio"]
}

test "a file that's updated in place is fresh until one of its other sources changes" {
  var files = cave()
  for _ in 0..3 { derive(edit files, "ratio", ["ratio", "ratio"]) }
  expect stale(files) == ["ages"]
  derive(edit files, "ages", ["ratio"])
  expect stale(files).is_empty()

  measure(edit files, "counts", "18")
  expect stale(files) == ["ages", "ratio"]
}

test "an update in place spoils what the job made from the old contents" {
  var files = cave()
  job = files.start("correct")
  files.save(job, "backup", files.read(job, "calibration"))
  files.save(job, "calibration", "1.03")
  expect files.is_stale("backup") and not files.is_stale("calibration")
}

test "an update in place is stale if another job got there first" {
  var files = cave()
  job = files.start("correct")
  _ = files.read(job, "calibration")
  if each(true, false) { files.append(job, "calibration", "5") }
  extend(edit files, "calibration", [])
  expect not files.is_stale("calibration")
  files.append(job, "calibration", "5")
  expect files.is_stale("calibration")
}

test "an update in place is stale once another job corrects what it read" {
  var files = FileSystem.new()
  measure(edit files, "sample", "count 17")
  dating = files.start("date")
  _ = files.read(dating, "sample")
  files.append(dating, "sample", ", age 236 ka")
  files.finish(dating)
  expect not files.is_stale("sample")

  // A write that changes nothing leaves it fresh, and doesn't hide the update even if it's
  // recorded.
  measure(edit files, "lab book", "71")
  correction = files.start("correct the count")
  if each(true, false) { _ = files.read(correction, "lab book") }
  files.write_at(correction, "sample", 6, "17")
  expect not files.is_stale("sample")
  files.write_at(correction, "sample", 6, "71")
  expect files.needs_redoing() == ["sample"]
}

test "a result that's fed back into its source is stale, and so is the source" {
  var files = cave()
  extend(edit files, "calibration", ["ages"])
  expect stale(files) == ["ages", "calibration", "dose", "ratio"]
}

test "a change reaches every surviving result, whichever of the others were removed" {
  var files = cave()
  var results = List.filled_by(5, n => "result {n}")
  for result in results { derive(edit files, result, ["ratio"]) }
  for _ in 0..3 { files.remove(results.remove(each(0..results.size))) }

  // These take over the freed records, and have nothing to do with the change.
  for n in 0..3 { derive(edit files, "unrelated {n}", ["counts"]) }
  changed = each("ratio", "calibration")
  extend(edit files, changed, [])
  expected: List<Text> = if changed == "ratio" { ["ages"] } else { ["ages", "dose", "ratio"] }
  expect stale(files) == expected + results
}
