// What a change makes stale.
import lineage { FileSystem }
import ./helpers { dated_cave, derive, extend, measure, stale }

test "a corrected calibration makes results stale until each is redone" {
  var files = dated_cave()
  derive(edit files, "count plot", ["counts"])
  expect stale(files).is_empty()

  measure(edit files, "calibration", "1.03")
  expect stale(files) == ["ages", "ratios"]
  expect files.sources("ages").filter(it => it.has_changed).map(it => it.name) == ["calibration"]

  // Redoing the ages from stale ratios doesn't help.
  derive(edit files, "ages", ["ratios"])
  derive(edit files, "ratios", ["counts", "calibration"])
  expect stale(files) == ["ages"]
  derive(edit files, "ages", ["ratios"])
  expect stale(files).is_empty()
}

test "a change between a job's read and its write is noticed" {
  var files = dated_cave()
  job = files.start("plot")
  counts = files.read(job, "counts")
  extend(edit files, "counts", [])
  files.save(job, "count plot", counts)
  expect files.is_stale("count plot")
}

test "writing the same bytes is no change, and doesn't hide a later one" {
  var files = dated_cave()
  measure(edit files, "calibration", "1.02")
  job = files.start("touch")
  files.write_at(job, "calibration", 2, "0")
  files.append(job, "calibration", "")
  expect stale(files).is_empty()

  files.write_at(job, "calibration", 2, "1")
  expect stale(files) == ["ages", "ratios"]
}

test "renaming and deleting make nothing stale, and don't hide a later change" {
  var files = dated_cave()
  files.rename("calibration", "curve")
  files.remove("ratios")
  expect stale(files).is_empty()

  measure(edit files, "curve", "1.03")
  expect stale(files) == ["ages"]
}

test "a source has changed once another file takes its place" {
  var files = dated_cave()
  if each(true, false) { files.remove("calibration") }
  if each(true, false) {
    measure(edit files, "calibration", "1.03")
  } else {
    measure(edit files, "draft", "1.03")
    files.rename("draft", "calibration")
  }

  expect stale(files) == ["ages", "ratios"]
}

test "a result that takes its source's name is an update in place" {
  var files = dated_cave()
  job = files.start("correct")
  _ = files.read(job, "calibration")
  if each(true, false) {
    files.remove("calibration")
    files.save(job, "calibration", "1.03")
  } else {
    files.save(job, "draft", "1.03")
    files.rename("draft", "calibration")
  }

  expect stale(files) == ["ages", "ratios"]
}

test "a file that's updated in place is fresh until one of its other sources changes" {
  var files = dated_cave()
  for _ in 0..3 { derive(edit files, "ratios", ["ratios", "ratios"]) }
  expect stale(files) == ["ages"]
  derive(edit files, "ages", ["ratios"])
  expect stale(files).is_empty()

  measure(edit files, "counts", "18")
  expect stale(files) == ["ages", "ratios"]
}

test "an update in place spoils what the job made from the old contents" {
  var files = dated_cave()
  job = files.start("correct")
  files.save(job, "backup", files.read(job, "calibration"))
  files.save(job, "calibration", "1.03")
  expect files.is_stale("backup") and not files.is_stale("calibration")
}

test "an update in place is stale if another job got there first" {
  var files = dated_cave()
  job = files.start("correct")
  _ = files.read(job, "calibration")
  if each(true, false) { files.append(job, "calibration", "5") }
  extend(edit files, "calibration", [])
  expect not files.is_stale("calibration")
  files.append(job, "calibration", "5")
  expect files.is_stale("calibration")
}

test "an update in place is stale once another job corrects what it read" {
  var files = FileSystem.new()
  measure(edit files, "sample", "count 17")
  dating = files.start("date")
  _ = files.read(dating, "sample")
  files.append(dating, "sample", ", age 236 ka")
  files.finish(dating)
  expect not files.is_stale("sample")

  // A write that changes nothing leaves it fresh, and doesn't hide the update even if it's
  // recorded.
  measure(edit files, "lab book", "71")
  correction = files.start("correct the count")
  if each(true, false) { _ = files.read(correction, "lab book") }
  files.write_at(correction, "sample", 6, "17")
  expect not files.is_stale("sample")
  files.write_at(correction, "sample", 6, "71")
  expect files.needs_redoing() == ["sample"]
}

test "a result that's fed back into its source is stale, and so is the source" {
  var files = dated_cave()
  extend(edit files, "calibration", ["ages"])
  expect stale(files) == ["ages", "calibration", "ratios"]
}

test "a change reaches every surviving result, whichever of the others were removed" {
  var files = dated_cave()
  var results = List.filled_by(5, n => "result {n}")
  for result in results { derive(edit files, result, ["ratios"]) }
  for _ in 0..3 { files.remove(results.remove(each(0..results.size))) }

  // These take over the freed records, and have nothing to do with the change.
  for n in 0..3 { derive(edit files, "unrelated {n}", ["counts"]) }
  changed = each("ratios", "calibration")
  extend(edit files, changed, [])
  expect stale(files).filter(name => name != "ratios") == ["ages"] + results
}
