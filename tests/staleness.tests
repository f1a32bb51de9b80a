// What a change makes stale. Updates in place are in corrections.tests.
import ./helpers { cave, derive, extend, measure, stale }

test "a corrected calibration makes results stale until each is redone" {
  var files = cave()
  derive(edit files, "count plot", ["counts"])
  expect stale(files).is_empty()

  measure(edit files, "calibration", "1.03")
  expect stale(files) == ["ages", "dose", "ratio"]
  expect files.sources("ages").filter(it => it.has_changed).map(it => it.name) == ["calibration"]

  // Redoing the ages from stale ratio doesn't help.
  derive(edit files, "ages", ["ratio"])
  derive(edit files, "ratio", ["counts", "calibration"])
  derive(edit files, "dose", ["calibration", "quartz"])
  expect stale(files) == ["ages"]
  derive(edit files, "ages", ["ratio"])
  expect stale(files).is_empty()
}

test "a change between a job's read and its write is noticed" {
  var files = cave()
  job = files.start("plot")
  counts = files.read(job, "counts")
  extend(edit files, "counts", [])
  files.save(job, "count plot", counts)
  expect files.is_stale("count plot")
}

test "writing the same bytes is no change, and doesn't hide a later one" {
  var files = cave()
  measure(edit files, "calibration", "1.00")
  job = files.start("touch")
  files.write_at(job, "calibration", 2, "0")
  files.append(job, "calibration", "")
  expect stale(files).is_empty()

  files.write_at(job, "calibration", 2, "1")
  expect stale(files) == ["ages", "dose", "ratio"]
}

test "renaming and deleting make nothing stale, and don't hide a later change" {
  var files = cave()
  files.rename("calibration", "curve")
  files.remove("ratio")
  expect stale(files).is_empty()

  measure(edit files, "curve", "1.03")
  expect stale(files) == ["ages", "dose"]
}

test "a source has changed once another file takes its place" {
  var files = cave()
  if each(true, false) { files.remove("calibration") }
  if each(true, false) {
    measure(edit files, "calibration", "1.03")
  } else {
    measure(edit files, "draft", "1.03")
    files.rename("draft", "calibration")
  }

  expect stale(files) == ["ages", "dose", "ratio"]
}

test "a change reaches every surviving result, whichever of the others were removed" {
  var files = cave()
  var results = List.filled_by(5, n => "result {n}")
  for result in results { derive(edit files, result, ["ratio"]) }
  for _ in 0..3 { files.remove(results.remove(each(0..results.size))) }

  // These take over the freed records, and have nothing to do with the change.
  for n in 0..3 { derive(edit files, "unrelated {n}", ["counts"]) }
  changed = each("ratio", "calibration")
  extend(edit files, changed, [])
  expected: List<Text> = if changed == "ratio" { ["ages"] } else { ["ages", "dose", "ratio"] }
  expect stale(files) == expected + results
}
