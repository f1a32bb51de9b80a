// Finding what was made from a sample, and withdrawing it all.
import lineage { Capacity, FileSystem }
import ./helpers { derive, extend, measure, run }

// calibration and counts -> ratio -> ages
// calibration and quartz -> dose
fn cave(capacity: Capacity = 1000) -> FileSystem {
  var files = FileSystem.new(capacity)
  entry = files.start("entry")
  files.save(entry, "calibration", "1.00")
  files.save(entry, "counts", "17")
  files.save(entry, "quartz", "67")
  files.finish(entry)
  run(edit files, "reduce", ["calibration", "counts"], "ratio", "3")
  run(edit files, "date", ["ratio"], "ages", "236")
  run(edit files, "osl", ["calibration", "quartz"], "dose", "5")
  files
}

test "direct and indirect results are listed by name, and asking changes nothing" {
  files = cave()
  image = files.image()
  expect files.made_from("counts") == ["ages", "ratio"]
  expect files.made_from("calibration") == ["ages", "dose", "ratio"]
  expect files.made_from("ages").is_empty()
  expect files.made_from("nothing") fails :missing("nothing")
  expect files.image() == image
}

test "a sample is followed through a deleted result, a rename and an image" {
  var files = cave()
  files.remove("ratio")
  files.rename("counts", "archive/counts")
  files = FileSystem.open(files.image())
  expect files.made_from("ratio") fails :missing("ratio")
  expect files.made_from("archive/counts") == ["ages"]
}

test "any generation of a sample counts, but a result that's made afresh doesn't" {
  var files = cave()
  run(edit files, "correct", ["counts"], "counts", "18")
  expect files.made_from("counts") == ["ages", "ratio"]
  measure(edit files, "ages", "240")
  expect files.made_from("counts") == ["ratio"]
}

test "what a job wrote before it read the sample is clean, and what it appended to isn't" {
  var files = cave()
  job = files.start("write up")
  files.save(job, "plot", files.read(job, "quartz"))
  files.save(job, "memo", files.read(job, "counts"))
  files.finish(job)
  extend(edit files, "dose", ["ages"])
  expect files.made_from("counts") == ["ages", "dose", "memo", "ratio"]
}

test "a different file that once had the name doesn't count" {
  var files = cave()
  files.remove("counts")
  measure(edit files, "counts", "18")
  expect files.made_from("counts").is_empty()
  derive(edit files, "check", ["counts"])
  expect files.made_from("counts") == ["check"]
}
