// Limits that README.md gives, each with what it says to do instead.
import ./helpers {
  append_unread, cave, cited, correct, extend, make_ages, measure, run, stale, write_unread,
}

test "a result that's worked out from a file's details doesn't go stale, unless its job reads too" {
  var files = cave()
  job = files.start("total")
  has_read = each(false, true)
  if has_read { _ = files.read_at(job, "counts", 0, 0) }
  files.save(job, "total", "{files.details("counts").size}")
  append_unread(edit files, "counts", ",18")
  expect files.is_stale("total") == has_read and files.made_from("counts").has("total") == has_read
}

test "a result doesn't go stale when a missing file arrives, but does when an empty one is filled" {
  var files = cave()
  has_placeholder = each(false, true)
  if has_placeholder { measure(edit files, "override", "") }
  job = files.start("plot")
  _ = files.read(job, "override") catch :missing(_) { [] }
  files.save(job, "plot", "1")
  measure(edit files, "override", "2")
  expect files.is_stale("plot") == has_placeholder
}

test "a write that changes nothing can get a calibration withdrawn" {
  var files = cave()
  job = files.start("touch")
  _ = files.read(job, "counts")
  files.append(job, "calibration", "")
  files.finish(job)
  expect stale(files) == []

  var mended = copy files
  measure(edit mended, "calibration", "1.00")
  expect stale(mended) == [] and mended.withdraw("counts") == ["ages", "counts", "ratio"]

  expect files.withdraw("counts") == ["ages", "calibration", "counts", "ratio"]
  expect files.names() == ["dose", "quartz"] and files.usage().recorded_files == 3
  expect not files.is_stale("dose") and cited(files, "dose")[0] == ("calibration", 1, true, false)
}

test "a correction that's overwritten unread stays stale until it's saved unread" {
  var files = cave()
  correct(edit files, "counts", "18", :save)
  write_unread(edit files, "counts", 0, "2")
  correct(edit files, "counts", "29", :save)
  make_ages(edit files)
  expect files.needs_redoing() == ["counts", "ratio", "ages"]

  measure(edit files, "counts", "29")
  expect files.needs_redoing() == ["ratio", "ages"]
  make_ages(edit files)
  expect files.needs_redoing() == []
}

test "a draft that's edited through a second draft leaves the calibration stale" {
  var files = cave()
  run(edit files, "correct", ["calibration"], "draft", "1.01")
  run(edit files, "edit", ["draft"], "draft.tmp", "1.02")
  files.rename("draft.tmp", "draft")
  files.rename("draft", "calibration")
  expect files.details("calibration").generation == 3
  expect stale(files) == ["ages", "calibration", "dose", "ratio"]

  measure(edit files, "calibration", "1.02")
  expect stale(files) == ["ages", "dose", "ratio"]
}

test "a draft that's saved before the read only counts as the sample once it's written again" {
  var files = cave()
  job = files.start("A")
  files.save(job, "draft", "18")
  _ = files.read(job, "counts")
  files.rename("draft", "counts")
  expect files.made_from("counts") == [] and files.needs_redoing() == ["ratio", "ages"]

  files.append(job, "counts", "0")
  expect not files.is_stale("counts") and files.made_from("counts") == ["ages", "ratio"]
}

test "a corrected sample that's removed can't be withdrawn, and its numbers start again" {
  var files = cave()
  correct(edit files, "counts", "18", :rename_draft)
  files.remove("counts")
  expect files.made_from("counts") fails :missing("counts")
  expect files.withdraw("counts") fails :missing("counts")
  expect files.needs_redoing() == ["ratio", "ages"]

  measure(edit files, "counts", "20")
  expect files.made_from("counts") == []
  extend(edit files, "ratio", ["counts"])
  expect cited(files, "ratio").filter(it => it.0 == "counts")
    == [("counts", 1, true, true), ("counts", 1, false, false)]
}
