// Finding what was made from a sample, and withdrawing it all.
import lineage { FileSystem }
import random
import ./helpers { Correction, cave, correct, derive, extend, measure, run, source_names }

test "direct and indirect results are listed by name, and asking changes nothing" {
  var files = cave()
  image = files.image()
  expect files.made_from("counts") == ["ages", "ratio"]
  expect files.made_from("calibration") == ["ages", "dose", "ratio"]
  expect files.made_from("ages").is_empty()
  expect files.made_from("nothing") fails :missing("nothing")
  expect files.withdraw("nothing") fails :missing("nothing")
  expect files.image() == image
}

test "nothing is left of a withdrawn sample or its results" {
  var files = cave()
  expect files.withdraw("counts") == ["ages", "counts", "ratio"]
  expect files.names() == ["calibration", "dose", "quartz"]
  expect files.needs_redoing().is_empty() and files.usage().recorded_files == 3
  expect not files.image().contains(each("counts", "ages", "reduce", "date"))

  name = each("counts", "ratio", "ages")
  measure(edit files, name, "20")
  expect files.details(name).generation == 1
}

test "a sample is followed through a deleted result, a rename and an image" {
  var files = cave()
  files.remove("ratio")
  files.rename("counts", "archive/counts")
  files = FileSystem.open(files.image())
  expect files.made_from("ratio") == ["ages"]
  expect files.made_from("archive/counts") == ["ages"]
  expect files.withdraw("archive/counts") == ["ages", "archive/counts"]
  expect files.usage().recorded_files == 3
}

test "any generation of a sample counts, but a result that's made afresh doesn't" {
  var files = cave()
  correct(edit files, "counts", "18", :save)
  expect files.made_from("counts") == ["ages", "ratio"]
  measure(edit files, "ages", "240")
  expect files.made_from("counts") == ["ratio"]
  expect files.withdraw("counts") == ["counts", "ratio"]
  expect files.read(files.start("check"), "ages") == "240" and files.usage().recorded_files == 4
}

test "what a job wrote before it read the sample is clean, and what it appended to isn't" {
  var files = cave()
  job = files.start("write up")
  files.save(job, "plot", files.read(job, "quartz"))
  files.save(job, "memo", files.read(job, "counts"))
  files.finish(job)
  extend(edit files, "dose", ["ages"])
  expect files.made_from("counts") == ["ages", "dose", "memo", "ratio"]
  _ = files.withdraw("counts")
  expect files.names() == ["calibration", "plot", "quartz"]
  expect source_names(files, "plot") == ["quartz"] and files.usage().recorded_files == 3
}

test "a different file that once had the name doesn't count" {
  var files = cave()
  files.remove("counts")
  measure(edit files, "counts", "18")
  expect files.made_from("counts").is_empty()
  derive(edit files, "check", ["counts"])
  expect files.made_from("counts") == ["check"]
}

fn expect_nothing_of_counts(files: FileSystem) {
  image = files.image()
  for text in ["counts", "ages", "reduce"] { expect not image.contains(text) }

  var later = copy files
  measure(edit later, "counts", "20")
  expect later.details("counts").generation == 1
}

test "a sample that was corrected by a draft takes its old results with it" {
  var files = cave()
  correct(edit files, "counts", "18", :rename_draft)
  expect files.made_from("counts") == ["ages", "ratio"]
  expect files.withdraw("counts") == ["ages", "counts", "ratio"]
  expect files.names() == ["calibration", "dose", "quartz"] and files.usage().recorded_files == 3
  expect_nothing_of_counts(files)
}

test "a sample is followed back through two corrections, a rename and an image" {
  var files = cave()
  correct(edit files, "counts", "18", :rename_draft)
  derive(edit files, "check", ["counts"])
  correct(edit files, "counts", "19", :remove_and_save)
  files.rename("counts", "archive/counts")
  files = FileSystem.open(files.image())

  expect files.made_from("counts") fails :missing("counts")
  expect files.withdraw("counts") fails :missing("counts")
  expect files.made_from("archive/counts") == ["ages", "check", "ratio"]
  expect files.withdraw("archive/counts") == ["ages", "archive/counts", "check", "ratio"]
  expect files.usage().recorded_files == 3
}

test "a draft whose job didn't read the old file is a different file" {
  var files = cave()
  measure(edit files, "draft", "18")
  files.rename("draft", "counts")
  expect files.made_from("counts").is_empty()
  expect files.withdraw("counts") == ["counts"]
  expect files.needs_redoing() == ["ratio", "ages"]
}

test "a draft whose job didn't read the old file's last contents is a different file" {
  var files = cave()
  run(edit files, "correct", ["counts"], "draft", "18")
  measure(edit files, "counts", "19")
  files.rename("draft", "counts")
  expect files.made_from("counts").is_empty()
}

test "a correction counts for as long as a present file descends from it" {
  var files = cave()
  correct(edit files, "counts", "18", :rename_draft)
  derive(edit files, "check", ["counts"])
  measure(edit files, "counts", "19")
  expect files.made_from("counts") == ["ages", "check", "ratio"]
  _ = files.read(files.start("slow"), "check")
  files.remove("check")
  expect files.made_from("counts").is_empty()
}

test "each of a job's corrections counts, though all but the first are stale" {
  var files = cave()
  job = files.start("correct both")
  for name in ["quartz", "counts"] {
    files.save(job, "draft", files.read(job, name))
    files.rename("draft", name)
  }

  if each(false, true) { files = FileSystem.open(files.image()) }
  expect files.is_stale("counts") and files.made_from("counts") == ["ages", "ratio"]
}

test "a job that first writes a file after it took its source's name hasn't corrected that" {
  var files = cave()
  late = files.start("late")
  for name in ["counts", "quartz"] { _ = files.read(late, name) }
  if each(false, true) { files.save(late, "scratch", "its reads are now on the disk") }
  measure(edit files, "draft", "18")
  files.rename("draft", "counts")
  files.save(late, "counts", "19")
  expect files.made_from("counts").is_empty()

  // It's in time for the next name that the file takes.
  files.rename("counts", "quartz")
  if each(false, true) { files = FileSystem.open(files.image()) }
  expect not files.made_from("quartz").has("ratio") and files.made_from("quartz").has("dose")
}

test "a file that takes over a removed correction's record doesn't count as the sample" {
  var files = cave()
  job = files.start("correct")
  files.save(job, "draft", files.read(job, "counts"))
  files.rename("draft", "counts")
  files.remove("counts")

  // Each of these may get the address that was freed.
  others = List.filled_by(4, n => "other {n}")
  for name in others {
    measure(edit files, name, "1")
    files.save(job, name, "2")
  }

  if each(false, true) { files = FileSystem.open(files.image()) }
  expect others.all(name => files.made_from(name).is_empty())
}

test "how files were corrected makes no difference to what's withdrawn" (seed: Int) {
  var rng = random.new(seed), files = cave(), saved_straight = cave()
  for step in 0..20 {
    names = files.names()
    (name, other) = (names[rng.below(names.size)], names[rng.below(names.size)])
    match rng.below(6) {
      0..=2 => {
        way = Correction.all[rng.below(Correction.all.size)]
        correct(edit files, name, "correction {step}", way)
        correct(edit saved_straight, name, "correction {step}", :save)
      }
      3 => {
        run(edit files, "derive", [name, other], "result {step}", "1")
        run(edit saved_straight, "derive", [name, other], "result {step}", "1")
      }
      4 => {
        files.rename(name, "moved {step}")
        saved_straight.rename(name, "moved {step}")
      }
      else => files = FileSystem.open(files.image())
    }
  }

  for name in files.names() {
    var after = copy files, expected = copy saved_straight
    expect after.withdraw(name) == expected.withdraw(name)
  }
}

test "withdrawing works on a full disk, and frees every block" {
  var files = cave(20)
  job = files.start("fill")
  files.save(job, "quartz", "68")
  loop {
    files.append(job, "log", "x".repeat(512)) catch :disk_full { break }
  }

  files.finish(job)
  expect files.usage().free_blocks == 0

  expect files.withdraw("counts") == ["ages", "counts", "ratio"]
  expect files.needs_redoing() == ["dose"]
  for name in ["calibration", "quartz", "log"] { _ = files.withdraw(name) }
  expect files.usage().used_blocks == 0
}

test "a withdrawn result stays as a deleted source of what was made from it while it was clean" {
  var files = cave()
  derive(edit files, "report", ["dose"])
  is_changed = each(false, true)
  if is_changed {
    extend(edit files, "dose", ["ages"])
  } else {
    run(edit files, "confirm", ["ages"], "dose", "5")
  }

  expect files.withdraw("counts") == ["ages", "counts", "dose", "ratio"]
  if each(false, true) { files = FileSystem.open(files.image()) }
  expect files.is_stale("report") == is_changed and files.usage().recorded_files == 4
  expect files.sources("report").map(it => (it.name, it.is_deleted))
    == [("dose", true), ("calibration", false), ("quartz", false)]
  expect not files.image().contains(each("counts", "ages", "extend", "confirm"))

  var reused = copy files
  measure(edit reused, "dose", "6")
  expect reused.is_stale("report")
  expect reused.details("dose").generation == if is_changed { 2 } else { 3 }

  files.remove("report")
  expect files.usage().recorded_files == 2
}

test "withdrawing finishes the jobs that have read from the sample, and listing finishes none" {
  var files = cave()
  (a, b, c) = (files.start("A"), files.start("B"), files.start("C"))
  _ = files.read(a, "ages")
  _ = files.read(b, "calibration")
  _ = files.read(c, "ratio")
  files.remove("ratio")
  expect files.made_from("counts") == ["ages"] and files.read(a, "quartz") == "67"

  expect files.withdraw("counts") == ["ages", "counts"] and files.usage().recorded_files == 3
  for job in [a, c] { expect files.save(job, "late", "236") fails :job_finished }
  expect files.finish(a) fails :job_finished
  files.save(b, "memo", "1")
  expect not files.is_stale("memo")
  expect_nothing_of_counts(files)
}

test "a job is finished however it came by the sample, and its records go at once" {
  var files = cave()
  job = files.start("slow")
  bytes = files.read(job, each("counts", "ages"))
  if each(false, true) { files.save(job, "scratch", bytes) }
  if each(false, true) { correct(edit files, "counts", "18", :rename_draft) }
  _ = files.withdraw("counts")
  expect files.names() == ["calibration", "dose", "quartz"] and files.usage().recorded_files == 3
  expect files.save(job, "late", bytes) fails :job_finished
}

test "a sample that was removed can still be withdrawn, once" {
  var files = cave()
  if each(false, true) {
    correct(edit files, "counts", "18", :rename_draft)
    derive(edit files, "ages", ["ratio", "counts"])
  }

  files.remove("counts")
  if each(false, true) { files = FileSystem.open(files.image()) }
  expect files.made_from("counts") == ["ages", "ratio"]
  expect files.withdraw("counts") == ["ages", "ratio"]
  expect files.names() == ["calibration", "dose", "quartz"] and files.usage().recorded_files == 3
  expect files.made_from("counts") fails :missing("counts")
  expect files.withdraw("counts") fails :missing("counts")
}

test "a withdrawn result that stayed as a deleted source can be withdrawn in turn" {
  var files = cave()
  derive(edit files, "report", ["dose"])
  job = files.start("A")
  _ = files.read(job, "dose")
  extend(edit files, "dose", ["ages"])
  expect files.withdraw("counts") == ["ages", "counts", "dose", "ratio"]
  files.save(job, "memo", "1")
  files.finish(job)
  expect files.made_from("dose") == ["memo", "report"]
  expect files.withdraw("dose") == ["memo", "report"] and files.usage().recorded_files == 2
}

test "withdrawing a deleted source that only a job has read removes no file, and finishes the job" {
  var files = cave()
  job = files.start("slow")
  _ = files.read(job, "ages")
  files.remove("ages")
  expect files.made_from("ages").is_empty() and files.withdraw("ages").is_empty()
  expect files.finish(job) fails :job_finished
  expect files.withdraw("ages") fails :missing("ages")
}

test "a job that only wrote the sample goes on, and starts a new file" {
  var files = cave()
  job = files.start("A")
  files.save(job, "counts", "18")
  expect files.withdraw("counts") == ["ages", "counts", "ratio"]

  files.append(job, "counts", "19")
  expect files.details("counts").generation == 1 and files.sources("counts").is_empty()
  expect files.read(job, "counts") == "19"
}

test "a name can be empty, and two spellings of one letter are different names" {
  var files = cave()
  (composed, decomposed) = ("\u{e9}", "e\u{301}")
  entry = files.start("entry")
  for name in ["", composed, decomposed] { files.save(entry, name, "1") }
  files.finish(entry)
  extend(edit files, composed, [""])

  files = FileSystem.open(files.image())
  expect files.withdraw("") == ["", composed]
  expect files.names().has(decomposed)
}
