// Taking an image, and opening it again.
import lineage { FileSystem }
import ./helpers { cave, extend, measure, run, source_names, stale }

fn reopen(edit files: FileSystem) { files = FileSystem.open(files.image()) }

test "an old source can be corrected in the opened file system, which is independent" {
  var original = cave()
  original.remove("ratio")
  original.rename("counts", "archive/counts")
  var files = FileSystem.open(original.image())
  expect files.names() == ["ages", "archive/counts", "calibration", "dose", "quartz"]
  expect files.needs_redoing().is_empty()
  expect files.sources("ages").map(it => (it.name, it.is_deleted, it.job, it.distance)) == [
    ("ratio", true, "date", 1),
    ("calibration", false, "reduce", 2),
    ("archive/counts", false, "reduce", 2),
  ]
  expect files.sources("ages").all(it => it.generation == 1 and not it.has_changed)

  measure(edit files, "calibration", "1.02")
  expect stale(files) == ["ages", "dose"] and original.needs_redoing().is_empty()
  for name in files.names() { files.remove(name) }
  expect files.usage().used_blocks == 0
}

test "a draft from before the image can be renamed over its source, as an update in place" {
  var files = cave()
  run(edit files, "correct", ["calibration"], "draft", "1.02")
  reopen(edit files)
  files.rename("draft", "calibration")
  for _ in 0..2 {
    expect stale(files) == ["ages", "dose", "ratio"]
    expect files.needs_redoing().filter(name => name != "dose") == ["ratio", "ages"]
    expect not files.is_stale("calibration") and files.details("calibration").generation == 2
    reopen(edit files)
  }

  appender = files.start("append")
  files.append(appender, "calibration", "5")
  files.finish(appender)
  expect not files.is_stale("calibration")
  reopen(edit files)
  files.write_at(files.start("overwrite"), "calibration", 0, "2")
  expect files.is_stale("calibration")
}

test "a file is still known to be updated in place, though that changed no byte" {
  var files = cave()
  for input in ["calibration", "counts"] {
    job = files.start("confirm")
    _ = files.read(job, input)
    files.write_at(job, "calibration", 0, "1.00")
  }

  reopen(edit files)
  expect not files.is_stale("calibration")
  files.write_at(files.start("overwrite"), "calibration", 0, "2")
  expect files.is_stale("calibration")
}

test "a file that its job only read afterwards isn't taken for an update in place" {
  var files = cave()
  job = files.start("plot")
  files.save(job, "table", files.read(job, "counts"))
  files.save(job, "plot", files.read(job, "table"))
  reopen(edit files)
  files.write_at(files.start("overwrite"), "table", 0, "2")
  expect files.needs_redoing() == ["plot"]
}

test "a job adds its sources again to an old file that another has saved meanwhile" {
  var files = cave()
  reopen(edit files)
  measure(edit files, "standard", "1")
  name = each(cave().names())
  job = files.start("extend")
  files.append(job, name, files.read(job, "standard"))
  measure(edit files, name, "0")
  files.append(job, name, "1")
  expect source_names(files, name) == ["standard"]
}

test "a deleted source still holds its name, and its records go with its last descendant" {
  var files = cave()
  files.remove("ratio")
  reopen(edit files)
  run(edit files, "reduce", ["calibration", "counts"], "ratio", "3")
  expect files.needs_redoing() == ["ages"] and files.details("ratio").generation == 2
  reopen(edit files)
  run(edit files, "date", ["ratio"], "ages", "236")
  expect files.needs_redoing().is_empty() and files.usage().recorded_files == 6
}

test "a running job is finished in the image, and goes on in the original" {
  var original = cave()
  measure(edit original, "field notes", "damp")
  job = original.start("A")
  original.save(job, "plot", original.read(job, "counts"))
  _ = original.read(job, "field notes")
  original.remove("field notes")

  image = original.image()
  var files = FileSystem.open(image)
  expect files.usage().recorded_files == 7 and original.usage().recorded_files == 8
  expect not image.contains("field notes") and source_names(files, "plot") == ["counts"]
  for _ in 0..10 { expect files.start("new") != job }
  expect files.save(job, "memo", "1") fails :job_finished
  expect files.finish(job) fails :job_finished

  original.save(job, "memo", "1")
  expect original.sources("memo").map(it => (it.name, it.is_deleted))
    == [("counts", false), ("field notes", true)]
}

test "a full disk opens as it is, or on a larger one" {
  var full = FileSystem.new(20)
  job = full.start("log")
  block = "x".repeat(512)
  loop {
    full.append(job, "log", block) catch :disk_full { break }
  }

  image = full.image()
  usage = FileSystem.open(image).usage()
  expect usage.used_blocks + usage.free_blocks == 20

  var larger = FileSystem.open(image, 1000)
  expect larger.append(larger.start("log"), "log", block) succeeds
  reopen(edit larger)
  expect larger.usage().used_blocks + larger.usage().free_blocks == 1000

  expect FileSystem.open(image, 1) fails :disk_full
  expect FileSystem.open(FileSystem.new(0).image()).usage() == FileSystem.new(0).usage()
}

test "an image that's cut short, added to or altered in any one byte is refused" {
  set_time_limit(120s)
  image = cave().image()
  for size in 0..image.size { expect FileSystem.open(image[..size]) fails :bad_image }
  expect FileSystem.open(image + [0]) fails :bad_image
  expect FileSystem.open("hello") fails :bad_image
  expect FileSystem.open("hello", capacity: 0) fails :bad_image
  for at in 0..image.size {
    var altered = copy image
    for flip in 1..256 {
      altered[at] = image[at] ^ u8(flip)
      expect FileSystem.open(altered) fails :bad_image
    }
  }

  expect FileSystem.open(image).names() == cave().names()
}

test "an image holds nothing of removed or overwritten contents" {
  var files = cave()
  measure(edit files, "raw", "unpublished".repeat(1_000_000))
  run(edit files, "summarize", ["raw"], "summary", "5")
  files.remove("raw")
  measure(edit files, "counts", "17 is a wrong guess")
  measure(edit files, "counts", "18")

  image = files.image()
  expect image.size < 20_000 and image == files.image()
  expect not image.contains("unpublished") and not image.contains("wrong guess")

  reopen(edit files)
  expect files.sources("summary").map(it => (it.name, it.is_deleted)) == [("raw", true)]
  expect files.needs_redoing() == ["ratio", "ages"]
}

test "an image holds no name that's been given up, or that's kept only for a running job" {
  var files = cave()
  run(edit files, "abandoned job", ["counts"], "abandoned plot", "1")
  files.remove("abandoned plot")
  files.rename("calibration", "standard")
  measure(edit files, "field notes", "damp")
  job = files.start("unfinished job")
  files.save(job, "scratch", files.read(job, "field notes"))
  for name in ["scratch", "field notes", "ratio"] { files.remove(name) }

  image = files.image()
  for text in ["abandoned", "calibration", "field notes", "damp", "unfinished", "scratch"] {
    expect not image.contains(text)
  }

  for text in ["standard", "ratio", "reduce", "236"] { expect image.contains(text) }
}

type Filler = names | empty_files | full_blocks | reads | writes

test "an image takes under 700 bytes for each block in use, whatever the blocks hold" {
  filler = each(Filler.all)
  var files = FileSystem.new()
  expect files.image().size <= 1000
  measure(edit files, "log", "")
  job = files.start("")
  for n in 0..1000 {
    match filler {
      :names => measure(edit files, "{n}".pad_end(590), "")
      :empty_files => measure(edit files, "{n}".pad_end(59), "")
      :full_blocks => files.append(job, "log", "x".repeat(512))
      :reads => {
        files.write_at(job, "log", 0, "{n}")
        _ = files.read(job, "log")
      }
      :writes => extend(edit files, "log", ["log"])
    }
  }

  files.append(job, "log", ".")
  expect files.image().size <= 1000 + 700 * files.usage().used_blocks
}

// Labs have images like this one, so never make it again. Add another for each new format.
const format_1: [u8] = embed "images/format-1.image"

test "an image in format 1 still opens" {
  var files = FileSystem.open(format_1)
  reader = files.start("check")
  expect files.names().map(name => (name, files.read(reader, name).utf8_lossy())) == [
    ("Rising Star/spëctrum", "0123456789".repeat(60)),
    ("ages", "236"),
    ("calibration", "1.02"),
    ("counts", "17"),
    ("log", "abc"),
  ]
  expect files.names().map(name => files.details(name).generation) == [1, 1, 2, 1, 2]
  expect files.sources("ages").map(it => (it.name, it.job, it.is_deleted, it.has_changed)) == [
    ("ratio", "date", true, false),
    ("calibration", "reduce", true, true),
    ("counts", "reduce", false, false),
  ]
  usage = files.usage()
  expect usage.used_blocks + usage.free_blocks == 100 and usage.recorded_files == 7

  // A draft was renamed over the calibration, and an update of the log was overtaken.
  expect files.needs_redoing().sorted() == ["ages", "log"]
  expect files.made_from("calibration") == ["ages"] and files.made_from("ratio") == ["ages"]
  files.write_at(files.start("overwrite"), "calibration", 0, "2")
  expect files.is_stale("calibration")
  measure(edit files, "ratio", "4")
  expect files.details("ratio").generation == 2
}
