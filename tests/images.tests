// Taking an image, and opening it again.
import lineage { FileSystem }
import ./helpers { derive, extend, measure }

fn run(edit files: FileSystem, name: Str, inputs: [Str], output: Str, bytes: Str) {
  job = files.start(name)
  for input in inputs { _ = files.read(job, input) }
  files.save(job, output, bytes)
  files.finish(job)
}

// calibration and counts -> ratio -> ages
fn cave() -> FileSystem {
  var files = FileSystem.new()
  entry = files.start("entry")
  files.save(entry, "calibration", "1.00")
  files.save(entry, "counts", "17")
  files.finish(entry)
  run(edit files, "reduce", ["calibration", "counts"], "ratio", "3")
  run(edit files, "date", ["ratio"], "ages", "236")
  files
}

test "an image holds nothing of removed or overwritten contents" {
  var files = cave()
  measure(edit files, "raw", "unpublished".repeat(1_000_000))
  run(edit files, "summarize", ["raw"], "summary", "5")
  files.remove("raw")
  measure(edit files, "counts", "17 is a wrong guess")
  measure(edit files, "counts", "18")

  image = files.image()
  expect image.size < 20_000 and image == files.image()
  expect not image.contains("unpublished") and not image.contains("wrong guess")
}

test "an image holds no name that's been given up, or that's kept only for a running job" {
  var files = cave()
  run(edit files, "abandoned job", ["counts"], "abandoned plot", "1")
  files.remove("abandoned plot")
  files.rename("calibration", "standard")
  measure(edit files, "field notes", "damp")
  job = files.start("unfinished job")
  files.save(job, "scratch", files.read(job, "field notes"))
  for name in ["scratch", "field notes", "ratio"] { files.remove(name) }

  image = files.image()
  for text in ["abandoned", "calibration", "field notes", "damp", "unfinished", "scratch"] {
    expect not image.contains(text)
  }

  for text in ["standard", "ratio", "reduce", "236"] { expect image.contains(text) }
}

type Filler = names | empty_files | full_blocks | reads | writes

test "an image takes under 700 bytes for each block in use, whatever the blocks hold" {
  filler = each(Filler.all)
  var files = FileSystem.new()
  expect files.image().size <= 1000
  measure(edit files, "log", "")
  job = files.start("")
  for n in 0..1000 {
    match filler {
      :names => measure(edit files, "{n}".pad_end(590), "")
      :empty_files => measure(edit files, "{n}".pad_end(59), "")
      :full_blocks => files.append(job, "log", "x".repeat(512))
      :reads => {
        files.write_at(job, "log", 0, "{n}")
        _ = files.read(job, "log")
      }
      :writes => extend(edit files, "log", ["log"])
    }
  }

  files.append(job, "log", ".")
  expect files.image().size <= 1000 + 700 * files.usage().used_blocks
}
