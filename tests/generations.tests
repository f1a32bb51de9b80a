// When a file starts a new generation.
import lineage { FileSystem }
import ./helpers { derive, extend, measure }

fn ancestors(files: FileSystem, name: Str) -> List<Text> {
  files.sources(name).map(source => "{source.name}@{source.generation}")
}

test "a job that writes to what it has read starts one new generation" {
  var files = FileSystem.new()
  measure(edit files, "log", "a")
  job = files.start("annotate")
  _ = files.read(job, "log")
  for _ in 0..3 { files.append(job, "log", "b") }
  expect files.details("log").generation == 2 and ancestors(files, "log") == ["log@1"]
  expect files.read(job, "log") == "abbb"
}

test "feeding a result back into an indirect source starts a generation" {
  var files = FileSystem.new()
  measure(edit files, "curve", "1")
  derive(edit files, "ratios", ["curve"])
  derive(edit files, "ages", ["ratios"])
  extend(edit files, "curve", ["ages"])
  expect files.details("curve").generation == 2
  expect ancestors(files, "curve") == ["ages@1", "ratios@1", "curve@1"]
}

test "writing to a file that has descendants starts none, if there's no loop" {
  var files = FileSystem.new()
  measure(edit files, "curve", "1")
  measure(edit files, "standard", "2")
  derive(edit files, "ages", ["curve", "standard"])
  extend(edit files, "curve", ["standard"])
  expect files.details("curve").generation == 1
}

test "a loop counts even if its links were made in the wrong order to carry data around" {
  var files = FileSystem.new()
  for name in ["a", "b", "c"] { measure(edit files, name, "1") }
  extend(edit files, "b", ["a"])
  extend(edit files, "a", ["c"])
  extend(edit files, "c", ["b"])
  expect files.details("c").generation == 2
}

test "two running jobs that feed each other never close a loop" {
  var files = FileSystem.new()
  measure(edit files, "a", "1")
  measure(edit files, "b", "1")
  forward = files.start("forward")
  back = files.start("back")
  _ = files.read(forward, "a")
  _ = files.read(back, "b")
  files.append(forward, "b", "2")
  files.append(back, "a", "2")
  expect files.details("b").generation == 1 and ancestors(files, "b") == ["a@1"]
  expect files.details("a").generation == 2 and ancestors(files, "a") == ["b@1"]
}

test "a loop is found, and none is imagined, however long each side of the search is" {
  var files = FileSystem.new()
  descendants = each(1, 5, 40, 200)
  other_sources = each(0, 5, 40, 200)
  measure(edit files, "down 0", "1")
  measure(edit files, "up 0", "1")
  for n in 0..descendants { derive(edit files, "down {n + 1}", ["down {n}"]) }
  for n in 0..other_sources { derive(edit files, "up {n + 1}", ["up {n}"]) }

  extend(edit files, "down 0", ["up {other_sources}"])
  expect files.details("down 0").generation == 1

  // The loop is behind many reads that don't lead to it.
  job = files.start("feed back")
  _ = files.read(job, "down {descendants}")
  for n in 0..other_sources { _ = files.read(job, "up {n}") }
  files.append(job, "down 0", "+")
  expect files.details("down 0").generation == 2
}
