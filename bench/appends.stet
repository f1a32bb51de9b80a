// Times appends to files that have been read, since each has to rule out a loop.
import lineage { FileSystem }
import random

data WrongAnswer { about: Text }

fn check(is_right: Bool, about: Str) {
  if not is_right { fail WrongAnswer { about } }
}

// Takes a step for each of these numbers, and gives up as soon as that has taken too long.
fn time_steps<E>(label: Str, numbers: [Int], limit: Duration, step: fn(Int) fails E) {
  start = Clock.monotonic()
  for n in numbers {
    step(n)
    check(Clock.monotonic() - start < limit, label)
  }

  Console.print("{(Clock.monotonic() - start).ms().text().pad_start(5)} ms  {label}")
}

fn numbered(name: Str, count: Size) -> List<Text> { List.filled_by(count, n => "{name} {n}") }

fn in_order(count: Size) -> List<Int> { List.filled_by(count, n => n) }

fn shuffled(count: Size) -> List<Int> {
  var rng = random.new(1), numbers = in_order(count)
  rng.shuffle(edit numbers)
  numbers
}

fn save(edit files: FileSystem, inputs: [Text], outputs: [Text]) {
  job = files.start("save")
  for input in inputs { _ = files.read(job, input) }
  for output in outputs { files.save(job, output, "1") }
  files.finish(job)
}

fn append(edit files: FileSystem, input: Str, output: Str) {
  job = files.start("append")
  _ = files.read(job, input)
  files.append(job, output, ".")
  files.finish(job)
}

// One job reads the inputs, and then makes each age from its own counts.
fn date_batch(edit files: FileSystem, inputs: [Text], count: Size) {
  save(edit files, [], numbered("counts", count))
  job = files.start("batch")
  for input in inputs { _ = files.read(job, input) }
  for n in 0..count { files.save(job, "age {n}", files.read(job, "counts {n}")) }
  files.finish(job)
}

fn gather_into_table(count: Size) {
  var files = FileSystem.new()
  save(edit files, [], ["table"])
  date_batch(edit files, [], count)
  save(edit files, ["table"], [])
  time_steps("gather a batch's ages into a table, shuffled", shuffled(count), 10s, n => {
    append(edit files, "age {n}", "table")
  })

  check(files.details("table").generation == 1 and files.needs_redoing().is_empty(), "no loop")
  save(edit files, ["table"], ["note"])
  append(edit files, "note", "table")
  check(files.details("table").generation == 2, "a loop")
}

fn calibrate(edit files: FileSystem, count: Size) {
  save(edit files, [], numbered("standard", count))
  save(edit files, numbered("standard", count), ["calibration"])
}

fn annotate_each_age(count: Size) {
  var files = FileSystem.new()
  calibrate(edit files, count)
  date_batch(edit files, ["calibration"], count)
  save(edit files, numbered("age", count), ["summary"])
  time_steps("append to each age from its own wide calibration", in_order(count), 10s, n => {
    append(edit files, "calibration", "age {n}")
  })

  check(numbered("age", count).all(age => files.details(age).generation == 1), "no loop")
  check(files.needs_redoing() == ["summary"], "redoing")
  append(edit files, "summary", "age 0")
  check(files.details("age 0").generation == 2, "a loop")
}

fn main() {
  annotate_each_age(60_000)
  gather_into_table(160_000)
}
