// Times the shapes of ancestry that are most likely to be slow, and checks the answers.
// Usage: bench [FILES]
import lineage { FileSystem }
import ./harness { append, check, numbered, save, timed }

// How long one call may take to go through this many files.
fn limit_for(count: Size) -> Duration { 10s * max(count / 300_000, 1) }

fn remove_all(edit files: FileSystem) {
  for name in files.names() { files.remove(name) }
  check(files.usage().used_blocks == 0, "freeing")
}

// Takes an image and opens it, on the side.
fn time_reopening(files: FileSystem, shape: Str) {
  timed("{shape}: take an image, and open it", () => {
    image = files.image()
    check(image.size <= 1000 + 700 * files.usage().used_blocks, "the image's size")
    check(FileSystem.open(image).usage().used_blocks <= files.usage().used_blocks, "blocks")
  })
}

// Asks what was made from a sample, and then withdraws it.
fn time_withdrawal(edit files: FileSystem, shape: Str, sample: Str, results: Size) {
  timed("{shape}: list what was made from {sample}", limit: limit_for(results), work: () => {
    check(files.made_from(sample).size == results, "what was made")
  })

  timed("{shape}: withdraw it", limit: limit_for(results), work: () => {
    check(files.withdraw(sample).size == results + 1, "what was withdrawn")
  })
}

fn deep_chain(count: Size) {
  var files = FileSystem.new()
  last = "step {count}"
  timed("chain: make each file from the one before", () => {
    save(edit files, [], ["step 0"])
    for n in 0..count { save(edit files, ["step {n}"], ["step {n + 1}"]) }
  })

  timed("chain: list the last one's sources", () => {
    check(files.sources(last).size == count, "sources")
  })

  timed("chain: feed the last back into the first", () => {
    append(edit files, last, "step 0")
    check(files.details("step 0").generation == 2 and files.is_stale(last), "a loop")
  })

  timed("chain: list what needs redoing", () => {
    check(files.needs_redoing().size == count + 1, "redoing")
  })

  timed("chain: remove every file", () => remove_all(edit files))
  timed("chain: take as many images of the emptied disk", () => {
    for _ in 0..count { check(files.image().size <= 1000, "the image's size") }
  })
}

// Makes a deep chain from a calibration and counts, and returns its results in order.
fn date_deeply(edit files: FileSystem, count: Size) -> List<Text> {
  for name in ["calibration", "counts"] { save(edit files, [], [name]) }
  save(edit files, ["calibration", "counts"], ["ratio"])
  made = [Text("ratio"), "ages"] + numbered("step", count)
  for at in 1..made.size { save(edit files, [made[at - 1]], [made[at]]) }
  made
}

// The calibration is corrected long after the chain was made from it.
fn reopened_chain(count: Size) {
  var files = FileSystem.new()
  made = date_deeply(edit files, count)
  timed("chain: take an image, and open it", limit: limit_for(count), work: () => {
    files = FileSystem.open(files.image())
  })

  check(files.sources(made[count + 1]).size == count + 3, "sources")
  save(edit files, [], ["calibration"], "1.02")
  check(files.needs_redoing() == made, "redoing")
}

// The counts prove to be contaminated.
fn contaminated_chain(count: Size) {
  var files = FileSystem.new()
  made = date_deeply(edit files, count)
  save(edit files, [], ["quartz"])
  save(edit files, ["calibration", "quartz"], ["dose"])
  time_withdrawal(edit files, "chain", "counts", results: made.size)
  check(files.usage().recorded_files == 3, "freeing")
}

fn wide_fan(count: Size) {
  var files = FileSystem.new()
  timed("fan: make each file from one calibration", () => {
    save(edit files, [], ["calibration"])
    for n in 0..count { save(edit files, ["calibration"], ["age {n}"]) }
  })

  timed("fan: append to the calibration, from as many jobs", () => {
    save(edit files, [], ["standard"])
    for _ in 0..count { append(edit files, "standard", "calibration") }
    check(files.details("calibration").generation == 1 and files.is_stale("age 0"), "no loop")
  })

  time_reopening(files, "fan")
  time_withdrawal(edit files, "fan", "calibration", results: count)
}

// One job reads and writes every file, and appends to a log that another job is watching.
fn one_batch(count: Size) {
  var files = FileSystem.new()
  job = files.start("batch")
  watcher = files.start("watch")
  timed("batch: make each file from all before it, with a log", () => {
    files.save(job, "step 0", "1")
    for n in 0..count {
      files.save(job, "step {n + 1}", files.read(job, "step {n}"))
      files.append(job, "log", ".")
      _ = files.read_at(watcher, "log", n, 1)
    }

    check(files.usage().records < 6 * count + 10, "the number of records")
  })

  timed("batch: read them all again", () => {
    for n in 0..count { _ = files.read(job, "step {n}") }
  })

  time_reopening(files, "batch")
  time_withdrawal(edit files, "batch", "step 0", results: count + 1)
}

// One job reads every sample, and then adds to each of them.
fn write_back(count: Size) {
  var files = FileSystem.new()
  for n in 0..count { save(edit files, [], ["sample {n}"]) }
  timed("write back: read every sample, then append to each", () => {
    job = files.start("normalize")
    for n in 0..count { _ = files.read(job, "sample {n}") }
    for n in 0..count {
      files.append(job, "sample {n}", ".")
      check(files.details("sample {n}").generation == 2, "a loop")
    }
  })

  time_reopening(files, "write back")
  time_withdrawal(edit files, "write back", "sample 0", results: count - 1)
}

fn corrections(count: Size) {
  var files = FileSystem.new()
  timed("correct: rename as many drafts over one calibration", () => {
    save(edit files, [], ["calibration"])
    for _ in 0..count {
      save(edit files, ["calibration"], ["draft"])
      files.rename("draft", "calibration")
    }

    check(files.details("calibration").generation == count + 1, "generations")
    check(not files.is_stale("calibration"), "a correction")
  })

  time_reopening(files, "correct")

  for n in 0..count { save(edit files, [], ["sample {n}"]) }
  timed("correct: replace each sample, with every job running", () => {
    jobs = List.filled_by(count, _ => files.start("correct"))
    for n, job in jobs {
      files.save(job, "draft", files.read(job, "sample {n}"))
      files.rename("draft", "sample {n}")
      files.append(job, "sample {n}", ".")
    }

    check(files.needs_redoing().is_empty(), "corrections")
    for name in files.names() { files.remove(name) }
    for job in jobs { files.finish(job) }
    check(files.usage().used_blocks == 0, "freeing")
  })
}

// One job corrects a sample over and over, and a job that's still running reads each version.
fn recounted_sample(count: Size) {
  var files = FileSystem.new()
  save(edit files, [], ["counts"])
  save(edit files, ["counts"], ["ages"])
  job = files.start("recount")
  readers = List.filled_by(count, _ => files.start("read"))
  for reader in readers {
    files.save(job, "draft", files.read(job, "counts"))
    files.rename("draft", "counts")
    _ = files.read(reader, "counts")
  }

  time_withdrawal(edit files, "recount", "counts", results: 1)
  check(files.usage().used_blocks == 0, "finishing the jobs")
}

// Two pipelines share a log, which is read as it grows.
fn shared_log(count: Size) {
  var files = FileSystem.new()
  timed("log: two deep chains append to one log that's read", () => {
    save(edit files, [], ["step 0"])
    save(edit files, [], ["step 1"])
    for n in 0..count {
      job = files.start("step")
      files.save(job, "step {n + 2}", files.read(job, "step {n}"))
      files.append(job, "log", ".")
      files.finish(job)
      if n % 100 == 0 { save(edit files, ["log"], ["report"]) }
    }

    check(files.details("log").generation == 1, "no loop")
  })

  timed("log: as many jobs append from one deep result", () => {
    for n in 0..count {
      append(edit files, "step {count}", "ages")
      if n % 100 == 0 { save(edit files, ["ages"], ["report"]) }
    }

    check(files.details("ages").generation == 1, "no loop")
  })

  time_reopening(files, "log")
}

fn large_file(count: Size) {
  var files = FileSystem.new()
  job = files.start("spectrum")
  chunk = List.filled(1024, u8(7))
  timed("bytes: append 1 KiB as many times", () => {
    for _ in 0..count { files.append(job, "spectrum", chunk) }
  })

  timed("bytes: read them back", () => {
    for n in 0..count {
      check(files.read_at(job, "spectrum", n * 1024, 1024) == chunk, "bytes")
    }
  })

  time_reopening(files, "bytes")
}

fn main() -> u8 {
  count = match Env.args() {
    [] => 1_000_000
    [number] if number.to_int() is some(given) and Size.of(given) is some(size) and size > 0 => size
    else => {
      Log.line("usage: bench [FILES]")
      return 2
    }
  }

  deep_chain(count)
  reopened_chain(count)
  contaminated_chain(count)
  wide_fan(count)
  one_batch(count)
  write_back(count)
  corrections(count)
  recounted_sample(count)
  large_file(count)
  shared_log(count)
  0
}
