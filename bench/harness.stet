// What the benchmarks share: checking answers, timing work and running jobs.
import lineage { FileSystem }

pub data WrongAnswer { about: Text }

pub fn check(is_right: Bool, about: Str) {
  if not is_right { fail WrongAnswer { about } }
}

// Takes a step for each of these numbers and prints how long that took. It gives up as soon as
// it's past the limit.
pub fn time_steps<E>(label: Str, numbers: [Int], limit: Duration?, step: fn(Int) fails E) {
  start = Clock.monotonic()
  for n in numbers {
    step(n)
    if limit is some(most) { check(Clock.monotonic() - start < most, label) }
  }

  Console.print("{(Clock.monotonic() - start).ms().text().pad_start(5)} ms  {label}")
}

pub fn timed<E>(label: Str, work: fn() fails E, limit: Duration? = none) {
  time_steps(label, [0], limit, _ => work())
}

pub fn numbered(name: Str, count: Size) -> List<Text> { List.filled_by(count, n => "{name} {n}") }

// Runs a job that reads the inputs, and then saves each output.
pub fn save(edit files: FileSystem, inputs: [Text], outputs: [Text], bytes: Str = "1") {
  job = files.start("save")
  for input in inputs { _ = files.read(job, input) }
  for output in outputs { files.save(job, output, bytes) }
  files.finish(job)
}

// Runs a job that reads the input, and then appends a byte to the output.
pub fn append(edit files: FileSystem, input: Str, output: Str) {
  job = files.start("append")
  _ = files.read(job, input)
  files.append(job, output, ".")
  files.finish(job)
}
