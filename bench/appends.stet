// Times appends to files that have been read, since each has to rule out a loop.
// Usage: appends [SHAPES]
import lineage { FileSystem }
import random { Rng }
import ./harness { append, check, numbered, save, time_steps }

fn in_order(count: Size) -> List<Int> { List.filled_by(count, n => n) }

fn shuffled(count: Size) -> List<Int> {
  var rng = random.new(1), numbers = in_order(count)
  rng.shuffle(edit numbers)
  numbers
}

// One job reads the inputs, and then makes each age from its own counts.
fn date_batch(edit files: FileSystem, inputs: [Text], count: Size) {
  save(edit files, [], numbered("counts", count))
  job = files.start("batch")
  for input in inputs { _ = files.read(job, input) }
  for n in 0..count { files.save(job, "age {n}", files.read(job, "counts {n}")) }
  files.finish(job)
}

fn gather_into_table(count: Size) {
  var files = FileSystem.new()
  save(edit files, [], ["table"])
  date_batch(edit files, [], count)
  save(edit files, ["table"], [])
  time_steps("gather a batch's ages into a table, shuffled", shuffled(count), 10s, n => {
    append(edit files, "age {n}", "table")
  })

  check(files.details("table").generation == 1 and files.needs_redoing().is_empty(), "no loop")
  save(edit files, ["table"], ["note"])
  append(edit files, "note", "table")
  check(files.details("table").generation == 2, "a loop")
}

fn calibrate(edit files: FileSystem, count: Size) {
  save(edit files, [], numbered("standard", count))
  save(edit files, numbered("standard", count), ["calibration"])
}

fn annotate_each_age(count: Size) {
  var files = FileSystem.new()
  calibrate(edit files, count)
  date_batch(edit files, ["calibration"], count)
  save(edit files, numbered("age", count), ["summary"])
  time_steps("append to each age from its own wide calibration", in_order(count), 10s, n => {
    append(edit files, "calibration", "age {n}")
  })

  check(numbered("age", count).all(age => files.details(age).generation == 1), "no loop")
  check(files.needs_redoing() == ["summary"], "redoing")
  append(edit files, "summary", "age 0")
  check(files.details("age 0").generation == 2, "a loop")
}

// How the ages are made from the calibration and their counts. A chain also uses the age before.
type Dating = job_each | batch | chain

// What's read before each append, and what it's added to.
type Input = its_age | its_counts | calibration | summary
type Target = one_table | many_tables | its_age | its_notes

// What reads the targets first. The summary's job goes on to read every age.
type Reader = nobody | glance | report | summary

type Writers = job_each | one_job | pool
type Order = forward | backward | shuffled

data Shape {
  dating: Dating,
  input: Input,
  target: Target,
  reader: Reader,
  writers: Writers,
  order: Order,
  is_reopened: Bool,
}

fn Shape.draw(edit rng: Rng) -> Shape {
  Shape {
    dating: Dating.all[rng.below(Dating.all.size)],
    input: Input.all[rng.below(Input.all.size)],
    target: Target.all[rng.below(Target.all.size)],
    reader: Reader.all[rng.below(Reader.all.size)],
    writers: Writers.all[rng.below(Writers.all.size)],
    order: Order.all[rng.below(Order.all.size)],
    is_reopened: rng.below(4) == 0,
  }
}

table Input.name_for(self, n: Int) -> Text {
  :its_age     | _ => "age {n}"
  :its_counts  | _ => "counts {n}"
  :calibration | _ => "calibration"
  :summary     | _ => "summary"
}

table Target.name_for(self, n: Int) -> Text {
  :one_table   | _ => "table"
  :many_tables | _ => "table {n % 200}"
  :its_age     | _ => "age {n}"
  :its_notes   | _ => "notes {n}"
}

fn Dating.make_ages(self, edit files: FileSystem, count: Size) {
  if self is :batch { return date_batch(edit files, ["calibration"], count) }
  save(edit files, [], numbered("counts", count))
  for n in 0..count {
    before: Text = if self is :chain and n > 0 { "age {n - 1}" } else { "calibration" }
    save(edit files, [before, "counts {n}"], ["age {n}"])
  }
}

// The files as they are before the first append.
fn Shape.prepare(self, count: Size) -> FileSystem {
  var files = FileSystem.new()
  targets = Set.of(in_order(count).map(n => @target.name_for(n))).keys()
  if @target is not :its_age { save(edit files, [], targets) }
  calibrate(edit files, count)
  @dating.make_ages(edit files, count)

  if @reader is :glance { save(edit files, targets, []) }
  if @reader is :report {
    for target in targets { save(edit files, [target], ["report on {target}"]) }
  }

  first: List<Text> = if @reader is :summary { targets } else { [] }
  save(edit files, first + numbered("age", count), ["summary"])
  if @is_reopened { FileSystem.open(files.image()) } else { files }
}

fn Shape.time_appends(self, count: Size) {
  var files = @prepare(count)
  numbers = match @order {
    :forward => in_order(count)
    :backward => in_order(count).reversed()
    :shuffled => shuffled(count)
  }

  jobs = List.filled_by(if @writers is :pool { 64 } else { 1 }, _ => files.start("work"))
  time_steps("{self}", numbers, 5s, n => {
    job = if @writers is :job_each { files.start("append") } else { jobs[n % jobs.size] }
    _ = files.read_at(job, @input.name_for(n), 0, 1)
    files.append(job, @target.name_for(n), ".")
    if @writers is :job_each { files.finish(job) }
  })
}

// Each append closes a loop, through the first of the job's many reads.
fn feed_back_summary(count: Size) {
  var files = FileSystem.new()
  calibrate(edit files, 1)
  date_batch(edit files, [], count)
  save(edit files, numbered("age", count), ["summary"])
  job = files.start("rescale")
  for input in ["calibration", "summary"] { _ = files.read(job, input) }
  time_steps("append to each age from the summary and its counts", in_order(count), 10s, n => {
    files.append(job, "age {n}", files.read(job, "counts {n}"))
  })

  check(numbered("age", count).all(age => files.details(age).generation == 2), "loops")
}

fn main() -> u8 {
  shapes = match Env.args() {
    [] => 100
    [number] if number.to_int() is some(given) => given
    else => {
      Log.line("usage: appends [SHAPES]")
      return 2
    }
  }

  var rng = random.new(1)
  for _ in 0..shapes { Shape.draw(edit rng).time_appends(30_000) }
  gather_into_table(160_000)
  annotate_each_age(60_000)
  feed_back_summary(60_000)
  0
}
