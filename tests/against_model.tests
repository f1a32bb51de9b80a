// Compares drawn histories with the plain version, after each step.
import lineage { FileSystem }
import random
import ./pair { Pair }
import ./steps { Name, Step, busy_day, day_of_corrections, either_day }

fn expect_same_history(steps: [Step], capacity: lineage.Capacity, idle_jobs: Int = 0) {
  var files = FileSystem.new(capacity)
  for _ in 0..idle_jobs { _ = files.start("idle") }
  var pair = Pair.new(files)
  for step in steps {
    before = pair.real.usage()
    pair.take_step(step) catch :disk_full {
      expect pair.real.usage() == before

      // No step takes this many blocks, so one that's refused with more to spare is a bug.
      expect before.free_blocks < 12
    }

    pair.expect_agreement()
    expect pair.real.usage().used_blocks + pair.real.usage().free_blocks == capacity
  }

  for (job, _) in pair.lanes { pair.real.finish(job) }
  for name in pair.real.names() { pair.real.remove(name) }
  expect pair.real.usage().used_blocks == 0
}

type Steps = List<Step> where it.size <= 60

test "it agrees with the plain version" (steps: Steps) { expect_same_history(steps, 1000) }

test "it agrees with the plain version through a busy day" (seed: Int) {
  set_time_limit(120s)
  expect_same_history(busy_day(seed), 1000)
}

// The idle jobs decide how many of the others are listed in the roster.
test "it agrees with the plain version through a day of corrections" (seed: Int, idle_jobs: u8) {
  set_time_limit(120s)
  expect_same_history(day_of_corrections(seed), 1000, idle_jobs % 6)
}

test "it agrees with the plain version on a disk that keeps filling" (seed: Int, blocks: u8) {
  set_time_limit(120s)
  expect_same_history(busy_day(seed), blocks % 24)
}

test "it agrees with the plain version when it's reopened now and then" (seed: Int, blocks: u8) {
  set_time_limit(120s)
  var rng = random.new(seed), steps = either_day(seed)
  for _ in 0..5 { steps.insert(rng.below(steps.size), :reopen) }
  expect_same_history(steps, if blocks % 4 == 0 { blocks / 4 % 24 } else { 1000 })
}

test "it agrees with the plain version when files are withdrawn" (seed: Int, blocks: u8) {
  set_time_limit(120s)
  var rng = random.new(seed), steps = either_day(seed)
  for name in Name.all { steps.insert(rng.below(steps.size), :withdraw(name)) }
  steps.insert(rng.below(steps.size), :reopen)
  expect_same_history(steps, if blocks % 4 == 0 { blocks / 4 % 24 } else { 1000 }, rng.below(6))
}

// Reopening ends the jobs, so this does it on the side, where it doesn't cut the history short.
// Only an overwrite shows whether a file is still known to have been updated in place.
test "reopening between any two calls is the same as finishing the running jobs" (seed: Int) {
  set_time_limit(120s)
  var pair = Pair.new(FileSystem.new())
  for step in either_day(seed) {
    pair.take_step(step)
    var opened = copy pair
    opened.reopen()
    opened.expect_agreement()
    for name in Name.all {
      at = opened.model.find(name.text()) else continue
      opened.take_step(:write_at(0, name, :zero, :y))
      expect opened.real.is_stale(name.text()) == opened.model.is_stale(at)
    }
  }
}
