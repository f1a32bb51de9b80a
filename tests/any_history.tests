// What must hold in any history. These judge by what a caller sees, and not by the plain version,
// so they'd catch a mistake that it shares. They only use a Pair to take the steps.
import lineage { FileSystem, Job }
import ./helpers { expect_clean_withdrawal }
import ./pair { Pair }
import ./steps { Name, Step, busy_day, either_day }

test "withdrawing takes every result of a file, and harms no other" (seed: Int) {
  set_time_limit(120s)
  var pair = Pair.new(FileSystem.new())
  for step in either_day(seed) {
    pair.take_step(step)
    for name in pair.real.names() { expect_clean_withdrawal(pair.real, name) }
  }
}

test "removing a sample first lets none of its results escape a withdrawal" (seed: Int) {
  set_time_limit(120s)
  var pair = Pair.new(FileSystem.new())
  for step in busy_day(seed) {
    pair.take_step(step)
    for name in pair.real.names() {
      var removed = copy pair.real
      removed.remove(name)
      made = removed.names().filter(other => {
        pair.real.sources(other).any(it => it.name == name and not it.is_deleted)
      })

      if made.is_empty() { continue }
      withdrawn = removed.withdraw(name)
      expect made.all(it => withdrawn.has(it))
      expect withdrawn.all(it => pair.real.made_from(name).has(it))
      expect removed.withdraw(name) fails :missing(_)
    }
  }
}

fn has_finished(edit files: FileSystem, job: Job) -> Bool {
  files.finish(job) catch :job_finished { return true }
  false
}

// This goes by what each job would have made if it had saved just before the withdrawal.
test "withdrawing finishes each job that would write from the sample, and no clean one" (
  seed: Int,
) {
  set_time_limit(120s)
  var pair = Pair.new(FileSystem.new())
  for step in either_day(seed) {
    pair.take_step(step)
    for name in pair.real.names() {
      var after = copy pair.real
      _ = after.withdraw(name)
      for (job, _) in pair.lanes {
        var sooner = copy pair.real
        sooner.save(job, "late", "1")
        was_finished = has_finished(edit after, job)
        if not sooner.made_from(name).has("late") { expect not was_finished }
        if sooner.sources("late").any(it => it.name == name and not it.is_deleted) {
          expect was_finished
        }
      }
    }
  }
}

// The files that a step writes, renames or removes.
fn Step.targets(self) -> List<Name> {
  match self {
    :save(_, name, _) | :append(_, name, _) | :write_at(_, name, _, _) | :remove(name) => [name]
    :rename(from, to) => [from, to]
    else => []
  }
}

test "nothing that's done to other files renames or revives a deleted source" (seed: Int) {
  var pair = Pair.new(FileSystem.new())
  for step in busy_day(seed) {
    before = copy pair.real
    pair.take_step(step)
    for name in before.names() {
      if step.targets().any(target => target.text() == name) { continue }
      sources = pair.real.sources(name)
      for at, was in before.sources(name) {
        if was.is_deleted {
          expect sources[at].is_deleted and sources[at].name == was.name
        }
      }
    }
  }
}

test "a rename keeps every source, and never reuses the numbers of what it replaces" (seed: Int) {
  var pair = Pair.new(FileSystem.new())
  for step in busy_day(seed) {
    before = copy pair.real
    pair.take_step(step)
    :rename(from, to) = step else continue
    if from == to or not before.names().has(from.text()) { continue }
    last = if before.names().has(to.text()) { before.details(to.text()).generation } else { 0 }
    expect pair.real.details(to.text()).generation > last
    for name in pair.real.names() {
      was = before.sources(if name == to.text() { from.text() } else { name })
      now = pair.real.sources(name)
      expect now.map(it => (it.job, it.distance)) == was.map(it => (it.job, it.distance))
      expect now.all(it => it.name != to.text() or it.is_deleted or it.generation > last)
    }
  }
}

test "making every read twice takes no more records" (seed: Int) {
  var once = Pair.new(FileSystem.new()), twice = Pair.new(FileSystem.new())
  for step in busy_day(seed) {
    once.take_step(step)
    twice.take_step(step)
    if step is :read(_, _) | :read_at(_, _, _, _) { twice.take_step(step) }
    expect twice.real.usage() == once.real.usage()
  }
}
