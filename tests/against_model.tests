// Takes the same steps in the file system and in a plain version, with three jobs running at once.
import lineage { FileSystem, Job }
import random
import ./helpers { expect_clean_withdrawal }
import ./model { Model }

// There are few names and few bytes, so that steps often collide.
type Name = a | b | c | d | e
type Lane = Int where 0 <= it < 3
type Payload = nothing | x | y | long

// An offset or a size. These fall inside a file, at its end, across two blocks and past any file.
table Extent | bytes: Size {
  zero       | 0
  one        | 1
  block_edge | 511
  far        | 1300
}

type Call = read | read_at | save | append | write_at | finish

type Step =
  | read(Lane, Name)
  | read_at(Lane, Name, Extent, Extent)
  | save(Lane, Name, Payload)
  | append(Lane, Name, Payload)
  | write_at(Lane, Name, Extent, Payload)
  | restart(Lane)
  | after_finishing(Call, Name)
  | rename(Name, Name)
  | remove(Name)
  | withdraw(Name)
  | reopen

fn Payload.bytes(self) -> List<u8> {
  match self {
    :nothing => []
    :x => ['x']
    :y => ['y']
    :long => List.filled(600, u8('x'))
  }
}

// One name is too long for a single record.
fn Name.text(self) -> Text {
  @name.repeat(if self is :e { 70 } else { 1 })
}

// Each lane has a running job, and the number of the same job in the model.
type Pair { real: FileSystem, finished: Job, model: Model = Model {}, lanes: List<(Job, Int)> = [] }

fn Pair.new(take real: FileSystem) -> Pair {
  finished = real.start("over before the others began")
  real.finish(finished)
  var pair = Pair { real, finished }
  for _ in 0..3 { pair.lanes.push(pair.start_job()) }
  pair
}

// Jobs' names take one record, two, or more than a block of them.
fn Pair.start_job(edit self) -> (Job, Int) {
  number = @model.jobs.size
  name = "job {number}".pad_end([0, 60, 500, 59][number % 4], '.')
  @model.jobs.push(model.Job { name })
  (@real.start(name), @model.jobs.size - 1)
}

fn Pair.bytes(self, name: Name) -> List<u8> {
  @model.files[@model.find(name.text()) else return []].bytes
}

// The real call comes first, so the model doesn't take a step that the disk had no room for.
fn Pair.take_step(edit self, step: Step) {
  match step {
    :read(lane, name) => if @model.find(name.text()) is some(at) {
      expect @real.read(@lanes[lane].0, name.text()) == @model.files[at].bytes
      @model.read(@lanes[lane].1, at)
    } else {
      expect @real.read(@lanes[lane].0, name.text()) fails :missing(_)
    }
    :read_at(lane, name, offset, size) => if @model.find(name.text()) is some(at) {
      rest = @bytes(name)[min(offset.bytes, @bytes(name).size)..]
      part = @real.read_at(@lanes[lane].0, name.text(), offset.bytes, size.bytes)
      expect part == rest.first_items(size.bytes)
      @model.read(@lanes[lane].1, at)
    } else {
      expect @real.read_at(@lanes[lane].0, name.text(), offset.bytes, size.bytes) fails :missing(_)
    }
    :save(lane, name, payload) => {
      @real.save(@lanes[lane].0, name.text(), payload.bytes())
      @model.write(@lanes[lane].1, name.text(), payload.bytes(), is_save: true)
    }
    :append(lane, name, payload) => {
      @real.append(@lanes[lane].0, name.text(), payload.bytes())
      @model.write(@lanes[lane].1, name.text(), @bytes(name) + payload.bytes(), is_save: false)
    }
    :write_at(lane, name, offset, payload) => {
      var after = @bytes(name)
      after.grow_to(offset.bytes + payload.bytes().size, 0)
      for at, byte in payload.bytes() { after[offset.bytes + at] = byte }
      @real.write_at(@lanes[lane].0, name.text(), offset.bytes, payload.bytes())
      @model.write(@lanes[lane].1, name.text(), after, is_save: false)
    }
    :restart(lane) => {
      @real.finish(@lanes[lane].0)
      @model.jobs[@lanes[lane].1].is_running = false
      @finished = @lanes[lane].0
      @lanes[lane] = @start_job()
    }
    :after_finishing(call, name) => expect @call_finished(call, name.text()) fails :job_finished
    :rename(from, to) => if @model.find(from.text()) is some(at) {
      @real.rename(from.text(), to.text())
      @model.rename(at, to.text())
    } else {
      expect @real.rename(from.text(), to.text()) fails :missing(_)
    }
    :remove(name) => if @model.find(name.text()) is some(at) {
      @real.remove(name.text())
      @model.remove(at)
    } else {
      expect @real.remove(name.text()) fails :missing(_)
    }
    :withdraw(name) => if @model.holder(name.text()) is some(at) {
      expect @real.withdraw(name.text()) == @model.withdraw(at)
      @replace_finished_jobs()
    } else {
      expect @real.withdraw(name.text()) fails :missing(_)
    }
    :reopen => @reopen()
  }
}

// To the model, this is just finishing the running jobs.
fn Pair.reopen(edit self) {
  image = @real.image()
  blocks = @real.usage().used_blocks
  expect image.size <= 1000 + 700 * blocks and image == @real.image()

  @real = FileSystem.open(image)
  needed = @real.usage().used_blocks
  expect needed <= blocks and @real.image() == image
  expect FileSystem.open(image, needed).usage().free_blocks == 0
  if needed > 0 { expect FileSystem.open(image, needed - 1) fails :disk_full }

  for (_, job) in @lanes { @model.jobs[job].is_running = false }
  @replace_finished_jobs()
}

fn Pair.replace_finished_jobs(edit self) {
  for lane in 0..@lanes.size {
    if @model.jobs[@lanes[lane].1].is_running { continue }
    @finished = @lanes[lane].0
    @lanes[lane] = @start_job()
    expect @real.finish(@finished) fails :job_finished
  }
}

fn Pair.call_finished(edit self, call: Call, name: Str) {
  match call {
    :read => _ = @real.read(@finished, name)
    :read_at => _ = @real.read_at(@finished, name, 1, 1)
    :save => @real.save(@finished, name, "z")
    :append => @real.append(@finished, name, "z")
    :write_at => @real.write_at(@finished, name, 1, "z")
    :finish => @real.finish(@finished)
  }
}

// A source's name, generation, job, and whether it's deleted and has changed.
type Reading = (Text, Int, Text, Bool, Bool)

// Each read that isn't a repeat has to be listed just once, at its nearest distance.
fn Pair.expect_same_sources(self, at: Int) {
  var nearest = Map<Int, (Int, Reading)>(), uses = Set<(Reading, Text, Int)>()
  for ancestor, distance in @model.ancestors(@model.files[at].writes) {
    write = @model.writes[ancestor]
    for number in write.reads {
      read = @model.reads[number]
      file = @model.files[read.file]
      job = @model.jobs[read.job].name
      reading = (file.name, read.generation, job, file.is_deleted, @model.has_changed(read))
      if not read.is_repeat { _ = nearest.get_or_insert(number, (distance + 1, reading)) }
      uses.add((reading, @model.files[write.file].name, distance + 1))
    }
  }

  var listed = List<(Int, Reading)>()
  for it in @real.sources(@model.files[at].name) {
    reading: Reading = (it.name, it.generation, it.job, it.is_deleted, it.has_changed)
    listed.push((it.distance, reading))
    expect uses.has((reading, it.used_for, it.distance))
  }

  expect listed.map(it => it.0).is_sorted()
  expect listed.sorted() == nearest.values().sorted()
}

fn Pair.expect_redo_order(self) {
  order = @real.needs_redoing()
  expect order.sorted() == @real.names().filter(name => @real.is_stale(name))

  files = order.filter_map(name => @model.find(name))
  for position, file in files {
    ancestors = @model.ancestors(@model.files[file].writes)
    for later in files[position + 1..] {
      if @model.inputs_of(file).has(later) { expect @model.inputs_of(later).has(file) }

      // Even in a circle, no file comes before one whose present contents it was made from.
      expect not @model.files[later].writes.all(write => ancestors.has(write))
    }
  }
}

fn Pair.expect_agreement(self) {
  expect @real.names() == @model.files.filter(it => not it.is_deleted).map(it => it.name).sorted()
  expect @real.usage().recorded_files == @model.kept_files().size
  expect @real.usage().records == @model.record_count()
  expect not @model.has_loop()
  @expect_redo_order()

  // Reading leaves a trace, so the bytes are read from a copy.
  var scratch = copy @real
  reader = scratch.start("check")
  for at, file in @model.files {
    if file.is_deleted { continue }
    expect scratch.read(reader, file.name) == file.bytes
    details = @real.details(file.name)
    expect details.size == file.bytes.size and details.generation == file.generation
    expect @real.is_stale(file.name) == @model.is_stale(at)
    @expect_same_sources(at)
  }

  for name in Name.all.map(it => it.text()) {
    if @model.holder(name) is some(at) {
      expect @real.made_from(name) == @model.made_from(at)
    } else {
      expect @real.made_from(name) fails :missing(_)
    }
  }
}

fn expect_same_history(steps: [Step], capacity: lineage.Capacity, idle_jobs: Int = 0) {
  var files = FileSystem.new(capacity)
  for _ in 0..idle_jobs { _ = files.start("idle") }
  var pair = Pair.new(files)
  for step in steps {
    before = pair.real.usage()
    pair.take_step(step) catch :disk_full {
      expect pair.real.usage() == before

      // No step takes this many blocks, so one that's refused with more to spare is a bug.
      expect before.free_blocks < 12
    }

    pair.expect_agreement()
    expect pair.real.usage().used_blocks + pair.real.usage().free_blocks == capacity
  }

  for (job, _) in pair.lanes { pair.real.finish(job) }
  for name in pair.real.names() { pair.real.remove(name) }
  expect pair.real.usage().used_blocks == 0
}

// Generated lists are short, so this makes longer ones in which most steps succeed.
fn busy_day(seed: Int) -> List<Step> {
  var rng = random.new(seed)
  List.filled_by(60, _ => {
    lane = rng.below(3)
    name = Name.all[rng.below(5)]
    payload = Payload.all[rng.below(4)]
    offset = Extent.all[rng.below(4)]
    match rng.below(21) {
      0..=2 => Step.read(lane, name)
      3..=5 => :read_at(lane, name, offset, Extent.all[rng.below(4)])
      6..=7 => :save(lane, name, payload)
      8..=11 => :append(lane, name, payload)
      12..=13 => :write_at(lane, name, offset, payload)
      14..=17 => :restart(lane)
      18 => :rename(name, Name.all[rng.below(5)])
      19 => :remove(name)
      else => :after_finishing(Call.all[rng.below(6)], name)
    }
  })
}

// A busy day soon leaves most files stale, and seldom has a file take the name of its source. This
// one has fewer names, and changes them more often.
fn day_of_corrections(seed: Int) -> List<Step> {
  var rng = random.new(seed)
  List.filled_by(60, _ => {
    lane = rng.below(2)
    name = Name.all[rng.below(3)]
    payload = Payload.all[rng.below(3)]
    match rng.below(16) {
      0..=2 => Step.read(lane, name)
      3..=7 => :save(lane, name, payload)
      8 => :append(lane, name, payload)
      9 => :write_at(lane, name, :zero, payload)
      10..=11 => :restart(lane)
      12..=14 => :rename(name, Name.all[rng.below(3)])
      else => :remove(name)
    }
  })
}

type Steps = List<Step> where it.size <= 60

test "it agrees with the plain version" (steps: Steps) { expect_same_history(steps, 1000) }

test "it agrees with the plain version through a busy day" (seed: Int) {
  set_time_limit(120s)
  expect_same_history(busy_day(seed), 1000)
}

// The idle jobs decide how many of the others are listed in the roster.
test "it agrees with the plain version through a day of corrections" (seed: Int, idle_jobs: u8) {
  set_time_limit(120s)
  expect_same_history(day_of_corrections(seed), 1000, idle_jobs % 6)
}

test "it agrees with the plain version on a disk that keeps filling" (seed: Int, blocks: u8) {
  set_time_limit(120s)
  expect_same_history(busy_day(seed), blocks % 24)
}

fn either_day(seed: Int) -> List<Step> {
  if seed % 2 == 0 { busy_day(seed) } else { day_of_corrections(seed) }
}

test "it agrees with the plain version when it's reopened now and then" (seed: Int, blocks: u8) {
  set_time_limit(120s)
  var rng = random.new(seed), steps = either_day(seed)
  for _ in 0..5 { steps.insert(rng.below(steps.size), :reopen) }
  expect_same_history(steps, if blocks % 4 == 0 { blocks / 4 % 24 } else { 1000 })
}

test "it agrees with the plain version when files are withdrawn" (seed: Int, blocks: u8) {
  set_time_limit(120s)
  var rng = random.new(seed), steps = either_day(seed)
  for name in Name.all { steps.insert(rng.below(steps.size), :withdraw(name)) }
  steps.insert(rng.below(steps.size), :reopen)
  expect_same_history(steps, if blocks % 4 == 0 { blocks / 4 % 24 } else { 1000 }, rng.below(6))
}

// This goes by what a caller sees before and after, and not by the plain version.
test "withdrawing takes every result of a file, and harms no other" (seed: Int) {
  set_time_limit(120s)
  var pair = Pair.new(FileSystem.new())
  for step in either_day(seed) {
    pair.take_step(step)
    for name in pair.real.names() { expect_clean_withdrawal(pair.real, name) }
  }
}

test "removing a sample first lets none of its results escape a withdrawal" (seed: Int) {
  set_time_limit(120s)
  var pair = Pair.new(FileSystem.new())
  for step in busy_day(seed) {
    pair.take_step(step)
    for name in pair.real.names() {
      var removed = copy pair.real
      removed.remove(name)
      made = removed.names().filter(other => {
        pair.real.sources(other).any(it => it.name == name and not it.is_deleted)
      })

      if made.is_empty() { continue }
      withdrawn = removed.withdraw(name)
      expect made.all(it => withdrawn.has(it))
      expect withdrawn.all(it => pair.real.made_from(name).has(it))
      expect removed.withdraw(name) fails :missing(_)
    }
  }
}

fn has_finished(edit files: FileSystem, job: Job) -> Bool {
  files.finish(job) catch :job_finished { return true }
  false
}

// This goes by what each job would have made if it had saved just before the withdrawal.
test "withdrawing finishes each job that would write from the sample, and no clean one" (
  seed: Int,
) {
  set_time_limit(120s)
  var pair = Pair.new(FileSystem.new())
  for step in either_day(seed) {
    pair.take_step(step)
    for name in pair.real.names() {
      var after = copy pair.real
      _ = after.withdraw(name)
      for (job, _) in pair.lanes {
        var sooner = copy pair.real
        sooner.save(job, "late", "1")
        was_finished = has_finished(edit after, job)
        if not sooner.made_from(name).has("late") { expect not was_finished }
        if sooner.sources("late").any(it => it.name == name and not it.is_deleted) {
          expect was_finished
        }
      }
    }
  }
}

// Reopening ends the jobs, so this does it on the side, where it doesn't cut the history short.
// Only an overwrite shows whether a file is still known to have been updated in place.
test "reopening between any two calls is the same as finishing the running jobs" (seed: Int) {
  set_time_limit(120s)
  var pair = Pair.new(FileSystem.new())
  for step in either_day(seed) {
    pair.take_step(step)
    var opened = copy pair
    opened.reopen()
    opened.expect_agreement()
    for name in Name.all {
      at = opened.model.find(name.text()) else continue
      opened.take_step(:write_at(0, name, :zero, :y))
      expect opened.real.is_stale(name.text()) == opened.model.is_stale(at)
    }
  }
}

// The files that a step writes, renames or removes.
fn Step.targets(self) -> List<Name> {
  match self {
    :save(_, name, _) | :append(_, name, _) | :write_at(_, name, _, _) | :remove(name) => [name]
    :rename(from, to) => [from, to]
    else => []
  }
}

test "nothing that's done to other files renames or revives a deleted source" (seed: Int) {
  var pair = Pair.new(FileSystem.new())
  for step in busy_day(seed) {
    before = copy pair.real
    pair.take_step(step)
    for name in before.names() {
      if step.targets().any(target => target.text() == name) { continue }
      sources = pair.real.sources(name)
      for at, was in before.sources(name) {
        if was.is_deleted {
          expect sources[at].is_deleted and sources[at].name == was.name
        }
      }
    }
  }
}

test "a rename keeps every source, and never reuses the numbers of what it replaces" (seed: Int) {
  var pair = Pair.new(FileSystem.new())
  for step in busy_day(seed) {
    before = copy pair.real
    pair.take_step(step)
    :rename(from, to) = step else continue
    if from == to or not before.names().has(from.text()) { continue }
    last = if before.names().has(to.text()) { before.details(to.text()).generation } else { 0 }
    expect pair.real.details(to.text()).generation > last
    for name in pair.real.names() {
      was = before.sources(if name == to.text() { from.text() } else { name })
      now = pair.real.sources(name)
      expect now.map(it => (it.job, it.distance)) == was.map(it => (it.job, it.distance))
      expect now.all(it => it.name != to.text() or it.is_deleted or it.generation > last)
    }
  }
}

test "making every read twice takes no more records" (seed: Int) {
  var once = Pair.new(FileSystem.new()), twice = Pair.new(FileSystem.new())
  for step in busy_day(seed) {
    once.take_step(step)
    twice.take_step(step)
    if step is :read(_, _) | :read_at(_, _, _, _) { twice.take_step(step) }
    expect twice.real.usage() == once.real.usage()
  }
}
