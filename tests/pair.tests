// Takes the same steps in the file system and in the plain version, with three jobs running at
// once.
import lineage { FileSystem, Job }
import ./model { Model }
import ./steps { Call, Name, Step }

// Each lane has a running job, and the number of the same job in the model.
pub data Pair {
  real: FileSystem,
  finished: Job,
  model: Model = Model {},
  lanes: List<(Job, Int)> = [],
}

pub fn Pair.new(take real: FileSystem) -> Pair {
  finished = real.start("over before the others began")
  real.finish(finished)
  var pair = Pair { real, finished }
  for _ in 0..3 { pair.lanes.push(pair.start_job()) }
  pair
}

// Jobs' names take one record, two, or more than a block of them.
fn Pair.start_job(edit self) -> (Job, Int) {
  number = @model.jobs.size
  name = "job {number}".pad_end([0, 60, 500, 59][number % 4], '.')
  @model.jobs.push(model.Job { name })
  (@real.start(name), @model.jobs.size - 1)
}

fn Pair.bytes(self, name: Name) -> List<u8> {
  @model.files[@model.find(name.text()) else return []].bytes
}

// The real call comes first, so the model doesn't take a step that the disk had no room for.
pub fn Pair.take_step(edit self, step: Step) {
  match step {
    :read(lane, name) => if @model.find(name.text()) is some(at) {
      expect @real.read(@lanes[lane].0, name.text()) == @model.files[at].bytes
      @model.read(@lanes[lane].1, at)
    } else {
      expect @real.read(@lanes[lane].0, name.text()) fails :missing(_)
    }
    :read_at(lane, name, offset, size) => if @model.find(name.text()) is some(at) {
      rest = @bytes(name)[min(offset.bytes, @bytes(name).size)..]
      part = @real.read_at(@lanes[lane].0, name.text(), offset.bytes, size.bytes)
      expect part == rest.first_items(size.bytes)
      @model.read(@lanes[lane].1, at)
    } else {
      expect @real.read_at(@lanes[lane].0, name.text(), offset.bytes, size.bytes) fails :missing(_)
    }
    :save(lane, name, payload) => {
      @real.save(@lanes[lane].0, name.text(), payload.bytes())
      @model.write(@lanes[lane].1, name.text(), payload.bytes(), is_save: true)
    }
    :append(lane, name, payload) => {
      @real.append(@lanes[lane].0, name.text(), payload.bytes())
      @model.write(@lanes[lane].1, name.text(), @bytes(name) + payload.bytes(), is_save: false)
    }
    :write_at(lane, name, offset, payload) => {
      var after = @bytes(name)
      after.grow_to(offset.bytes + payload.bytes().size, 0)
      for at, byte in payload.bytes() { after[offset.bytes + at] = byte }
      @real.write_at(@lanes[lane].0, name.text(), offset.bytes, payload.bytes())
      @model.write(@lanes[lane].1, name.text(), after, is_save: false)
    }
    :restart(lane) => {
      @real.finish(@lanes[lane].0)
      @model.jobs[@lanes[lane].1].is_running = false
      @finished = @lanes[lane].0
      @lanes[lane] = @start_job()
    }
    :after_finishing(call, name) => expect @call_finished(call, name.text()) fails :job_finished
    :rename(from, to) => if @model.find(from.text()) is some(at) {
      @real.rename(from.text(), to.text())
      @model.rename(at, to.text())
    } else {
      expect @real.rename(from.text(), to.text()) fails :missing(_)
    }
    :remove(name) => if @model.find(name.text()) is some(at) {
      @real.remove(name.text())
      @model.remove(at)
    } else {
      expect @real.remove(name.text()) fails :missing(_)
    }
    :withdraw(name) => if @model.holder(name.text()) is some(at) {
      expect @real.withdraw(name.text()) == @model.withdraw(at)
      @replace_finished_jobs()
    } else {
      expect @real.withdraw(name.text()) fails :missing(_)
    }
    :reopen => @reopen()
  }
}

// To the model, this is just finishing the running jobs.
pub fn Pair.reopen(edit self) {
  image = @real.image()
  blocks = @real.usage().used_blocks
  expect image.size <= 1000 + 700 * blocks and image == @real.image()

  @real = FileSystem.open(image)
  needed = @real.usage().used_blocks
  expect needed <= blocks and @real.image() == image
  expect FileSystem.open(image, needed).usage().free_blocks == 0
  if needed > 0 { expect FileSystem.open(image, needed - 1) fails :disk_full }

  for (_, job) in @lanes { @model.jobs[job].is_running = false }
  @replace_finished_jobs()
}

fn Pair.replace_finished_jobs(edit self) {
  for lane in 0..@lanes.size {
    if @model.jobs[@lanes[lane].1].is_running { continue }
    @finished = @lanes[lane].0
    @lanes[lane] = @start_job()
    expect @real.finish(@finished) fails :job_finished
  }
}

fn Pair.call_finished(edit self, call: Call, name: Str) {
  match call {
    :read => _ = @real.read(@finished, name)
    :read_at => _ = @real.read_at(@finished, name, 1, 1)
    :save => @real.save(@finished, name, "z")
    :append => @real.append(@finished, name, "z")
    :write_at => @real.write_at(@finished, name, 1, "z")
    :finish => @real.finish(@finished)
  }
}

// A source's name, generation, job, and whether it's deleted and has changed.
type Reading = (Text, Int, Text, Bool, Bool)

// Each read that isn't a repeat has to be listed just once, at its nearest distance.
fn Pair.expect_same_sources(self, at: Int) {
  var nearest = Map<Int, (Int, Reading)>(), uses = Set<(Reading, Text, Int)>()
  for ancestor, distance in @model.ancestors(@model.files[at].writes) {
    write = @model.writes[ancestor]
    for number in write.reads {
      read = @model.reads[number]
      file = @model.files[read.file]
      job = @model.jobs[read.job].name
      reading = (file.name, read.generation, job, file.is_deleted, @model.has_changed(read))
      if not read.is_repeat { _ = nearest.get_or_insert(number, (distance + 1, reading)) }
      uses.add((reading, @model.files[write.file].name, distance + 1))
    }
  }

  var listed = List<(Int, Reading)>()
  for it in @real.sources(@model.files[at].name) {
    reading: Reading = (it.name, it.generation, it.job, it.is_deleted, it.has_changed)
    listed.push((it.distance, reading))
    expect uses.has((reading, it.used_for, it.distance))
  }

  expect listed.map(it => it.0).is_sorted()
  expect listed.sorted() == nearest.values().sorted()
}

fn Pair.expect_redo_order(self) {
  order = @real.needs_redoing()
  expect order.sorted() == @real.names().filter(name => @real.is_stale(name))

  files = order.filter_map(name => @model.find(name))
  for position, file in files {
    ancestors = @model.ancestors(@model.files[file].writes)
    for later in files[position + 1..] {
      if @model.inputs_of(file).has(later) { expect @model.inputs_of(later).has(file) }

      // Even in a circle, no file comes before one whose present contents it was made from.
      expect not @model.files[later].writes.all(write => ancestors.has(write))
    }
  }
}

pub fn Pair.expect_agreement(self) {
  expect @real.names() == @model.files.filter(it => not it.is_deleted).map(it => it.name).sorted()
  expect @real.usage().recorded_files == @model.kept_files().size
  expect @real.usage().records == @model.record_count()
  expect not @model.has_loop()
  @expect_redo_order()

  // Reading leaves a trace, so the bytes are read from a copy.
  var scratch = copy @real
  reader = scratch.start("check")
  for at, file in @model.files {
    if file.is_deleted { continue }
    expect scratch.read(reader, file.name) == file.bytes
    details = @real.details(file.name)
    expect details.size == file.bytes.size and details.generation == file.generation
    expect @real.is_stale(file.name) == @model.is_stale(at)
    @expect_same_sources(at)
  }

  for name in Name.all.map(it => it.text()) {
    if @model.holder(name) is some(at) {
      expect @real.made_from(name) == @model.made_from(at)
    } else {
      expect @real.made_from(name) fails :missing(_)
    }
  }
}
