import lineage { Capacity, FileSystem, Source }

// Runs a job that reads its inputs and saves them, joined, as its output.
pub fn derive(edit files: FileSystem, output: Str, inputs: [Str]) {
  job = files.start("make {output}")
  files.save(job, output, inputs.flat_map(input => files.read(job, input)))
  files.finish(job)
}

// Runs a job of this name, which reads its inputs and saves these bytes.
pub fn run(edit files: FileSystem, name: Str, inputs: [Str], output: Str, bytes: Str) {
  job = files.start(name)
  for input in inputs { _ = files.read(job, input) }
  files.save(job, output, bytes)
  files.finish(job)
}

// Runs a job that saves a file without reading anything.
pub fn measure(edit files: FileSystem, name: Str, bytes: Str) {
  job = files.start("measure")
  files.save(job, name, bytes)
  files.finish(job)
}

pub fn source_names(files: FileSystem, name: Str) -> List<Text> {
  files.sources(name).map(source => source.name)
}

// Runs a job that reads its inputs and appends a byte to its output.
pub fn extend(edit files: FileSystem, output: Str, inputs: [Str]) {
  job = files.start("extend {output}")
  for input in inputs { _ = files.read(job, input) }
  files.append(job, output, "+")
  files.finish(job)
}

// calibration and counts -> ratio -> ages
// calibration and quartz -> dose
pub fn cave(capacity: Capacity = 100_000) -> FileSystem {
  var files = FileSystem.new(capacity)
  entry = files.start("entry")
  files.save(entry, "calibration", "1.00")
  files.save(entry, "counts", "17")
  files.save(entry, "quartz", "67")
  files.finish(entry)
  make_results(edit files)
  files
}

// Runs each of the cave's three jobs.
pub fn make_results(edit files: FileSystem) {
  make_ages(edit files)
  run(edit files, "osl", ["calibration", "quartz"], "dose", "5")
}

pub fn make_ages(edit files: FileSystem) {
  run(edit files, "reduce", ["calibration", "counts"], "ratio", "3")
  run(edit files, "date", ["ratio"], "ages", "236")
}

// The stale files, sorted. Both ways of asking have to agree.
pub fn stale(files: FileSystem) -> List<Text> {
  names = files.names().filter(name => files.is_stale(name))
  expect files.needs_redoing().sorted() == names
  names
}

// Each source's name and generation, and whether it's deleted and has changed.
pub fn cited(files: FileSystem, name: Str) -> List<(Text, Int, Bool, Bool)> {
  files.sources(name).map(it => (it.name, Int(it.generation), it.is_deleted, it.has_changed))
}

// These two run a job that has read nothing.
pub fn append_unread(edit files: FileSystem, name: Str, bytes: Str) {
  job = files.start("add")
  files.append(job, name, bytes)
  files.finish(job)
}

pub fn write_unread(edit files: FileSystem, name: Str, offset: Size, bytes: Str) {
  job = files.start("patch")
  files.write_at(job, name, offset, bytes)
  files.finish(job)
}

// Withdraws a sample from a copy, and compares that with the original.
pub fn expect_clean_withdrawal(files: FileSystem, sample: Str) {
  var before = copy files, after = copy files
  withdrawn = after.withdraw(sample)
  made = files.made_from(sample)
  expect withdrawn == files.names().filter(name => name == sample or made.has(name))
  for name in files.names().filter(name => name != sample) {
    sources = files.sources(name)
    has_sample = sources.any(it => it.name == sample and not it.is_deleted)

    // `sources` doesn't say which file replaced a deleted one, so that's left to the plain version.
    has_replaced = sources.any(it => it.is_deleted and it.has_changed)
    expect made.has(name) == has_sample or (made.has(name) and has_replaced)
  }

  expect after.names() == files.names().filter(name => not withdrawn.has(name))
  for name in after.names() {
    expect after.read(after.start("check"), name) == before.read(before.start("check"), name)
    expect after.is_stale(name) == files.is_stale(name)
    expect after.sources(name) == files.sources(name).map(it => {
      Source { ..it, is_deleted: it.is_deleted or withdrawn.has(it.name) }
    })
  }
}
