// What the tests share: a cave to start from, jobs to run in it, and questions to ask of it.
import lineage { Capacity, FileSystem, Source }

// calibration and counts -> ratio -> ages
// calibration and quartz -> dose
pub fn cave(capacity: Capacity = 100_000) -> FileSystem {
  var files = FileSystem.new(capacity)
  entry = files.start("entry")
  files.save(entry, "calibration", "1.00")
  files.save(entry, "counts", "17")
  files.save(entry, "quartz", "67")
  files.finish(entry)
  make_results(edit files)
  files
}

// Runs each of the cave's three jobs.
pub fn make_results(edit files: FileSystem) {
  make_ages(edit files)
  run(edit files, "osl", ["calibration", "quartz"], "dose", "5")
}

pub fn make_ages(edit files: FileSystem) {
  run(edit files, "reduce", ["calibration", "counts"], "ratio", "3")
  run(edit files, "date", ["ratio"], "ages", "236")
}

// Runs a job of this name, which reads its inputs and saves these bytes.
pub fn run(edit files: FileSystem, name: Str, inputs: [Str], output: Str, bytes: Str) {
  job = files.start(name)
  for input in inputs { _ = files.read(job, input) }
  files.save(job, output, bytes)
  files.finish(job)
}

pub fn measure(edit files: FileSystem, name: Str, bytes: Str) {
  run(edit files, "measure", [], name, bytes)
}

// Runs a job that reads its inputs and saves them, joined, as its output.
pub fn derive(edit files: FileSystem, output: Str, inputs: [Str]) {
  job = files.start("make {output}")
  files.save(job, output, inputs.flat_map(input => files.read(job, input)))
  files.finish(job)
}

// Runs a job that reads its inputs and appends a byte to its output.
pub fn extend(edit files: FileSystem, output: Str, inputs: [Str]) {
  job = files.start("extend {output}")
  for input in inputs { _ = files.read(job, input) }
  files.append(job, output, "+")
  files.finish(job)
}

// These two run a job that has read nothing.
pub fn append_unread(edit files: FileSystem, name: Str, bytes: Str) {
  job = files.start("add")
  files.append(job, name, bytes)
  files.finish(job)
}

pub fn write_unread(edit files: FileSystem, name: Str, offset: Size, bytes: Str) {
  job = files.start("patch")
  files.write_at(job, name, offset, bytes)
  files.finish(job)
}

// The ways in which people correct a file. The last three don't read it first.
pub type Correction =
  | save
  | overwrite
  | remove_and_save
  | rename_draft
  | remove_and_rename_draft
  | rename_and_go_on
  | rename_early_draft
  | append
  | write_at_end
  | write_past_end

// Runs a job that corrects a file, and leaves it fresh.
pub fn correct(edit files: FileSystem, name: Str, bytes: Str, way: Correction) {
  job = files.start("correct")
  if way is :rename_early_draft { files.save(job, "draft", "") }
  if way is not :append | :write_at_end | :write_past_end { _ = files.read(job, name) }
  match way {
    :save => files.save(job, name, bytes)
    :overwrite => files.write_at(job, name, 0, bytes)
    :remove_and_save => {
      files.remove(name)
      files.save(job, name, bytes)
    }
    :rename_draft | :remove_and_rename_draft | :rename_and_go_on => {
      files.save(job, "draft", bytes)
      if way is :remove_and_rename_draft { files.remove(name) }
      files.rename("draft", name)
      if way is :rename_and_go_on { files.write_at(job, name, 0, "C") }
    }
    :rename_early_draft => {
      files.rename("draft", name)
      files.save(job, name, bytes)
    }
    :append => files.append(job, name, bytes)
    :write_at_end => files.write_at(job, name, files.details(name).size, bytes)
    :write_past_end => files.write_at(job, name, files.details(name).size + 1, bytes)
  }

  files.finish(job)
}

// The stale files, sorted. Both ways of asking have to agree.
pub fn stale(files: FileSystem) -> List<Text> {
  names = files.names().filter(name => files.is_stale(name))
  expect files.needs_redoing().sorted() == names
  names
}

pub fn source_names(files: FileSystem, name: Str) -> List<Text> {
  files.sources(name).map(source => source.name)
}

// Each source's name and generation, and whether it's deleted and has changed.
pub fn cited(files: FileSystem, name: Str) -> List<(Text, Int, Bool, Bool)> {
  files.sources(name).map(it => (it.name, Int(it.generation), it.is_deleted, it.has_changed))
}

// Withdraws a sample from a copy, and compares that with the original.
pub fn expect_clean_withdrawal(files: FileSystem, sample: Str) {
  var before = copy files, after = copy files
  withdrawn = after.withdraw(sample)
  made = files.made_from(sample)
  expect withdrawn == files.names().filter(name => name == sample or made.has(name))
  for name in files.names().filter(name => name != sample) {
    sources = files.sources(name)
    has_sample = sources.any(it => it.name == sample and not it.is_deleted)

    // `sources` doesn't say which file replaced a deleted one, so that's left to the plain version.
    has_replaced = sources.any(it => it.is_deleted and it.has_changed)
    expect made.has(name) == has_sample or (made.has(name) and has_replaced)
  }

  expect after.names() == files.names().filter(name => not withdrawn.has(name))
  for name in after.names() {
    expect after.read(after.start("check"), name) == before.read(before.start("check"), name)
    expect after.is_stale(name) == files.is_stale(name)
    expect after.sources(name) == files.sources(name).map(it => {
      Source { ..it, is_deleted: it.is_deleted or withdrawn.has(it.name) }
    })
  }
}
