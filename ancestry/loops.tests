import random
import ./jobs { RunningJob }
import ./layout { File, FileId }
import ../storage/names

// In a small ancestry the search of the sources nearly always finishes first, so comparing whole
// file systems says little about the other one.
test "the two searches agree" (seed: Int) {
  var rng = random.new(seed), store = Store.new(1000)
  files = make_files(edit store, 8)
  for _ in 0..16 {
    var job = RunningJob.new("extend")
    for _ in 0..1 + rng.below(2) { job.note_read(edit store, files[rng.below(8)]) }
    output = files[rng.below(8)]
    job.record_write(edit store, output, is_overwrite: true)
    read = store.get(latest(store, output)).origin else panic("the job read a file")

    for file in files {
      write = latest(store, file)
      expected: Bool? = is_behind(store, write, read)
      expect up(store, read, write, 1000) == expected and down(store, read, write, 1000) == expected

      budget = rng.below(12)
      expect [expected, none].has(up(store, read, write, budget))
      expect [expected, none].has(down(store, read, write, budget))
      expect down(store, read, write, 1000, climbed: budget) == expected
    }
  }
}

// Jobs mostly write near to what they read, so the ancestry is deep and each side is often moved.
test "a generation starts just when there would be a loop, however ranks have moved" (seed: Int) {
  set_time_limit(120s)
  var rng = random.new(seed), store = Store.new(1000)
  files = make_files(edit store, 40)
  var jobs = List.filled_by(3, _ => RunningJob.new("extend"))
  for _ in 0..120 {
    edit job = jobs[rng.below(3)]
    if rng.below(3) > 0 { job = RunningJob.new("extend") }
    input = rng.below(40)
    output = files[(input + rng.below(8) + 39) % 40]
    job.note_read(edit store, files[input])

    (before, write) = (store.get(output).generation, latest(store, output))
    job.record_write(edit store, output, is_overwrite: true)
    read = store.get(latest(store, output)).origin else panic("the job read a file")
    expect store.get(output).generation == before + Int(is_behind(store, write, read))
  }
}

// Whether a read descends from a write's generation, by a plain search that looks at no ranks.
fn is_behind(store: Store, write: EntryId, read: EntryId) -> Bool {
  var found = Set.of([read]), done = 0
  while done < found.size {
    entry = store.get(found.key_at(done))
    found.extend([entry.earlier, entry.origin].filter_map(id => id))
    if entry.kind is :write and entry.later is some(later) {
      if store.get(later).generation == entry.generation { found.add(later) }
    }

    done += 1
  }

  found.has(write)
}

// These two say whether a search found a loop, or return none if it ran over its budget.
fn up(store: Store, read: EntryId, write: EntryId, budget: Size) -> Bool? {
  var found = Set.of([read])
  search_sources(store, read, write, store.ranks.get(write) - 1, budget, edit found).has_loop()
}

fn down(store: Store, read: EntryId, write: EntryId, budget: Size, climbed: Size = 0) -> Bool? {
  var sources = Set.of([read]), found = Set.of([write])
  _ = search_sources(store, read, write, store.ranks.get(write) - 1, climbed, edit sources)
  goals = groups_behind(store, sources)
  search_descendants(store, read, goals, store.ranks.get(read) + 1, budget, edit found).has_loop()
}

fn Outcome.has_loop(self) -> Bool? {
  if self is :over_budget { none } else { self is :reached }
}

test "a short loop is found on a small budget, however much else the job has read" (seed: Int) {
  var rng = random.new(seed), store = Store.new(1000)
  files = make_files(edit store, 200)

  // The job reads the first file, or one that's a few steps from it, anywhere among its reads.
  steps = rng.below(4)
  for step in 0..steps {
    var deriving = RunningJob.new("derive")
    deriving.note_read(edit store, files[step])
    deriving.record_write(edit store, files[step + 1], is_overwrite: true)
  }

  var job = RunningJob.new("batch"), inputs = copy files[steps..199]
  rng.shuffle(edit inputs)
  for input in inputs { job.note_read(edit store, input) }
  job.record_write(edit store, files[199], is_overwrite: true)
  read = store.get(latest(store, files[199])).origin else panic("the job read a file")

  // The search meets the first write, a read and two writes for each step, and the job's read.
  expect down(store, read, latest(store, files[0]), 3 * steps + 2) == true
}

fn make_files(edit store: Store, count: Size) -> List<FileId> {
  List.filled_by(count, number => {
    name = names.add(edit store, "file")
    file = store.add(File { name, generation: 1, chain_number: u64(number) })
    var maker = RunningJob.new("make")
    maker.record_write(edit store, file, is_overwrite: true)
    file
  })
}

fn latest(store: Store, file: FileId) -> EntryId {
  store.get(file).latest else panic("no file is deleted")
}
