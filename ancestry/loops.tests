import random
import ./jobs { RunningJob }
import ./layout { File, FileId }
import ../storage/names

// In a small ancestry the search of the sources nearly always finishes first, so comparing whole
// file systems says little about the other one.
test "the two searches agree" (seed: Int) {
  var rng = random.new(seed), store = Store.new(1000)
  files = make_files(edit store, 8)
  for _ in 0..16 {
    var job = RunningJob.new("extend")
    for _ in 0..1 + rng.below(2) { job.note_read(edit store, files[rng.below(8)]) }
    output = files[rng.below(8)]
    job.record_write(edit store, output, is_overwrite: true)
    read = store.get(latest(store, output)).origin else panic("the job read a file")

    for file in files {
      write = latest(store, file)
      expected = search_sources(store, read, write, 1000)
      expect expected != :over_budget and search_descendants(store, read, write, 1000) == expected

      budget = rng.below(12)
      expect [expected, :over_budget].has(search_sources(store, read, write, budget))
      expect [expected, :over_budget].has(search_descendants(store, read, write, budget))
    }
  }
}

test "a short loop is found on a small budget, however much else the job has read" (seed: Int) {
  var rng = random.new(seed), store = Store.new(1000)
  files = make_files(edit store, 200)

  // The job reads the first file, or one that's a few steps from it, anywhere among its reads.
  steps = rng.below(4)
  for step in 0..steps {
    var deriving = RunningJob.new("derive")
    deriving.note_read(edit store, files[step])
    deriving.record_write(edit store, files[step + 1], is_overwrite: true)
  }

  var job = RunningJob.new("batch"), inputs = copy files[steps..199]
  rng.shuffle(edit inputs)
  for input in inputs { job.note_read(edit store, input) }
  job.record_write(edit store, files[199], is_overwrite: true)
  read = store.get(latest(store, files[199])).origin else panic("the job read a file")

  // The search meets the first write, a read and two writes for each step, and the job's read.
  expect search_descendants(store, read, latest(store, files[0]), 3 * steps + 2) == :reached
}

fn make_files(edit store: Store, count: Size) -> List<FileId> {
  List.filled_by(count, number => {
    name = names.add(edit store, "file")
    file = store.add(File { name, generation: 1, chain_number: u64(number) })
    var maker = RunningJob.new("make")
    maker.record_write(edit store, file, is_overwrite: true)
    file
  })
}

fn latest(store: Store, file: FileId) -> EntryId {
  store.get(file).latest else panic("no file is deleted")
}
