import random
import ./jobs { RunningJob }
import ./layout { File, FileId }
import ../storage/names

// In a small ancestry the search of the sources nearly always finishes first, so comparing whole
// file systems says little about the other one.
test "the two searches agree" (seed: Int) {
  var rng = random.new(seed), store = Store.new(1000), files = List<FileId>()
  for number in 0..8 {
    name = names.add(edit store, "file")
    files.push(store.add(File { name, generation: 1, chain_number: u64(number) }))
    var maker = RunningJob.new("make")
    maker.record_write(edit store, files[number], is_change: true)
  }

  for _ in 0..16 {
    var job = RunningJob.new("extend")
    for _ in 0..1 + rng.below(2) { job.note_read(edit store, files[rng.below(8)]) }
    output = files[rng.below(8)]
    job.record_write(edit store, output, is_change: true)
    read = store.get(latest(store, output)).origin else panic("the job read a file")

    for file in files {
      write = latest(store, file)
      expected = search_sources(store, read, write, 1000)
      expect expected != :over_budget and search_descendants(store, read, write, 1000) == expected

      budget = rng.below(12)
      expect [expected, :over_budget].has(search_sources(store, read, write, budget))
      expect [expected, :over_budget].has(search_descendants(store, read, write, budget))
    }
  }
}

fn latest(store: Store, file: FileId) -> EntryId {
  store.get(file).latest else panic("no file is deleted")
}
