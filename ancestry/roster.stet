// Says which running jobs may have read or written a file, so that what happens to the file can be
// told to them, however many others are running.

import sorted { SortedSet }
import ./layout { FileId }

// Telling a few jobs about every file costs less than listing each file that they use.
const max_unlisted = 4

pub type Roster { unlisted: List<Int> = [], uses: SortedSet<(u32, Int)> = SortedSet.new() }

pub fn Roster.new() -> Roster { Roster {} }

pub fn Roster.start(edit self, job: Int) {
  if @unlisted.size < max_unlisted { @unlisted.push(job) }
}

pub fn Roster.note_use(edit self, job: Int, file: FileId) {
  if not @unlisted.has(job) { _ = @uses.add((u32(file), job)) }
}

// `files` gives those that the job has used.
pub fn Roster.finish(edit self, job: Int, files: fn() -> List<FileId>) {
  if @unlisted.find(job) is some(at) {
    _ = @unlisted.swap_remove(at)
  } else {
    for file in files() { _ = @uses.remove((u32(file), job)) }
  }
}

// A file's record has been freed.
pub fn Roster.forget(edit self, file: FileId) {
  for job in @jobs(file) { _ = @uses.remove((u32(file), job)) }
}

pub fn Roster.jobs(self, file: FileId) -> List<Int> {
  listed = @uses.iter().at_least((u32(file), Int.min_value())).at_most((u32(file), Int.max_value()))
  @unlisted + listed.map(entry => entry.1)
}
