// Says which running jobs have read or written each file, so that what happens to a file can be
// told to just those jobs, however many others are running.

import sorted { SortedSet }
import ./layout { FileId }

pub type Roster { uses: SortedSet<(u32, Int)> = SortedSet.new() }

pub fn Roster.new() -> Roster { Roster {} }

pub fn Roster.add(edit self, file: FileId, job: Int) { _ = @uses.add((u32(file), job)) }

pub fn Roster.remove(edit self, file: FileId, job: Int) { _ = @uses.remove((u32(file), job)) }

pub fn Roster.jobs(self, file: FileId) -> List<Int> {
  @uses.iter()
    .at_least((u32(file), Int.min_value()))
    .at_most((u32(file), Int.max_value()))
    .map(entry => entry.1)
}
