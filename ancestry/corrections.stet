// Decides what's an update in place, and when one is out of date.
//
// A job can begin to update a file in place in two ways:
// - It reads the file.
// - The file, as an heir, takes the name of one that the job has read. The job must have written
//   the heir by then, and have seen the old file's last contents.
//
// The job's writes to that file are then in place. One is overtaken, and so stale, if another job
// has changed the file since the update began. A job that hasn't read the file overtakes the update
// by overwriting it.
//
// The verdicts are stored in the entries, as a read's `heir` and a write's `is_in_place` and
// `is_overtaken`. freshness.stet goes by those. When a name is taken after the entries were added,
// staleness.stet fills in the first two as it marks them.

import ../storage/records { Store }
import ./footprint { Footprint, Reading }
import ./layout { EntryId, FileId }

// What a job can still update. The first input to lose its name settles that, since whatever else
// the job writes is out of date from then on.
type Scope = any_input | only(Update) | nothing

// An update of an heir, and how many changes other jobs had made to it when it took the name.
data Update { heir: FileId, changes_by_others: u64 }

// What the rule remembers about one running job, beyond its footprint.
pub type Corrections {
  scope: Scope = :any_input,

  // The inputs that have an heir, by the heir's address.
  replaced_by: Map<FileId, List<FileId>> = Map(),
}

pub fn Corrections.new() -> Corrections { Corrections {} }

// An heir has taken a file's name.
pub fn Corrections.note_replaced(
  edit self,
  edit job: Footprint,
  store: Store,
  id: FileId,
  heir: FileId,
) {
  edit input = job.inputs.get(id) else return
  input.heir = heir
  @replaced_by.get_or_insert(heir, []).push(id)
  if @scope is not :any_input { return }
  @scope = if job.outputs.has(heir) {
    :only(Update { heir, changes_by_others: job.changes_by_others(store, heir) })
  } else {
    :nothing
  }
}

// A job's first write to a file comes too late to correct an input that the file has replaced, or
// that an earlier file at its address has. Returns the reads that must no longer name it as heir.
pub fn Corrections.note_first_write(edit self, edit job: Footprint, id: FileId) -> List<EntryId> {
  var reads = List<EntryId>()
  for file in @replaced_by.swap_remove(id) else return [] {
    edit input = job.inputs[file]
    input.heir = none
    reads.extend(input.recorded)
  }

  reads
}

// A file's record has been freed, so its address may go to another.
pub fn Corrections.forget(edit self, id: FileId) {
  if @scope is :only(update) and update.heir == id { @scope = :nothing }
}

// A read only has an heir if the loss of its name is the file's one change since.
pub fn heir_of(job: Footprint, store: Store, reading: Reading) -> FileId? {
  changes_since = store.get(reading.file).changes - reading.changes
  if changes_since == 1 { job.inputs[reading.file].heir } else { none }
}

// Whether a file will have been updated in place once the job writes it. A job that has lost an
// input can only write its heir in place, but this makes no difference to a write that's overtaken.
pub fn Corrections.is_in_place(self, job: Footprint, store: Store, id: FileId) -> Bool {
  job.inputs.has(id) or @scope is not :any_input or was_updated_in_place(store, id)
}

// Whether a write would leave an update in place out of date, be that this job's or an earlier
// one's. Adding past the end isn't an overwrite, as it leaves the earlier job's source as it was.
pub fn Corrections.is_overtaken(
  self,
  job: Footprint,
  store: Store,
  id: FileId,
  is_overwrite: Bool,
) -> Bool {
  match @scope {
    :any_input if job.inputs.has(id) => has_missed_change(job, store, id)
    :any_input => is_overwrite and was_updated_in_place(store, id)
    :only(update) => update.heir != id
      or update.changes_by_others != job.changes_by_others(store, id)
      or has_missed_change(job, store, id)
    :nothing => true
  }
}

// Whether the job has read a file, and another job has changed it since the first of those reads.
fn has_missed_change(job: Footprint, store: Store, id: FileId) -> Bool {
  job.inputs.get(id) is some(input) and input.changes_by_others != job.changes_by_others(store, id)
}

fn was_updated_in_place(store: Store, id: FileId) -> Bool {
  store.get(id).latest is some(write) and store.get(write).is_in_place
}
