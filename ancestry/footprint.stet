// The files that a running job has read and written, as it remembers them.

import ../storage/records { Store }
import ./layout { EntryId, FileId }

// A file as a job found it.
pub data Reading { file: FileId, write: EntryId, changes: u64 }

pub data Input {
  latest: Reading,

  // How many changes other jobs had made to the file when this one first read it.
  changes_by_others: u64,

  // The file that has taken its name, as in an Entry. Only corrections.stet sets or clears this.
  heir: FileId? = none,

  // The entries for the job's reads of it.
  recorded: List<EntryId> = [],
}

pub data Output {
  own_changes: u64 = 0,

  // The chain of writes that the job last added to, and the read that it linked there.
  chain_number: u64 = 0,
  linked: EntryId? = none,
}

// An output is only remembered for as long as its file has a record. An input always has one.
pub data Footprint { inputs: Map<FileId, Input> = Map(), outputs: Map<FileId, Output> = Map() }

pub fn Footprint.files(self) -> List<FileId> { @inputs.keys() + @outputs.keys() }

// How many of a file's changes weren't this job's.
pub fn Footprint.changes_by_others(self, store: Store, id: FileId) -> u64 {
  store.get(id).changes - (@outputs.get(id)?.own_changes else 0)
}
