// The rule for what's stale.

import ./layout { FileId }

// What has happened to the sources behind an entry. It only ever moves toward `stale`.
//
// The middle two are for a job's reads, when some have changed but all were made from fresh
// sources. That spoils all of the job's outputs but the files that they name, or a calibration that
// was corrected in place would be stale from the start. `replaced` names a file that has lost its
// name and the heir that took it, since the job may have written either. `only_changed` names one
// file, when each source that has changed is that file or has been replaced by it.
pub type Freshness = fresh | replaced(Pair) | only_changed(FileId) | stale

// Two files, kept in order so that equal pairs compare equal.
pub data Pair { low: FileId, high: FileId } where u32(low) < u32(high)

// What a change does to the reads of a file. It has an heir if the change was the loss of its name.
pub fn Freshness.of_change(file: FileId, heir: FileId?) -> Freshness {
  claim every output: FileId { result.spoils(output) == (output != file and output != heir) }

  match heir {
    some(other) if u32(file) < u32(other) => :replaced(Pair { low: file, high: other })
    some(other) if u32(other) < u32(file) => :replaced(Pair { low: other, high: file })
    else => :only_changed(file)
  }
}

// The freshness of something that depends on both.
pub fn Freshness.combine(self, other: Freshness) -> Freshness {
  claim (result is :fresh) == (self is :fresh and other is :fresh)

  // Sharing one verdict among many reads never hides a spoiled one, or spoils a good one.
  claim every output: FileId {
    result.spoils(output) == (@spoils(output) or other.spoils(output))
  }

  if other is :fresh or other == self { return self }
  match self {
    :fresh => other
    :replaced(pair) if not other.spoils(pair.low) => :only_changed(pair.low)
    :replaced(pair) if not other.spoils(pair.high) => :only_changed(pair.high)
    :only_changed(file) if not other.spoils(file) => self
    else => :stale
  }
}

// Whether a file is stale if it's written from sources like these.
pub fn Freshness.spoils(self, output: FileId) -> Bool {
  claim if self is :fresh { not result }
  claim if self is :stale { result }
  claim if self is :only_changed(source) { result == (source != output) }

  match self {
    :fresh => false
    :replaced(pair) => output != pair.low and output != pair.high
    :only_changed(file) => output != file
    :stale => true
  }
}
