// The rule for what's stale.

import ./layout { FileId }

// What has happened to the sources behind an entry. It only ever moves toward `stale`.
//
// `only_changed` is for a job's reads, when just one of the files that it read has changed and all
// were made from fresh sources. That spoils all of the job's outputs but the file itself, or a
// calibration that was corrected in place would be stale from the start.
pub type Freshness = fresh | only_changed(FileId) | stale

// The freshness of something that depends on both.
pub fn Freshness.combine(self, other: Freshness) -> Freshness {
  claim (result is :fresh) == (self is :fresh and other is :fresh)

  // Sharing one verdict among many reads never hides a spoiled one, or spoils a good one.
  claim every output: FileId {
    result.spoils(output) == (@spoils(output) or other.spoils(output))
  }

  if self is :fresh { other } else if other is :fresh or other == self { self } else { :stale }
}

// Whether a file is stale if it's written from sources like these.
pub fn Freshness.spoils(self, output: FileId) -> Bool {
  claim if self is :fresh { not result }
  claim if self is :stale { result }
  claim if self is :only_changed(source) { result == (source != output) }

  self != :fresh and self != :only_changed(output)
}
