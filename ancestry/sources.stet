// Answers "where did this come from?" and "did it come from that?"

import ../storage/names
import ../storage/records { Store }
import ./layout { Entry, EntryId, FileId }
import ./proofs/soundness { is_sound }
import ./rules { is_made_from }
import ./walk { Walk }

// One job's reading of one file, on the way to a result.
pub data Source {
  // What the file is called now, or was called when it was deleted.
  name: Text,
  generation: Size,
  is_deleted: Bool,

  // Whether the file has changed since this reading of it.
  has_changed: Bool,

  // The job that read it, and the file that the job then wrote. If the job wrote several that lead
  // to the result, it's the nearest of them.
  job: Text,
  used_for: Text,

  // 1 for a direct source, 2 for a source of one of those, and so on.
  distance: Size,
}

// A read, and the write that it was found behind.
data Found { read: EntryId, write: EntryId, distance: Size }

// Lists each read that a write descends from, nearest first.
pub fn behind(store: Store, write: EntryId) -> List<Source> {
  var found = List<Found>(), visited = Set<EntryId>()
  add_direct_reads(store, write, 1, edit visited, edit found)

  var done = 0
  while done < found.size {
    next = found[done]
    seen = store.get(next.read).origin else panic("a read has an origin")
    add_direct_reads(store, seen, next.distance + 1, edit visited, edit found)
    done += 1
  }

  found.map(each => describe(store, each))
}

// Adds the reads behind a chain of writes, oldest first. Once a walk down a chain meets an entry
// that has been visited, so has the rest of that chain.
fn add_direct_reads(
  store: Store,
  last_write: EntryId,
  distance: Size,
  edit visited: Set<EntryId>,
  edit found: List<Found>,
) {
  start = found.size
  var next_write: EntryId? = last_write
  while next_write is some(write) and visited.add(write) {
    var next_read = store.get(write).origin
    while next_read is some(read) and visited.add(read) {
      found.push(Found { read, write, distance })
      next_read = store.get(read).earlier
    }

    next_write = store.get(write).earlier
  }

  found[start..].reverse()
}

fn describe(store: Store, found: Found) -> Source {
  read = store.get(found.read)
  file = store.get(read.file)
  Source {
    name: file_name(store, read),
    generation: file.number_of(read.generation),
    is_deleted: file.is_deleted(),
    has_changed: read.has_changed,
    job: names.text(store, read.job else panic("a read has a job")),
    used_for: file_name(store, store.get(found.write)),
    distance: found.distance,
  }
}

fn file_name(store: Store, entry: Entry) -> Text { names.text(store, store.get(entry.file).name) }

// Whether an entry descends from a read of any file in `sample`. `answers` keeps the answer for
// each entry on the way, so asking about every file works out each entry just once.
pub fn has_source(
  store: Store,
  start: EntryId,
  sample: Set<FileId>,
  edit answers: Map<EntryId, Bool>,
) -> Bool {
  proved require is_sound(store), are_right(answers, store, sample)
  claim result == is_made_from(store, start, sample) and are_right(answers, store, sample)

  var walk = Walk.new([start])
  while walk.next(store, answers) is some((id, entry)) {
    invariant are_right(answers, store, sample)

    answers[id] = (entry.kind is :read and sample.has(entry.file))
      or (entry.earlier is some(earlier) and answers[earlier])
      or (entry.origin is some(origin) and answers[origin])
  }

  answers[start]
}

pub spec fn are_right(answers: Map<EntryId, Bool>, store: Store, sample: Set<FileId>) -> Bool {
  require is_sound(store)

  every id, answer in answers { answer == is_made_from(store, id, sample) }
}
