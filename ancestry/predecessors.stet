// Answers "which files has this one replaced, as a correction of them?"
//
// A correction is a write whose job had read the file's predecessor, and corrections.stet has that
// read name the file as its heir. Links only lead from a write to its reads, and many writes may
// share those, so this puts the entries in order and compares their positions.

import ../storage/records { Store }
import ./layout { EntryId, FileId, Reader }
import ./walk { Walk }

// The entries, oldest first, and the positions among them that the search needs.
type Index {
  order: Map<EntryId, ()>,

  // The reads that name each heir.
  reads: Map<FileId, List<Size>>,

  // For each heir and job, the last of the job's reads that went into a write to the heir.
  last_used: Map<(FileId, Reader), Int>,
}

// A file, each that it replaced by an update in place, and so on backward. Only the updates that
// the `present` writes descend from count.
pub fn one_with(store: Store, file: FileId, present: [EntryId]) -> Set<FileId> {
  // Nothing else counts unless a read of it says that one of these took its name.
  claim result.has(file) and are_replaced(store, file, result)

  var found = Set.of([file])

  // Taking another file's name would have raised the number.
  if store.get(file).last_generation() == 1 { return found }

  index = Index.of(store, present)
  var done = 0
  while done < found.size {
    heir = found.key_at(done)
    done += 1
    for at in index.reads.get(heir) else continue {
      invariant found.has(file) and found.has(heir) and are_replaced(store, file, found)

      read = store.get(index.order.key_at(at))
      prove read.heir == heir
      if index.went_into(heir, read.reader(), at) { found.add(read.file) }
    }
  }

  found
}

// Indexes these writes and all that they descend from.
fn Index.of(store: Store, writes: [EntryId]) -> Index {
  claim are_reads_of_heirs(store, result.order, result.reads)

  var reads = Map<FileId, List<Size>>(), last_used = Map<(FileId, Reader), Int>()
  order = oldest_first(store, writes)
  for at in 0..order.size {
    invariant are_reads_of_heirs(store, order, reads)

    entry = store.get(order.key_at(at))
    if entry.heir is some(heir) { reads.get_or_insert(heir, []).push(at) }
    if entry.kind is :write and reads.has(entry.file) and entry.origin is some(read) {
      edit last = last_used.get_or_insert((entry.file, store.get(read).reader()), 0)
      last = max(last, order.position(read) else panic("a write's origin is in the order"))
    }
  }

  Index { order, reads, last_used }
}

// Whether a job wrote an heir after making the read at this position.
fn Index.went_into(self, heir: FileId, reader: Reader, at: Size) -> Bool {
  @last_used.get((heir, reader)) is some(last) and at <= last
}

fn oldest_first(store: Store, starts: [EntryId]) -> Map<EntryId, ()> {
  var order = Map<EntryId, ()>(), walk = Walk.new(copy starts)
  while walk.next(store, order) is some((id, _)) { order[id] = () }
  order
}

spec fn are_reads_of_heirs(
  store: Store,
  order: Map<EntryId, ()>,
  reads: Map<FileId, List<Size>>,
) -> Bool {
  every heir, positions in reads {
    every at in positions {
      at < order.size and store.find(order.key_at(at))?.heir == heir
    }
  }
}

spec fn are_replaced(store: Store, file: FileId, files: Set<FileId>) -> Bool {
  every other in files {
    other == file or any id: EntryId {
      store.find(id) is some(read)
        and read.file == other
        and read.heir is some(heir)
        and files.has(heir)
    }
  }
}
