// Answers "which files has this one replaced, as a correction of them?"
//
// A correction is a write whose job had read the file's predecessor, and that read names the file
// as its heir. Links only lead from a write to its reads, and many writes may share those, so this
// puts the entries in order and compares their positions.

import ../storage/names { NameId }
import ../storage/records { Store }
import ./layout { EntryId, FileId }

// A file, each that it replaced by an update in place, and so on backward. Only the updates that
// the `present` writes descend from count.
pub fn one_with(store: Store, file: FileId, present: [EntryId]) -> Set<FileId> {
  // Nothing else counts unless a read of it says that one of these took its name.
  claim result.has(file) and are_replaced(store, file, result)

  var found = Set.of([file])

  // Taking another file's name would have raised the number.
  if store.get(file).number_of(store.get(file).generation) == 1 { return found }

  // The reads that name each heir, and the last read that went into an heir from each job.
  var reads = Map<FileId, List<Size>>(), last_used = Map<(FileId, NameId?), Int>()
  order = oldest_first(store, present)
  for at in 0..order.size {
    invariant every heir, positions in reads {
      every each in positions { each < at and store.find(order.key_at(each))?.heir == heir }
    }

    entry = store.get(order.key_at(at))
    if entry.heir is some(heir) { reads.get_or_insert(heir, []).push(at) }
    if entry.kind is :write and reads.has(entry.file) and entry.origin is some(read) {
      edit last = last_used.get_or_insert((entry.file, store.get(read).job), 0)
      last = max(last, order.position(read) else panic("a write's origin is in the order"))
    }
  }

  var done = 0
  while done < found.size {
    heir = found.key_at(done)
    done += 1
    for at in reads.get(heir) else continue {
      invariant found.has(file) and found.has(heir) and are_replaced(store, file, found)

      read = store.get(order.key_at(at))
      prove read.heir == heir
      if last_used.get((heir, read.job)) is some(last) and at <= last { found.add(read.file) }
    }
  }

  found
}

spec fn are_replaced(store: Store, file: FileId, files: Set<FileId>) -> Bool {
  every other in files {
    other == file or any id: EntryId {
      store.find(id) is some(read)
        and read.file == other
        and read.heir is some(heir)
        and files.has(heir)
    }
  }
}

// These entries and all that they descend from, each after those that it leads to.
fn oldest_first(store: Store, starts: [EntryId]) -> Map<EntryId, ()> {
  var order = Map<EntryId, ()>(), waiting = copy starts
  while waiting.pop() is some(id) {
    entry = store.get(id)
    if entry.earlier is some(earlier) and not order.has(earlier) {
      waiting.extend([id, earlier])
    } else if entry.origin is some(origin) and not order.has(origin) {
      waiting.extend([id, origin])
    } else {
      order[id] = ()
    }
  }

  order
}
