// What running jobs rely on, and why nothing that another job does can take it away.

part of jobs

// How many pins a job has on an entry.
pub spec fn RunningJob.pins_on(self, id: u32) -> Int {
  claim result >= 0

  pins_of(@last_read, @pending, id)
}

spec fn pins_of(last_read: EntryId?, pending: [Reading], id: u32) -> Int {
  Int(id != 0 and address(last_read) == id) + pending.count(reading => u32(reading.write) == id)
}

spec fn reading_fits(reading: Reading, nodes: [Node]) -> Bool {
  require nodes.size == address_count

  (write, file) = (nodes[Int(reading.write)], nodes[Int(reading.file)])
  write.role is :write
    and write.file == u32(reading.file)
    and file.role is :file
    and write.generation <= file.generation
    and reading.changes <= file.changes
}

// The entries that a job remembers are what it takes them for.
pub spec fn RunningJob.fits(self, nodes: [Node]) -> Bool {
  nodes.size == address_count
    and (@last_read is none or nodes[address(@last_read)].role is :read)
    and every reading in @pending { reading_fits(reading, nodes) }
}

pub spec fn RunningJob.can_use(self, store: Store) -> Bool {
  is_sound(store)
    and @fits(view(store).nodes)
    and every id: u32 { @pins_on(id) <= spare_pins(store, id) }
}

// A file either has a chain of writes to add to, or has just started a generation.
pub spec fn can_write(store: Store, id: FileId) -> Bool {
  nodes = view(store).nodes
  nodes[Int(id)].latest != 0 or has_empty_generation(nodes, u32(id))
}

// A job has only added to the store, and has left the other jobs' pins alone.
pub spec fn RunningJob.carries_on(self, was: RunningJob, before: Store, after: Store) -> Bool {
  grew(before, after) and @fits(view(after).nodes) and every id: u32 {
    spare_pins(after, id) - @pins_on(id) == spare_pins(before, id) - was.pins_on(id)
  }
}

// The pins on an entry that no running job accounts for.
pub spec fn loose_pins(running: Map<Int, RunningJob>, store: Store, id: u32) -> Int {
  spare_pins(store, id) - running.values().sum(job => job.pins_on(id))
}

pub spec fn are_running(running: Map<Int, RunningJob>, store: Store) -> Bool {
  (every _, job in running { job.fits(view(store).nodes) })
    and every id: u32 { loose_pins(running, store, id) >= 0 }
}

// Records have been added or freed, but not one that a running job pins.
pub proof fn still_running(running: Map<Int, RunningJob>, before: Store, after: Store) {
  require every _, job in running { job.fits(view(before).nodes) }
  require grew(before, after) or shrank(before, after)
  require every id: u32 { loose_pins(running, after, id) >= 0 }
  claim are_running(running, after)

  prove every _, job in running { job.fits(view(after).nodes) } by {
    still_fits(job, before, after)
  }
}

proof fn still_fits(job: RunningJob, before: Store, after: Store) {
  require job.fits(view(before).nodes), grew(before, after) or shrank(before, after)
  require every id: u32 { job.pins_on(id) <= spare_pins(after, id) }
  claim job.fits(view(after).nodes)

  prove every reading in job.pending { reading_fits(reading, view(after).nodes) } by {
    prove job.pins_on(u32(reading.write)) >= 1
    soundness.pinned_entry(after, u32(reading.write))
  }
}

// A file as it is now, if it hasn't been deleted.
spec fn reading_of(store: Store, id: FileId) -> Reading? {
  file = store.find(id) else return none
  write = file.latest else return none
  Reading { file: id, write, changes: file.changes }
}

// The last time that the job read this file, it was just as it is now.
pub spec fn RunningJob.has_read(self, store: Store, id: FileId) -> Bool {
  @footprint.inputs.get(id) is some(input) and input.latest == reading_of(store, id)
}

// The job has read one of these files, or something that was made from one.
pub spec fn RunningJob.is_made_from(self, store: Store, sample: Set<FileId>) -> Bool {
  require is_sound(store)

  (@last_read is some(read) and rules.is_made_from(store, read, sample))
    or any reading in @pending {
      sample.has(reading.file) or rules.is_made_from(store, reading.write, sample)
    }
}

pub spec fn RunningJob.has_recorded_all(self) -> Bool { @pending.is_empty() }

// Going back from `last` to `first`, a chain has an entry for each of these reads, and no other.
spec fn is_chain_of(it: View, readings: [Reading], first: u32, last: u32) -> Bool {
  reading = readings.last() else return last == first
  node = it.nodes[last]
  node.role is :read
    and node.file == u32(reading.file)
    and node.origin == u32(reading.write)
    and it.seen[last] == reading.changes
    and is_chain_of(it, readings[..readings.size - 1], first, node.earlier)
}

proof fn chain_stays(was: View, now: View, readings: [Reading], first: u32, last: u32) {
  require is_chain_of(was, readings, first, last), has_grown(was.nodes, now.nodes)
  require every id: u32 {
    if was.nodes[id].role is :read { now.seen[id] == was.seen[id] }
  }

  claim is_chain_of(now, readings, first, last)

  if readings.size > 0 {
    chain_stays(was, now, readings[..readings.size - 1], first, was.nodes[last].earlier)
  }
}
