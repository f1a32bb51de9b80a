// Watches a running job. Its reads are only remembered in memory until it next writes, so a read
// never takes room on the disk, and a job that writes nothing leaves no records. Whether a
// write is an update in place is for corrections.stet to say.

part proofs/jobs

import ../storage/names { NameId }
import ../storage/records { Store, address_count }
import ./corrections { Corrections }
import ./entries { are_unused }
import ./footprint { Footprint, Input, Output, Reading }
import ./layout { Entry, EntryId, FileId }
import ./loops
import ./proofs/heights { has_empty_generation }
import ./proofs/links { has_grown, has_same_writes }
import ./proofs/soundness { grew, has_same_files, has_same_pins, is_sound, shrank, spare_pins }
import ./proofs/view { Node, View, address, view }
import ./rules
import ./sources { are_right }
import ./staleness

pub type RunningJob {
  name: Text,

  // The reads that have no entries yet. Each pins the write that it saw.
  pending: List<Reading> = [],

  // The two ends of the job's chain of reads. It pins the last.
  first_read: EntryId? = none,
  last_read: EntryId? = none,
  footprint: Footprint = Footprint {},
  corrections: Corrections = Corrections.new(),
}

pub fn RunningJob.new(name: Str) -> RunningJob {
  claim every id: u32 { result.pins_on(id) == 0 }

  RunningJob { name }
}

pub fn RunningJob.note_read(edit self, edit store: Store, id: FileId) {
  proved require @can_use(store)
  claim @carries_on(old self, old store, store)
  claim @has_read(store, id) and store.record_count == old store.record_count
  claim every other: FileId {
    if (old self).has_read(old store, other) { @has_read(store, other) }
  }

  // A repeated read changes nothing, and any other waits for the job's next write.
  claim if (old self).has_read(old store, id) {
    identical(self, old self) and identical(store, old store)
  } else {
    reading_of(store, id) is some(reading) and @pending == old @pending + [reading]
  }

  file = store.get(id)
  write = file.latest else panic("a deleted file can't be read")
  reading = Reading { file: id, write, changes: file.changes }
  if edit @footprint.inputs.get(id) is some(input) {
    if input.latest == reading { return }
    input.latest = reading
  } else {
    changes_by_others = @footprint.changes_by_others(store, id)
    @footprint.inputs[id] = Input { latest: reading, changes_by_others }
  }

  proof soundness.latest_write(store, id)
  entries.pin(edit store, write)
  @pending.push(reading)
}

pub fn RunningJob.note_change(edit self, edit store: Store, id: FileId) {
  proved require @can_use(store)
  claim @carries_on(old self, old store, store)
  claim view(store).nodes[Int(id)].latest == view(old store).nodes[Int(id)].latest
  claim store.room() == (old store).room()
    and @records_for_write() == (old self).records_for_write()

  staleness.note_change(edit store, id)
  @footprint.outputs[id].own_changes += 1
}

// This has to come before the rest of each write is noted.
pub fn RunningJob.note_output(edit self, edit store: Store, id: FileId) {
  proved require is_sound(store)
  claim is_sound(store) and store.room() == (old store).room()
  claim view(store) == View { ..view(old store), marks: view(store).marks }

  if @footprint.outputs.has(id) { return }
  @footprint.outputs[id] = Output {}
  for read in @corrections.note_first_write(edit @footprint, id) {
    staleness.drop_heir(edit store, read)
  }
}

// An heir has taken a file's name.
pub fn RunningJob.note_replaced(edit self, store: Store, id: FileId, heir: FileId) {
  @corrections.note_replaced(edit @footprint, store, id, heir)
}

// A file's record has been freed, so its address may go to another.
pub fn RunningJob.forget_output(edit self, id: FileId) {
  @footprint.outputs.swap_remove(id)
  @corrections.forget(id)
}

// The files that the job has read or written.
pub fn RunningJob.files(self) -> List<FileId> { @footprint.files() }

// Whether the job's next write would have any file in `sample` among its sources.
pub fn RunningJob.has_source(
  self,
  store: Store,
  sample: Set<FileId>,
  edit answers: Map<EntryId, Bool>,
) -> Bool {
  proved require is_sound(store), are_right(answers, store, sample)
  claim result == @is_made_from(store, sample) and are_right(answers, store, sample)

  for reading in @pending {
    if sample.has(reading.file) or sources.has_source(store, reading.write, sample, edit answers) {
      return true
    }
  }

  @last_read is some(read) and sources.has_source(store, read, sample, edit answers)
}

// Whether adding to a file would tell its ancestry something that it doesn't say already.
pub fn RunningJob.has_news_for(self, store: Store, id: FileId, is_overwrite: Bool) -> Bool {
  proved require is_sound(store)

  file = store.get(id)
  write = file.latest else return true
  output = @footprint.outputs.get(id)
  linked = if output?.chain_number == file.chain_number { output?.linked } else { none }
  not @pending.is_empty()
    or linked != @last_read
    or (@corrections.is_overtaken(@footprint, store, id, is_overwrite)
      and not staleness.is_stale(store, write))
}

// How many records `record_write` would add.
pub fn RunningJob.records_for_write(self) -> Int {
  needs_name = @last_read is none and not @pending.is_empty()
  1 + @pending.size + if needs_name { names.records_for(@name) } else { 0 }
}

// Adds a write to the end of a file's chain, with all of the job's reads as its sources. It starts
// a new generation if the present one would otherwise become its own ancestor.
pub fn RunningJob.record_write(edit self, edit store: Store, id: FileId, is_overwrite: Bool) {
  spec first = address(old @last_read)

  proved require @can_use(store), store.room() >= @records_for_write(), can_write(store, id)
  claim @carries_on(old self, old store, store)
  claim store.room() == (old store).room() - (old self).records_for_write()

  // The file keeps the sources that it had, and gains the job's whole chain of reads.
  claim @has_recorded_all()
  claim is_chain_of(view(store), old @pending, first, address(@last_read))
  claim store.find(id)?.latest is some(latest)
    and store.find(latest) is some(write)
    and write.earlier == (old store).find(id)?.latest
    and write.origin == @last_read

  @record_reads(edit store)
  spec with_reads = store
  proof soundness.latest_write(store, id)
  latest = store.get(id).latest
  if @last_read is some(read) and latest is some(write) {
    first_read = @first_read else panic("a chain with an end has a start")
    if loops.find_loop_or_rerank(edit store, first_read, read, write) is :would_loop {
      spec searched = store
      store.update(id, (edit it) => { it.generation += 1 })
      proof soundness.changing_file(searched, store, id)
    }
  }

  file = store.get(id)
  proof soundness.latest_write(store, id)
  entry = Entry {
    kind: :write,
    file: id,
    generation: file.generation,
    earlier: file.latest,
    origin: @last_read,
    is_in_place: @corrections.is_in_place(@footprint, store, id),
    is_overtaken: @corrections.is_overtaken(@footprint, store, id, is_overwrite),
  }

  _ = entries.add(edit store, entry, loops.rank_for(store, entry))
  proof chain_stays(view(with_reads), view(store), old @pending, first, address(@last_read))
  edit output = @footprint.outputs.get_or_insert(id, Output {})
  output.chain_number = file.chain_number
  output.linked = @last_read
}

fn RunningJob.record_reads(edit self, edit store: Store) {
  spec first = address(old @last_read)

  proved require @can_use(store), store.room() >= @records_for_write()
  claim @carries_on(old self, old store, store)
  claim store.room() == (old store).room() - (old self).records_for_write() + 1
  claim has_same_writes(view(old store).nodes, view(store).nodes)
  claim @has_recorded_all()
  claim is_chain_of(view(store), old @pending, first, address(@last_read))

  if @pending.is_empty() { return }
  job: NameId? = match @last_read {
    some(id) => store.get(id).job
    none => names.add(edit store, @name)
  }

  for done, reading in @pending {
    invariant grew(old store, store) and has_same_writes(view(old store).nodes, view(store).nodes)
    invariant is_chain_of(view(store), @pending[..done], first, address(@last_read))
    invariant @last_read is none or view(store).nodes[address(@last_read)].role is :read
    invariant every id: u32 {
      spare_pins(store, id) - pins_of(@last_read, @pending[done..], id)
        == spare_pins(old store, id) - (old self).pins_on(id)
    }

    invariant store.room() - (@pending.size - done)
      == (old store).room() - (old self).records_for_write() + 1

    entry = Entry {
      kind: :read,
      file: reading.file,
      generation: store.get(reading.write).generation,
      job,
      earlier: @last_read,
      origin: reading.write,
      has_changed: store.get(reading.file).changes > reading.changes,
      heir: corrections.heir_of(@footprint, store, reading),
    }

    prove reading_fits(reading, view(store).nodes)
    spec was = view(store)
    id = entries.add(edit store, entry, loops.rank_for(store, entry), proof_only(reading.changes))
    @first_read = @first_read else id
    @last_read = id
    @footprint.inputs[reading.file].recorded.push(id)

    // From here on it's the entry that keeps the write.
    entries.drop_pin(edit store, reading.write)
    proof chain_stays(was, view(store), @pending[..done], first, address(entry.earlier))
  }

  @pending.clear()
}

pub fn RunningJob.finish(take self, edit store: Store, edit forgotten: List<FileId>) {
  proved require @can_use(store), are_unused(store, forgotten)
  claim shrank(old store, store) and are_unused(store, forgotten)
  claim has_same_files(old store, store)
  claim every id: u32 {
    spare_pins(store, id) == spare_pins(old store, id) - @pins_on(id)
  }

  for done, reading in @pending {
    invariant shrank(old store, store) and are_unused(store, forgotten)
    invariant has_same_files(old store, store)
    invariant every id: u32 {
      spare_pins(store, id) - pins_of(@last_read, @pending[done..], id)
        == spare_pins(old store, id) - @pins_on(id)
    }

    entries.unpin(edit store, reading.write, edit forgotten)
  }

  if @last_read is some(id) { entries.unpin(edit store, id, edit forgotten) }
}
