// The steps of `save`, `append` and `write_at`.

part of lineage

// Where a write puts its bytes.
type Placement = whole | end | at(Size)

// Returns where a write of `count` bytes begins, and the size of the file after it.
fn Placement.offset_and_size(self, old_size: Size, count: Size) -> (Size, Size) {
  offset = match self {
    :whole => return (0, count)
    :end => old_size
    :at(chosen) => chosen
  }

  (offset, max(old_size, Size.of(offset + count) else fail Problem.disk_full))
}

fn FileSystem.write(edit self, job: Job, name: Str, placement: Placement, bytes: [u8]) {
  claim if fails { identical(self, old self) }
  claim rules.keeps_ancestry(old @store, @store)
  claim if succeeds { @has_recorded_all(job) }

  writer = @running.get(job.number) else fail Problem.job_finished
  known = @look_up(name)
  var contents = if known is some(id) { @store.get(id).contents } else { Contents {} }
  (offset, size) = placement.offset_and_size(contents.size, bytes.size)
  is_new = known is none
  is_change = is_new or size != contents.size or not contents.holds(@store.disk, offset, bytes)
  starts_over = is_new or placement is :whole
  is_overwrite =
    is_change and not starts_over and contents.is_altered_by(@store.disk, offset, bytes)
  needs_entry = starts_over or (known is some(id) and writer.has_news_for(@store, id, is_overwrite))

  var records = if needs_entry { writer.records_for_write() } else { 0 }
  if is_new { records += 1 + names.records_for(name) }
  blocks = blocks_for(size) - blocks_for(contents.size)
  if not @store.has_room(records, blocks) { fail Problem.disk_full }

  // The contents go first, since the records may need the blocks that they give up.
  @store.resize(edit contents, size)
  @store.write(contents, offset, bytes)
  displaced = if is_new { @directory.get(name).map(id => id) } else { none }
  id = known else @create(name)
  @set_contents(id, contents)
  @note_output(job, id)

  // If a deleted source had the name, it keeps its own records.
  if displaced is some(source) { @displace(source, id) }
  if is_change { @note_change(job, id) }
  if starts_over {
    @start_chain(job, id)
  } else if needs_entry {
    @record_write(job, id, is_overwrite)
  }
}

fn FileSystem.create(edit self, name: Str) -> FileId {
  proved require @store.room() >= 1 + names.records_for(name)
  claim @store.room() == (old @store).room() - 1 - names.records_for(name)
  claim grew(old @store, @store)

  stored_name = names.add(edit @store, name)
  proof soundness.changing_names(old @store, @store)
  spec named = @store
  id = @store.add(File { name: stored_name })
  proof soundness.changing_file(named, @store, id)
  proof still_running(@running, old @store, @store)
  @directory[name] = id
  @recorded_files += 1
  id
}

fn FileSystem.set_contents(edit self, id: FileId, contents: Contents) {
  claim view(@store) == view(old @store) and @store.room() == (old @store).room()

  @store.update(id, (edit file) => { file.contents = contents })
}

fn FileSystem.note_output(edit self, job: Job, id: FileId) {
  claim view(@store) == View { ..view(old @store), marks: view(@store).marks }
  claim @store.room() == (old @store).room()
  claim if (old self).has_room_for(job) { @has_room_for(job) }
  claim if (old self).has_recorded_all(job) { @has_recorded_all(job) }

  @running[job.number].note_output(edit @store, id)
  @roster.note_use(job.number, id)
}

// A file is losing its name to another, its heir, which counts as a change. The heir's generations
// go on from its last, so that the two can be told apart.
fn FileSystem.displace(edit self, id: FileId, heir: FileId) {
  claim grew(old @store, @store) and @store.room() == (old @store).room()

  file = @store.get(id)
  last = file.number_of(file.generation)
  @store.update(heir, (edit it) => { it.inherited_generations += last })
  prove view(@store) == view(old @store)
  staleness.note_change(edit @store, id, heir)
  proof still_running(@running, old @store, @store)
  for job in @roster.jobs(id) { @running[job].note_replaced(@store, id, heir) }
}

fn FileSystem.note_change(edit self, job: Job, id: FileId) {
  claim grew(old @store, @store)
  claim if (old self).has_room_for(job) { @has_room_for(job) }
  claim if (old self).has_recorded_all(job) { @has_recorded_all(job) }
  claim view(@store).nodes[Int(id)].latest == view(old @store).nodes[Int(id)].latest

  @running[job.number].note_change(edit @store, id)
}

// Records a write that owes nothing to what the file held before.
fn FileSystem.start_chain(edit self, job: Job, id: FileId) {
  proved require @has_room_for(job)
  claim rules.keeps_ancestry(old @store, @store) and @has_recorded_all(job)

  replaced = @store.get(id).latest
  @chains_started += 1
  chain_number = @chains_started
  @store.update(id, (edit file) => {
    file.latest = none
    file.chain_number = chain_number
    file.generation += 1
  })

  proof soundness.changing_file(old @store, @store, id)
  proof still_running(@running, old @store, @store)

  // The old chain is let go last, or the file would be forgotten along with it.
  @record_write(job, id, is_overwrite: false)
  if replaced is some(write) { @let_go(write) }
}

fn FileSystem.record_write(edit self, job: Job, id: FileId, is_overwrite: Bool) {
  proved require @has_room_for(job), jobs.can_write(@store, id)
  claim grew(old @store, @store) and @has_recorded_all(job)
  claim every other: u32 {
    loose_pins(@running, @store, other) == loose_pins(old @running, old @store, other)
  }

  @running[job.number].record_write(edit @store, id, is_overwrite)
}
