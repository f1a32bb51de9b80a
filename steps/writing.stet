// The steps of `save`, `append` and `write_at`.

part of lineage

// Where a write puts its bytes.
type Placement = whole | end | at(Size)

// What has the name that's written to. A new file is created unless that's a present one.
type Target = present(FileId) | deleted(FileId) | unused

// What a write does to a file's bytes. An overwrite alters one that was there, and isn't a `save`.
type Effect = same_bytes | overwrite | other_change

// What a write adds to the ancestry.
type Recording = new_chain | next_in_chain | nothing

// All that's decided about a write before anything is changed.
data Plan {
  target: Target,
  contents: Contents,
  offset: Size,
  new_size: Size,
  effect: Effect,
  recording: Recording,
}

fn FileSystem.write(edit self, job: Job, name: Str, placement: Placement, bytes: [u8]) {
  claim if fails { identical(self, old self) }
  claim rules.keeps_ancestry(old @store, @store)
  claim if succeeds { @has_recorded_all(job) }

  writer = @running.get(job.number) else fail Problem.job_finished
  plan = @plan_write(writer, name, placement, bytes)
  records = plan.records_for_file(name) + plan.records_for_ancestry(writer)
  if not @store.has_room(records, plan.blocks()) { fail Problem.disk_full }

  // The contents go first, since the records may need the blocks that they give up.
  id = @store_bytes(plan, name, bytes)
  @record_plan(job, id, plan)
}

fn FileSystem.plan_write(
  self,
  writer: RunningJob,
  name: Str,
  placement: Placement,
  bytes: [u8],
) -> Plan fails Problem {
  target = @target_named(name)
  contents = if target is :present(id) { @store.get(id).contents } else { Contents {} }
  (offset, new_size) = placement.offset_and_size(contents.size, bytes.size)
  effect: Effect = if target is not :present(_) {
    :other_change
  } else if new_size == contents.size and contents.holds(@store.disk, offset, bytes) {
    :same_bytes
  } else if placement is not :whole and contents.is_altered_by(@store.disk, offset, bytes) {
    :overwrite
  } else {
    :other_change
  }

  recording: Recording = match target {
    :present(id) if placement is not :whole => {
      if writer.has_news_for(@store, id, effect is :overwrite) { :next_in_chain } else { :nothing }
    }
    else => :new_chain
  }

  Plan { target, contents, offset, new_size, effect, recording }
}

fn FileSystem.target_named(self, name: Str) -> Target {
  id = @directory.get(name) else return :unused
  if @store.get(id).is_deleted() { :deleted(id) } else { :present(id) }
}

// Returns where a write of `count` bytes begins, and the size of the file after it.
fn Placement.offset_and_size(self, old_size: Size, count: Size) -> (Size, Size) {
  offset = match self {
    :whole => return (0, count)
    :end => old_size
    :at(chosen) => chosen
  }

  (offset, max(old_size, Size.of(offset + count) else fail Problem.disk_full))
}

fn Plan.records_for_file(self, name: Str) -> Int {
  if @target is :present(_) { 0 } else { 1 + names.records_for(name) }
}

fn Plan.records_for_ancestry(self, writer: RunningJob) -> Int {
  if @recording is :nothing { 0 } else { writer.records_for_write() }
}

// How many more blocks of contents the file takes, which is negative if it shrinks.
fn Plan.blocks(self) -> Int { blocks_for(@new_size) - blocks_for(@contents.size) }

// Stores the new contents, in a new file if need be, and returns the file.
fn FileSystem.store_bytes(edit self, plan: Plan, name: Str, bytes: [u8]) -> FileId {
  spec for_file = plan.records_for_file(name)

  proved require @store.has_room(for_file, plan.blocks())
  claim @store.room() == (old @store).room() - for_file - plan.blocks() * slots_per_block
  claim grew(old @store, @store)

  var contents = plan.contents
  @store.resize(edit contents, plan.new_size)
  @store.write(contents, plan.offset, bytes)
  id = if plan.target is :present(present) { present } else { @create(name) }
  @set_contents(id, contents)
  id
}

// Tells the ancestry what the write has done.
fn FileSystem.record_plan(edit self, job: Job, id: FileId, plan: Plan) {
  proved require match plan.recording {
    :new_chain => @has_room_for(job)
    :next_in_chain =>
      @has_room_for(job) and plan.target is :present(_) and view(@store).nodes[Int(id)].latest != 0
    :nothing => @has_recorded_all(job)
  }

  claim rules.keeps_ancestry(old @store, @store) and @has_recorded_all(job)

  @note_output(job, id)

  // If a deleted source had the name, it keeps its own records.
  if plan.target is :deleted(source) { @displace(source, id) }
  if plan.effect is not :same_bytes { @note_change(job, id) }
  match plan.recording {
    :new_chain => @start_chain(job, id)
    :next_in_chain => @record_write(job, id, plan.effect is :overwrite)
    :nothing => {}
  }
}

fn FileSystem.create(edit self, name: Str) -> FileId {
  proved require @store.room() >= 1 + names.records_for(name)
  claim @store.room() == (old @store).room() - 1 - names.records_for(name)
  claim grew(old @store, @store)

  stored_name = names.add(edit @store, name)
  proof soundness.changing_names(old @store, @store)
  spec named = @store
  id = @store.add(File { name: stored_name })
  proof soundness.changing_file(named, @store, id)
  proof still_running(@running, old @store, @store)
  @directory[name] = id
  @recorded_files += 1
  id
}

fn FileSystem.set_contents(edit self, id: FileId, contents: Contents) {
  claim view(@store) == view(old @store) and @store.room() == (old @store).room()

  @store.update(id, (edit file) => { file.contents = contents })
}

fn FileSystem.note_output(edit self, job: Job, id: FileId) {
  claim view(@store) == View { ..view(old @store), marks: view(@store).marks }
  claim @store.room() == (old @store).room()
  claim if (old self).has_room_for(job) { @has_room_for(job) }
  claim if (old self).has_recorded_all(job) { @has_recorded_all(job) }

  @running[job.number].note_output(edit @store, id)
  @roster.note_use(job.number, id)
}

// A file is losing its name to another, its heir, which counts as a change. The heir's generations
// go on from its last, so that the two can be told apart.
fn FileSystem.displace(edit self, id: FileId, heir: FileId) {
  claim grew(old @store, @store) and @store.room() == (old @store).room()

  last = @store.get(id).last_generation()
  @store.update(heir, (edit it) => { it.inherited_generations += last })
  prove view(@store) == view(old @store)
  staleness.note_change(edit @store, id, heir)
  proof still_running(@running, old @store, @store)
  for job in @roster.jobs(id) { @running[job].note_replaced(@store, id, heir) }
}

fn FileSystem.note_change(edit self, job: Job, id: FileId) {
  claim grew(old @store, @store)
  claim if (old self).has_room_for(job) { @has_room_for(job) }
  claim if (old self).has_recorded_all(job) { @has_recorded_all(job) }
  claim view(@store).nodes[Int(id)].latest == view(old @store).nodes[Int(id)].latest

  @running[job.number].note_change(edit @store, id)
}

// Records a write that owes nothing to what the file held before.
fn FileSystem.start_chain(edit self, job: Job, id: FileId) {
  proved require @has_room_for(job)
  claim rules.keeps_ancestry(old @store, @store) and @has_recorded_all(job)

  replaced = @store.get(id).latest
  @chains_started += 1
  chain_number = @chains_started
  @store.update(id, (edit file) => {
    file.latest = none
    file.chain_number = chain_number
    file.generation += 1
  })

  proof soundness.changing_file(old @store, @store, id)
  proof still_running(@running, old @store, @store)

  // The old chain is let go last, or the file would be forgotten along with it.
  @record_write(job, id, is_overwrite: false)
  if replaced is some(write) { @let_go(write) }
}

fn FileSystem.record_write(edit self, job: Job, id: FileId, is_overwrite: Bool) {
  proved require @has_room_for(job), jobs.can_write(@store, id)
  claim grew(old @store, @store) and @has_recorded_all(job)
  claim every other: u32 {
    loose_pins(@running, @store, other) == loose_pins(old @running, old @store, other)
  }

  @running[job.number].record_write(edit @store, id, is_overwrite)
}
