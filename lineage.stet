// A simulated file system whose files know their sources.
//
// Files are read and written by jobs. A call that fails changes nothing.

pub module

import ./ancestry/layout { File, FileId }
import ./storage/contents { Contents, blocks_for }
import ./storage/disk
import ./storage/names
import ./storage/records { Store }

// The size of a disk, in blocks of 512 bytes.
pub type Capacity = disk.Capacity

pub type Problem = missing(Text) | job_finished | disk_full

Problem is Shown {
  fn text(self) -> Text {
    match self {
      :missing(name) => "there's no file named {name}"
      :job_finished => "the job has already finished"
      :disk_full => "the disk is full"
    }
  }
}

// One run of a program. Use it only with the file system that started it.
pub type Job { number: Int }

Job is Equal

pub data Details { size: Size }

// `records` counts every kind: those for files, for names and for ancestry.
pub data Usage { used_blocks: Size, free_blocks: Size, records: Size }

pub type FileSystem {
  store: Store,
  directory: Map<Text, FileId> = Map(),
  running: Set<Int> = Set(),
  jobs_started: Int = 0,
}

// Where a write puts its bytes.
type Placement = whole | end | at(Size)

// A disk takes memory only as it fills. The default is the largest that can be addressed, 256 GiB.
pub fn FileSystem.new(capacity: Capacity = disk.max_blocks) -> FileSystem {
  FileSystem { store: Store.new(capacity) }
}

pub fn FileSystem.start(edit self, _name: Str) -> Job {
  @jobs_started += 1
  @running.add(@jobs_started)
  Job { number: @jobs_started }
}

pub fn FileSystem.finish(edit self, job: Job) fails Problem {
  if not @running.swap_remove(job.number) { fail :job_finished }
}

// Reads a whole file.
pub fn FileSystem.read(edit self, job: Job, name: Str) -> List<u8> fails Problem {
  @read_at(job, name, 0, disk.max_blocks * disk.block_size)
}

// Reads part of a file, and returns fewer bytes if the file ends first.
pub fn FileSystem.read_at(edit self, job: Job, name: Str, offset: Size, size: Size) -> List<u8>
    fails Problem {
  if not @running.has(job.number) { fail :job_finished }
  contents = @store.get(@find(name)).contents
  start = min(offset, contents.size)
  contents.read(@store.disk, start, min(size, contents.size - start))
}

// Creates a file, or replaces all that it holds.
pub fn FileSystem.save(edit self, job: Job, name: Str, bytes: [u8]) fails Problem {
  @write(job, name, :whole, bytes)
}

// Adds to the end of a file, which is created if it's missing.
pub fn FileSystem.append(edit self, job: Job, name: Str, bytes: [u8]) fails Problem {
  @write(job, name, :end, bytes)
}

// Overwrites part of a file, which is created if it's missing, and padded with zeros if it ends
// before the offset.
pub fn FileSystem.write_at(edit self, job: Job, name: Str, offset: Size, bytes: [u8])
    fails Problem {
  @write(job, name, :at(offset), bytes)
}

fn FileSystem.write(edit self, job: Job, name: Str, placement: Placement, bytes: [u8]) {
  if not @running.has(job.number) { fail Problem.job_finished }
  known = @directory.get(name).map(id => id)
  var contents = if known is some(id) { @store.get(id).contents } else { Contents {} }
  (offset, size) = placement.offset_and_size(contents.size, bytes.size)

  records = if known is none { 1 + names.records_for(name) } else { 0 }
  blocks = blocks_for(size) - blocks_for(contents.size)
  if not @store.has_room(records, blocks) { fail Problem.disk_full }

  // The contents go first, since the records may need the blocks that they give up.
  contents.resize(edit @store.disk, size)
  contents.write(edit @store.disk, offset, bytes)
  id = known else @create(name)
  @store.update(id, (edit file) => { file.contents = contents })
}

// Returns where a write of `count` bytes begins, and the size of the file after it.
fn Placement.offset_and_size(self, old_size: Size, count: Size) -> (Size, Size) {
  offset = match self {
    :whole => return (0, count)
    :end => old_size
    :at(chosen) => chosen
  }

  (offset, max(old_size, Size.of(offset + count) else fail Problem.disk_full))
}

fn FileSystem.create(edit self, name: Str) -> FileId {
  stored_name = names.add(edit @store, name)
  id = @store.add(File { name: stored_name })
  @directory[name] = id
  id
}

// Gives a file another name. Any file that had that name is deleted.
pub fn FileSystem.rename(edit self, from: Str, to: Str) fails Problem {
  id = @find(from)
  if from == to { return }
  more_records = names.records_for(to) - names.records_for(from)
  if not @store.has_room(max(more_records, 0), 0) { fail :disk_full }

  if @directory.has(to) { @remove(to) }
  names.remove(edit @store, @store.get(id).name)
  stored_name = names.add(edit @store, to)
  @store.update(id, (edit file) => { file.name = stored_name })
  @directory.swap_remove(from)
  @directory[to] = id
}

pub fn FileSystem.remove(edit self, name: Str) fails Problem {
  id = @find(name)
  var file = @store.get(id)
  file.contents.resize(edit @store.disk, 0)
  names.remove(edit @store, file.name)
  @store.remove(id)
  @directory.swap_remove(name)
}

// The names of all files, sorted.
pub fn FileSystem.names(self) -> List<Text> { @directory.keys().sorted() }

pub fn FileSystem.details(self, name: Str) -> Details fails Problem {
  Details { size: @store.get(@find(name)).contents.size }
}

pub fn FileSystem.usage(self) -> Usage {
  Usage {
    used_blocks: @store.disk.used_blocks,
    free_blocks: @store.disk.free_blocks(),
    records: @store.record_count,
  }
}

fn FileSystem.find(self, name: Str) -> FileId fails Problem {
  @directory.get(name) else fail :missing(name)
}
