// A plain version of the file system, written from SPEC.md and NOTES.md. It keeps every read and
// write for ever, and works out each answer from scratch. It shares no code with the real one.
//
// Files, jobs, reads and writes are known by their positions in the lists.

// A blind overwrite alters a byte that was there, and its job hadn't read the file.
pub data Change { job: Int, is_blind_overwrite: Bool }

// The file that took another's name, with its changes and the jobs that had written it by then.
pub data Takeover { heir: Int, changes_seen: Int, writers: List<Int> }

// `writes` has those that made the present contents. `version` counts the writes that changed
// either the bytes or the ancestry.
pub data File {
  name: Text,
  bytes: List<u8> = [],
  is_deleted: Bool = true,
  takeover: Takeover? = none,
  generation: Int = 0,
  version: Int = 0,
  changes: List<Change> = [],
  writes: List<Int> = [],
}

// `used_reads` are those that came before the job's last write.
pub data Job {
  name: Text,
  reads: List<Int> = [],
  used_reads: List<Int> = [],
  is_running: Bool = true,
}

// A read is a repeat if its job has already read that version of the file.
pub data Read {
  job: Int,
  file: Int,
  generation: Int,
  version: Int,
  changes_seen: Int,
  writes: List<Int>,
  is_repeat: Bool,
}

// `carries_over` is for a write that starts a generation with the bytes of the one before. A write
// is a repeat if it tells the file's ancestry nothing new.
pub data Write {
  job: Int,
  file: Int,
  generation: Int,
  changes_seen: Int,
  reads: List<Int>,
  carries_over: Bool,
  is_repeat: Bool,
}

pub data Model {
  files: List<File> = [],
  jobs: List<Job> = [],
  reads: List<Read> = [],
  writes: List<Write> = [],
}

const no_job = -1

pub fn Model.find(self, name: Str) -> Int? {
  @files.find_where(file => file.name == name and not file.is_deleted)
}

// The file that has a name, or that last had it and is still remembered.
pub fn Model.holder(self, name: Str) -> Int? {
  kept = @kept_files()
  kept.keys()
    .first_where(at => @files[at].name == name and @files[at].takeover is none)
    .map(at => at)
}

pub fn Model.read(edit self, job: Int, at: Int) {
  file = @files[at]
  earlier = @jobs[job].reads.map(read => (@reads[read].file, @reads[read].version))
  @jobs[job].reads.push(@reads.size)
  @reads.push(Read {
    job,
    file: at,
    generation: file.generation,
    version: file.version,
    changes_seen: file.changes.size,
    writes: file.writes,
    is_repeat: earlier.has((at, file.version)),
  })
}

// Gives a file the bytes that it has after a write.
pub fn Model.write(edit self, job: Int, name: Str, bytes: [u8], is_save: Bool) {
  at = @find(name) else @create(job, name)
  starts_over = is_save or @files[at].is_deleted
  sources = @jobs[job].reads.map(read => (@reads[read].file, @reads[read].generation))
  would_loop = @generations_from(sources).has((at, @files[at].generation))
  is_in_place = @is_update(@jobs[job].reads, at)
  is_blind_overwrite = not is_in_place and not bytes.starts_with(@files[at].bytes)
  spoils_update = is_blind_overwrite and @is_fresh_update(at)
  is_repeat = not starts_over and not @has_news(job, at) and not spoils_update

  @jobs[job].used_reads = @jobs[job].reads
  edit file = @files[at]
  if file.bytes != bytes or not is_repeat { file.version += 1 }
  if file.is_deleted or file.bytes != bytes {
    file.changes.push(Change { job, is_blind_overwrite })
  }

  if starts_over or would_loop { file.generation += 1 }
  if starts_over { file.writes.clear() }
  file.bytes = copy bytes
  file.is_deleted = false
  file.writes.push(@writes.size)
  @writes.push(Write {
    job,
    file: at,
    generation: file.generation,
    changes_seen: file.changes.size,
    reads: @jobs[job].reads,
    carries_over: would_loop and not starts_over,
    is_repeat,
  })
}

fn Model.create(edit self, job: Int, name: Str) -> Int {
  var file = File { name }
  if @holder(name) is some(deleted) {
    file.generation = @files[deleted].generation
    @displace(deleted, Takeover { heir: @files.size, changes_seen: 0, writers: [job] })
  }

  @files.push(file)
  @files.size - 1
}

// If writing a file after this read updates it in place, returns how many changes it had when the
// update began. That's at the read, or else when it took the name of the file that was read.
fn Model.update_start(self, read: Read, at: Int) -> Int? {
  if read.file == at { return read.changes_seen }
  takeover = try @files[read.file].takeover
  is_only_change = @files[read.file].changes.size == read.changes_seen + 1
  if takeover.heir == at and takeover.writers.has(read.job) and is_only_change {
    takeover.changes_seen
  } else {
    none
  }
}

fn Model.is_update(self, reads: [Int], at: Int) -> Bool {
  reads.any(read => @update_start(@reads[read], at) is not none)
}

// Whether a file was updated in place, and isn't stale.
fn Model.is_fresh_update(self, at: Int) -> Bool {
  reads = @files[at].writes.flat_map(write => @writes[write].reads)
  @is_update(reads, at) and not @is_stale(at)
}

// Whether a job has a source that a file lacks, or makes it stale by working from its old contents.
fn Model.has_news(self, job: Int, at: Int) -> Bool {
  file = @files[at]
  known = file.writes.flat_map(write => @writes[write].reads)
  @jobs[job].reads.any(number => {
    read = @reads[number]
    is_overtaken =
      @update_start(read, at) is some(start) and file.changes[start..].any(it => it.job != job)
    (not read.is_repeat and not known.has(number)) or (is_overtaken and not @is_stale(at))
  })
}

pub fn Model.remove(edit self, at: Int) {
  @files[at].is_deleted = true
  @files[at].bytes.clear()
  @files[at].writes.clear()
}

pub fn Model.withdraw(edit self, at: Int) -> List<Text> {
  var names = @made_from(at)
  if not @files[at].is_deleted { names.push(@files[at].name) }
  sample = @one_with(at)
  for job in 0..@jobs.size {
    if @leads_to(@jobs[job].reads, sample) { @jobs[job].is_running = false }
  }

  for file in names.filter_map(name => @find(name)) { @remove(file) }
  names.sorted()
}

// Another file is taking this one's name.
fn Model.displace(edit self, at: Int, takeover: Takeover) {
  @remove(at)
  @files[at].takeover = takeover
  @files[at].changes.push(Change { job: no_job, is_blind_overwrite: false })
}

pub fn Model.rename(edit self, at: Int, to: Str) {
  if @holder(to) is some(other) and other != at {
    @raise_generations(at, @files[other].generation)
    writers = @writes.filter(write => write.file == at).map(write => write.job)
    @displace(other, Takeover { heir: at, changes_seen: @files[at].changes.size, writers })
  }

  @files[at].name = to
}

fn Model.raise_generations(edit self, at: Int, amount: Int) {
  @files[at].generation += amount
  for edit read in @reads {
    if read.file == at { read.generation += amount }
  }

  for edit write in @writes {
    if write.file == at { write.generation += amount }
  }
}

// These writes, and all that they descend from, each with how many reads away it is.
pub fn Model.ancestors(self, writes: [Int]) -> Map<Int, Int> {
  var found = Map.of(writes, write => (write, 0)), done = 0
  while done < found.size {
    distance = found.value_at(done) + 1
    for read in @writes[found.key_at(done)].reads {
      for write in @reads[read].writes { _ = found.get_or_insert(write, distance) }
    }

    done += 1
  }

  found
}

// A file, the files that it was made from, those that their present contents were made from, and so
// on. A file that has a deleted one's name stands in for it.
pub fn Model.inputs_of(self, at: Int) -> Set<Int> {
  var found = Set.of([at]), done = 0
  while done < found.size {
    for write, _ in @ancestors(@files[found.key_at(done)].writes) {
      source = @writes[write].file
      found.add(@find(@files[source].name) else source)
    }

    done += 1
  }

  found
}

// A file, each that it replaced by an update in place that a present file descends from, and so on.
fn Model.one_with(self, at: Int) -> Set<Int> {
  writes = @ancestors(@files.flat_map(file => file.writes)).keys().map(write => @writes[write])
  var found = Set.of([at]), done = 0
  while done < found.size {
    heir = found.key_at(done)
    for read in writes.filter(write => write.file == heir).flat_map(write => write.reads) {
      if @update_start(@reads[read], heir) is not none { found.add(@reads[read].file) }
    }

    done += 1
  }

  found
}

// Whether a write from these reads would have any of these files among its sources.
fn Model.leads_to(self, reads: [Int], files: Set<Int>) -> Bool {
  @ancestors(reads.flat_map(read => @reads[read].writes))
    .any((write, _) => files.has(@writes[write].file))
}

// The names of the other present files that have this one among their sources.
pub fn Model.made_from(self, at: Int) -> List<Text> {
  sample = @one_with(at)
  var made = List<Text>()
  for other, file in @files {
    reads = @ancestors(file.writes).keys().flat_map(write => @writes[write].reads)
    if other != at and reads.any(read => sample.has(@reads[read].file)) { made.push(file.name) }
  }

  made.sorted()
}

pub fn Model.has_changed(self, read: Read) -> Bool {
  @files[read.file].changes.size > read.changes_seen
}

pub fn Model.is_stale(self, at: Int) -> Bool {
  @ancestors(@files[at].writes).any((number, _) => {
    write = @writes[number]
    write.reads.any(read => @spoils(@reads[read], write))
  })
}

// Any change to a source counts, except that a file isn't spoiled by updates in place that each saw
// the one before, or by what's added to its end afterwards.
fn Model.spoils(self, read: Read, write: Write) -> Bool {
  start = @update_start(read, write.file) else return @has_changed(read)
  changes = @files[write.file].changes
  changes[start..].any(it => it.is_blind_overwrite)
    or changes[start..max(start, write.changes_seen)].any(it => it.job != write.job)
}

// The writes that a surviving file, or something that a running job has read, descends from.
fn Model.kept_writes(self) -> List<Int> {
  open_reads = @jobs.filter(job => job.is_running).flat_map(job => job.reads)
  roots = @files.flat_map(file => file.writes) + open_reads.flat_map(read => @reads[read].writes)
  @ancestors(roots).keys()
}

pub fn Model.kept_files(self) -> Set<Int> {
  Set.of(@kept_writes().map(write => @writes[write].file))
}

// There's a record for each file, read and write that's kept, apart from repeats. The names of
// those files, and of the jobs behind those reads, take one for every 59 bytes.
pub fn Model.record_count(self) -> Int {
  writes = @kept_writes().map(write => @writes[write])
  of_running = @jobs.filter(job => job.is_running).flat_map(job => job.used_reads)
  reads = Set.of(writes.flat_map(write => write.reads) + of_running).map(read => @reads[read])
  files = @kept_files().map(at => @files[at].name)
  jobs = Set.of(reads.map(read => read.job)).map(job => @jobs[job].name)
  files.size
    + writes.count(write => not write.is_repeat)
    + reads.count(read => not read.is_repeat)
    + (files + jobs).sum(name => name.size.ceil_div(59))
}

// The ancestry as people see it: each generation of a file, with those that it was made from.
pub fn Model.generation_links(self) -> Set<((Int, Int), (Int, Int))> {
  var links = Set<((Int, Int), (Int, Int))>()
  for number in @kept_writes() {
    write = @writes[number]
    made = (write.file, write.generation)
    for read in write.reads {
      links.add((made, (@reads[read].file, @reads[read].generation)))
    }

    if write.carries_over { links.add((made, (write.file, write.generation - 1))) }
  }

  links
}

// These generations, and all that they were made from.
pub fn Model.generations_from(self, starts: [(Int, Int)]) -> Set<(Int, Int)> {
  links = @generation_links()
  var found = Set.of(starts), done = 0
  while done < found.size {
    for (made, source) in links {
      if made == found.key_at(done) { found.add(source) }
    }

    done += 1
  }

  found
}

// Whether any generations are left after repeatedly setting aside those that have no sources.
pub fn Model.has_loop(self) -> Bool {
  var links = @generation_links()
  loop {
    made = Set.of(links.map(link => link.0))
    rest = links.filter(link => made.has(link.1))
    if rest.size == links.size { return not rest.is_empty() }
    links = rest
  }
}
