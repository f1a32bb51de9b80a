// A simulated file system whose files know their sources.
//
// Files are read and written by jobs. Whatever a job has read becomes a source of each file that it
// writes afterwards. A call that fails changes nothing.
//
// This file has every public call. Their private steps, and the terms of their claims, are in
// steps/.

pub module

part steps/deleting, steps/lookup, steps/terms, steps/withdrawing, steps/writing

import ./ancestry/entries { are_unused }
import ./ancestry/freshness { Freshness }
import ./ancestry/jobs { RunningJob, are_running, loose_pins, still_running }
import ./ancestry/layout { EntryId, File, FileId }
import ./ancestry/predecessors
import ./ancestry/proofs/soundness { grew, has_deleted, has_same_files, is_sound, shrank }
import ./ancestry/proofs/view { View, view }
import ./ancestry/redo
import ./ancestry/roster { Roster }
import ./ancestry/rules
import ./ancestry/sources { are_right }
import ./ancestry/staleness
import ./image/format { Image, is_intact }
import ./image/opening
import ./image/taking
import ./storage/contents { Contents, blocks_for }
import ./storage/disk
import ./storage/names
import ./storage/records { Store, slots_per_block }

// The size of a disk, in blocks of 512 bytes.
pub type Capacity = disk.Capacity

pub type Source = sources.Source

pub type Problem = missing(Text) | job_finished | disk_full | bad_image

Problem is Shown {
  fn text(self) -> Text {
    match self {
      :missing(name) => "there's no file named {name}"
      :job_finished => "the job has already finished"
      :disk_full => "the disk is full"
      :bad_image => "the image is bad: it's damaged, in a later format, or not an image at all"
    }
  }
}

// One run of a program. Use it only with the file system that started it.
pub type Job { number: Int }

Job is Equal

// A file's first generation is 1. A new one starts with each `save`, and whenever writing more to
// the present one would make it its own ancestor. When a file takes another's name, all its numbers
// are raised by that file's last.
pub data Details { size: Size, generation: Size }

pub data Usage {
  used_blocks: Size,
  free_blocks: Size,

  // Records of every kind: for files, for names and for ancestry.
  records: Size,

  // The files that have records, including the deleted ones that something still descends from.
  recorded_files: Size,
}

pub type FileSystem {
  store: Store,

  // A deleted file stays here while its records are kept, until its name is used again.
  directory: Map<Text, FileId> = Map(),
  running: Map<Int, RunningJob> = Map(),
  roster: Roster = Roster.new(),
  recorded_files: Size = 0,
  jobs_started: Int = 0,
  chains_started: u64 = 0,
}
  // The rules in ancestry/rules.stet hold after any calls: there's no loop, the marks of staleness
  // are right, and no record is freed while an entry, a file or a running job still leads to it.
  claim is_sound(@store) and are_running(@running, @store)

  // A call that's refused changes nothing.
  claim every pub method {
    if fails { identical(self, old self) }
  }

  // No call, not even a rename or a removal, changes what a kept entry was made from.
  claim every pub method { rules.keeps_ancestry(old @store, @store) }

// A disk takes memory only as it fills. The default is the largest that can be addressed, 256 GiB.
pub fn FileSystem.new(capacity: Capacity = disk.max_blocks) -> FileSystem {
  store = Store.new(capacity)
  proof soundness.starting(store)
  FileSystem { store }
}

// Opens what `image` returned, as a new file system. It has the capacity that it had then, unless
// another is given, and refuses every job that had been started as finished.
pub fn FileSystem.open(image: [u8], capacity: Capacity? = none) -> FileSystem fails Problem {
  claim if not is_intact(image) { fails :bad_image }

  saved = Image.decode(image) else fail :bad_image
  (store, directory) = opening.rebuild(saved, capacity else saved.capacity) catch refusal {
    // A real image always fits its own capacity.
    fail if refusal is :disk_full and capacity is not none { :disk_full } else { :bad_image }
  }

  FileSystem {
    store,
    directory,
    recorded_files: saved.files.size,
    jobs_started: saved.jobs_started,
    chains_started: u64(saved.files.size),
  }
}

// The whole file system as bytes, for `FileSystem.open`. Running jobs count as finished in the
// image, and go on running here.
pub fn FileSystem.image(self) -> List<u8> {
  claim is_intact(result)

  taking.image_of(@store, @directory, @jobs_started).encode()
}

// Starts a job. Any number may be running at once, and they may have the same name.
pub fn FileSystem.start(edit self, name: Str) -> Job {
  @jobs_started += 1
  @running[@jobs_started] = RunningJob.new(name)
  @roster.start(@jobs_started)
  Job { number: @jobs_started }
}

// Ends a job. Until then, the records of all that it has read are kept, in case it writes again.
pub fn FileSystem.finish(edit self, job: Job) fails Problem {
  claim succeeds == (old @running).has(job.number) and @has_only_freed(old self)
  claim every number: Int {
    @running.has(number) == ((old @running).has(number) and number != job.number)
  }

  running = @running.swap_remove(job.number) else fail :job_finished
  @roster.finish(job.number, () => running.files())
  var forgotten = List<FileId>()
  running.finish(edit @store, edit forgotten)
  proof still_running(@running, old @store, @store)
  @forget(forgotten)
}

// Reads a whole file.
pub fn FileSystem.read(edit self, job: Job, name: Str) -> List<u8> fails Problem {
  @read_at(job, name, 0, disk.max_blocks * disk.block_size)
}

// Reads part of a file, and returns fewer bytes if the file ends first.
pub fn FileSystem.read_at(edit self, job: Job, name: Str, offset: Size, size: Size) -> List<u8>
    fails Problem {
  // Whatever the offset and the size, the job has now read the file. That takes no records.
  claim if succeeds { @has_read(job, name) }
  claim @store.record_count == old @store.record_count

  // Reading the same thing again changes nothing at all, whatever else the job has read meanwhile.
  claim if (old self).has_read(job, name) { succeeds and identical(@store, old @store) }
  claim if (old self).has_read(job, name) {
    identical(@running.get(job.number), (old @running).get(job.number))
  }

  claim every other: Text {
    if (old self).has_read(job, other) { @has_read(job, other) }
  }

  if not @running.has(job.number) { fail :job_finished }
  id = @present_file(name)
  @running[job.number].note_read(edit @store, id)
  @roster.note_use(job.number, id)
  contents = @store.get(id).contents
  start = min(offset, contents.size)
  contents.read(@store.disk, start, min(size, contents.size - start))
}

// Creates a file, or replaces all that it holds. Its sources are then just what this job has read.
pub fn FileSystem.save(edit self, job: Job, name: Str, bytes: [u8]) fails Problem {
  @write(job, name, :whole, bytes)
}

// Adds to the end of a file, which is created if it's missing. It keeps the sources that it had.
pub fn FileSystem.append(edit self, job: Job, name: Str, bytes: [u8]) fails Problem {
  @write(job, name, :end, bytes)
}

// Overwrites part of a file, which is created if it's missing, and padded with zeros if it ends
// before the offset. It keeps the sources that it had.
pub fn FileSystem.write_at(edit self, job: Job, name: Str, offset: Size, bytes: [u8])
    fails Problem {
  @write(job, name, :at(offset), bytes)
}

// Gives a file another name. Any file that had that name is deleted, and counts as changed. The
// renamed file's generation numbers are all raised by that file's last.
pub fn FileSystem.rename(edit self, from: Str, to: Str) fails Problem {
  claim if succeeds { @directory.get(to) == (old @directory).get(from) }

  // Onto a new name, it changes nothing in any ancestry, and makes nothing stale or fresh.
  claim if not (old @directory).has(to) { view(@store) == view(old @store) }

  id = @present_file(from)
  if from == to { return }
  old_name = @store.get(id).name
  more_records = names.records_for(to) - names.records_in(@store, old_name)
  if not @store.has_room(max(more_records, 0), 0) { fail :disk_full }

  names.remove(edit @store, old_name)
  stored_name = names.add(edit @store, to)
  proof soundness.changing_names(old @store, @store)
  spec named = @store
  @store.update(id, (edit file) => { file.name = stored_name })
  prove view(@store) == view(named)

  if @directory.swap_remove(to) is some(displaced) {
    @displace(displaced, id)
    @delete(displaced)
  }

  @directory.swap_remove(from)
  @directory[to] = id
}

// Deletes a file and frees its contents. Its records stay while anything made from it survives.
// This makes nothing stale, until another file takes the name.
pub fn FileSystem.remove(edit self, name: Str) fails Problem { @delete(@present_file(name)) }

// The names of all files, sorted.
pub fn FileSystem.names(self) -> List<Text> {
  var live = List<Text>()
  for name, id in @directory {
    if not @store.get(id).is_deleted() { live.push(name) }
  }

  live.sorted()
}

pub fn FileSystem.details(self, name: Str) -> Details fails Problem {
  file = @store.get(@present_file(name))
  Details { size: file.contents.size, generation: file.last_generation() }
}

pub fn FileSystem.usage(self) -> Usage {
  Usage {
    used_blocks: @store.disk.used_blocks,
    free_blocks: @store.disk.free_blocks(),
    records: @store.record_count,
    recorded_files: @recorded_files,
  }
}

// Where a file came from: its sources, direct and indirect, nearest first. A source is listed once
// for each job that read it, and again if a job read it both before and after it was written.
pub fn FileSystem.sources(self, name: Str) -> List<Source> fails Problem {
  sources.behind(@store, @latest_write(name))
}

// Whether any of a file's sources, direct or indirect, has changed since it was read. The one
// exception is an update in place, where a job reads a file and then writes either that file or one
// that takes its name.
pub fn FileSystem.is_stale(self, name: Str) -> Bool fails Problem {
  // The answer is that of a plain walk through the file's whole ancestry.
  claim if @directory.get(name) is some(id) and @store.find(id)?.latest is some(write) {
    succeeds and result == rules.spoils(@store, write, id)
  } else {
    fails :missing(_)
  }

  proof if @directory.get(name) is some(id) { soundness.latest_write(@store, id) }
  staleness.is_stale(@store, @latest_write(name))
}

// What needs redoing: every stale file, each after the stale files that it was made from. Where
// files feed each other in a circle, each comes after those whose present contents it was made
// from.
pub fn FileSystem.needs_redoing(self) -> List<Text> {
  var stale = List<(Str, EntryId)>()
  for name, id in @directory {
    write = @store.get(id).latest else continue
    if staleness.is_stale(@store, write) { stale.push((name, write)) }
  }

  order = redo.order(@store, stale.map(file => file.1), id => @present_write(id))
  order.map(at => Text(stale[at].0))
}

// What was made from a file, or from a deleted source that still holds its name: the names, sorted,
// of the other files that have any generation of it among their sources, direct or indirect. It
// counts as one with each file that it replaced by an update in place, and so on backward, so long
// as a present file descends from that update.
pub fn FileSystem.made_from(self, name: Str) -> List<Text> fails Problem {
  claim if @directory.has(name) { succeeds and result.is_sorted() } else { fails :missing(_) }
  claim if succeeds {
    source = @directory[name]
    every other: Text {
      result.has(other) == @is_result_of(other, source, @one_with(source))
    }
  }

  source = @present_or_deleted_file(name)
  var answers = Map<EntryId, Bool>()
  @results_of(source, @one_with(source), edit answers).sorted()
}

// Removes a file, unless it's a deleted source, and all that `made_from` lists, and returns their
// names, sorted. It also finishes each job whose next write would have had the file among its
// sources. As with `remove`, a result keeps its records while a remaining file or a running job
// descends from its earlier, clean contents.
pub fn FileSystem.withdraw(edit self, name: Str) -> List<Text> fails Problem {
  claim if (old @directory).has(name) { succeeds and result.is_sorted() } else { fails :missing(_) }
  claim if succeeds {
    source = (old @directory)[name]
    sample = (old self).one_with(source)
    every other: Text {
      result.has(other)
        == ((other == name and (old self).is_present(name))
          or (old self).is_result_of(other, source, sample))
    }
  }

  // The files that it names are gone, and each other is still there, as stale or fresh as it was.
  claim if succeeds { @has_removed(old self, result) }

  // A job goes on just if nothing that it has read is the sample, or was made from it.
  claim if succeeds {
    sample = (old self).one_with((old @directory)[name])
    every number, job in old @running {
      @running.has(number) == not job.is_made_from(old @store, sample)
    }
  }

  source = @present_or_deleted_file(name)
  sample = @one_with(source)
  var answers = Map<EntryId, Bool>()
  var withdrawn = @results_of(source, sample, edit answers)
  if not @store.get(source).is_deleted() { withdrawn.push(name) }
  withdrawn.sort()
  tainted_jobs = @jobs_using(sample, edit answers)

  @remove_all(withdrawn)
  @finish_all(tainted_jobs)
  withdrawn
}
