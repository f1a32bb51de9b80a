// The terms that FileSystem's claims are stated in. None of this is compiled.

part of lineage

// A job has read a file, and nothing has been written to it since.
spec fn FileSystem.has_read(self, job: Job, name: Str) -> Bool {
  @running.get(job.number) is some(reader)
    and @directory.get(name) is some(id)
    and reader.has_read(@store, id)
}

// A running job has room for the records of its next write.
spec fn FileSystem.has_room_for(self, job: Job) -> Bool {
  @running.get(job.number) is some(writer) and @store.room() >= writer.records_for_write()
}

// Each of a job's reads has its entry.
spec fn FileSystem.has_recorded_all(self, job: Job) -> Bool {
  @running.get(job.number) is some(writer) and writer.has_recorded_all()
}

// The last write to the file that has a name, unless it's a deleted one.
spec fn FileSystem.write_named(self, name: Str) -> EntryId? {
  id = @directory.get(name) else return none
  @store.find(id)?.latest
}

spec fn FileSystem.is_present(self, name: Str) -> Bool { @write_named(name) is not none }

// The mark that `is_stale` goes by, or none if no present file has the name.
spec fn FileSystem.freshness_of(self, name: Str) -> Freshness? {
  write = @write_named(name) else return none
  view(@store).marks[Int(write)].freshness
}

// A present file, other than `source`, has a file in `sample` among its sources.
spec fn FileSystem.is_result_of(self, name: Str, source: FileId, sample: Set<FileId>) -> Bool {
  @write_named(name) is some(write)
    and @directory.get(name) != source
    and rules.is_made_from(@store, write, sample)
}

// These files are gone, and each other is still there, as stale or as fresh as it was.
spec fn FileSystem.has_removed(self, before: FileSystem, files: [Text]) -> Bool {
  (every each in files { not @is_present(each) }) and every other, id in before.directory {
    (any each in files { before.directory.get(each) == id })
      or @freshness_of(other) == before.freshness_of(other)
  }
}

// Records may have been freed, but no file has been written, deleted or made stale or fresh.
spec fn FileSystem.has_only_freed(self, before: FileSystem) -> Bool {
  shrank(before.store, @store)
    and has_same_files(before.store, @store)
    and keeps_names(before.directory, @directory, @store)
}

// The same, except that these files have been deleted.
spec fn FileSystem.has_only_deleted(self, before: FileSystem, ids: [FileId]) -> Bool {
  shrank(before.store, @store)
    and has_deleted(before.store, @store, ids)
    and keeps_names(before.directory, @directory, @store)
}

spec fn FileSystem.has_same_jobs(self, before: FileSystem) -> Bool {
  every number: Int { @running.has(number) == before.running.has(number) }
}

// Each name leads where it did, except that a deleted file's may have been dropped.
spec fn keeps_names(before: Map<Text, FileId>, after: Map<Text, FileId>, store: Store) -> Bool {
  every name: Text {
    after.get(name) == before.get(name)
      or (not after.has(name)
        and before.get(name) is some(id)
        and view(store).nodes[Int(id)].latest == 0)
  }
}
