// The steps of `made_from` and `withdraw`.

part of lineage

// A file, and those that count as one with it.
fn FileSystem.one_with(self, id: FileId) -> Set<FileId> {
  claim result.has(id)

  predecessors.one_with(@store, id, @directory.filter_map((_, file) => @store.get(file).latest))
}

// The present files, apart from `source`, that have any file in `sample` among their sources.
fn FileSystem.results_of(
  self,
  source: FileId,
  sample: Set<FileId>,
  edit known: Map<EntryId, Bool>,
) -> List<Text> {
  proved require are_right(known, @store, sample)
  claim are_right(known, @store, sample)
  claim every other: Text { result.has(other) == @is_result_of(other, source, sample) }

  var made = List<Text>()
  for other, id in @directory {
    write = @store.get(id).latest else continue
    if id != source and sources.has_source(@store, write, sample, edit known) { made.push(other) }
  }

  made
}

// The running jobs whose next write would have any file in `sample` among its sources.
fn FileSystem.jobs_using(self, sample: Set<FileId>, edit known: Map<EntryId, Bool>) -> Set<Int> {
  proved require are_right(known, @store, sample)
  claim every number: Int {
    result.has(number) == (@running.get(number) is some(job) and job.is_made_from(@store, sample))
  }

  var using = Set<Int>()
  for number, job in @running {
    if job.has_source(@store, sample, edit known) { using.add(number) }
  }

  using
}

// Deletes these files, and finishes these jobs.
fn FileSystem.remove_all(edit self, files: [Text], jobs: Set<Int>) fails Problem {
  proved require every each in files { @is_present(each) }
  proved require every number in jobs { @running.has(number) }
  claim succeeds and shrank(old @store, @store) and @has_removed(old self, files)
  claim every number: Int {
    @running.has(number) == ((old @running).has(number) and not jobs.has(number))
  }

  ids = files.map(each => @present_file(each))
  prove ids.size == files.size and every at, each in files { @directory.get(each) == ids[at] }
  for done, id in ids {
    invariant shrank(old @store, @store) and has_deleted(old @store, @store, ids[..done])
    invariant keeps_names(old @directory, @directory, @store)
      and has_same_jobs(old @running, @running)

    @delete(id)
  }

  for number in jobs {
    invariant shrank(old @store, @store) and has_deleted(old @store, @store, ids)
    invariant keeps_names(old @directory, @directory, @store)
    invariant every other: Int {
      @running.has(other)
        == ((old @running).has(other) and (_rest.has(other) or not jobs.has(other)))
    }

    @finish(Job { number })
  }

  prove every other, id in old @directory {
    ids.has(id) or @freshness_of(other) == (old self).freshness_of(other)
  } by {
    soundness.latest_write(@store, id)
  }
}
