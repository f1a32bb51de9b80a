// The steps of `made_from` and `withdraw`. The sample is the given file and those that count as one
// with it. `answers` says which entries descend from it, so that each is only looked at once.

part of lineage

// A file, and those that count as one with it.
fn FileSystem.one_with(self, id: FileId) -> Set<FileId> {
  claim result.has(id)

  predecessors.one_with(@store, id, @directory.filter_map((_, file) => @store.get(file).latest))
}

// The present files, apart from `source`, that have any file in `sample` among their sources.
fn FileSystem.results_of(
  self,
  source: FileId,
  sample: Set<FileId>,
  edit answers: Map<EntryId, Bool>,
) -> List<Text> {
  proved require are_right(answers, @store, sample)
  claim are_right(answers, @store, sample)
  claim every other: Text { result.has(other) == @is_result_of(other, source, sample) }

  var made = List<Text>()
  for other, id in @directory {
    write = @store.get(id).latest else continue
    if id != source and sources.has_source(@store, write, sample, edit answers) { made.push(other) }
  }

  made
}

// The running jobs whose next write would have any file in `sample` among its sources.
fn FileSystem.jobs_using(self, sample: Set<FileId>, edit answers: Map<EntryId, Bool>) -> Set<Int> {
  proved require are_right(answers, @store, sample)
  claim every number: Int {
    result.has(number) == (@running.get(number) is some(job) and job.is_made_from(@store, sample))
  }

  var using = Set<Int>()
  for number, job in @running {
    if job.has_source(@store, sample, edit answers) { using.add(number) }
  }

  using
}

fn FileSystem.remove_all(edit self, files: [Text]) fails Problem {
  proved require every each in files { @is_present(each) }
  claim succeeds and shrank(old @store, @store) and @has_same_jobs(old self)
  claim @has_removed(old self, files)

  ids = files.map(each => @present_file(each))
  prove ids.size == files.size and every at, each in files { @directory.get(each) == ids[at] }
  for done, id in ids {
    invariant @has_only_deleted(old self, ids[..done]) and @has_same_jobs(old self)

    @delete(id)
  }

  prove ids[..ids.size] == ids
  prove @has_only_deleted(old self, ids)
  prove every other, id in old @directory {
    ids.has(id) or @freshness_of(other) == (old self).freshness_of(other)
  } by {
    soundness.latest_write(@store, id)
  }
}

fn FileSystem.finish_all(edit self, jobs: Set<Int>) fails Problem {
  proved require every number in jobs { @running.has(number) }
  claim succeeds and @has_only_freed(old self)
  claim every number: Int {
    @running.has(number) == ((old @running).has(number) and not jobs.has(number))
  }

  // No file has gone, or has become stale or fresh.
  claim every name: Text { @freshness_of(name) == (old self).freshness_of(name) } by {
    if (old @directory).get(name) is some(id) { soundness.latest_write(@store, id) }
  }

  for number in jobs {
    invariant @has_only_freed(old self)

    @finish(Job { number })
  }
}
