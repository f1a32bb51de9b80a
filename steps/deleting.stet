// Deletes files, and frees the records that nothing needs any more.

part of lineage

fn FileSystem.delete(edit self, id: FileId) {
  claim @has_only_deleted(old self, [id]) and @has_same_jobs(old self)

  var file = @store.get(id)
  write = file.latest.take() else return
  @store.resize(edit file.contents, 0)
  @store.put(id, file)
  proof soundness.changing_file(old @store, @store, id)
  proof still_running(@running, old @store, @store)
  prove has_deleted(old @store, @store, [id])
  @let_go(write)
}

fn FileSystem.let_go(edit self, write: EntryId) {
  proved require loose_pins(@running, @store, u32(write)) >= 1
  claim @has_only_freed(old self) and @has_same_jobs(old self)

  var forgotten = List<FileId>()
  entries.unpin(edit @store, write, edit forgotten)
  proof still_running(@running, old @store, @store)
  @forget(forgotten)
}

// Frees the records of deleted files that nothing descends from any more.
fn FileSystem.forget(edit self, ids: [FileId]) {
  proved require are_unused(@store, ids)
  claim @has_only_freed(old self) and @has_same_jobs(old self)

  for id in ids {
    invariant @has_only_freed(old self) and @has_same_jobs(old self)
    invariant are_running(@running, @store) and are_unused(@store, ids)

    spec before = @store
    proof soundness.latest_write(@store, id)
    stored_name = @store.get(id).name
    prove view(@store).nodes[Int(id)].latest == 0
    name = names.text(@store, stored_name)
    if @directory.get(name) == id { @directory.swap_remove(name) }
    names.remove(edit @store, stored_name)
    proof soundness.changing_names(before, @store)
    spec unnamed = @store
    @store.remove(id)
    proof soundness.changing_file(unnamed, @store, id)
    proof still_running(@running, before, @store)
    prove has_same_files(before, @store)
    @recorded_files -= 1
    for job in @roster.jobs(id) { @running[job].forget_output(id) }
    @roster.forget(id)
  }
}
