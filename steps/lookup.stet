// Finds files by their names.

part of lineage

// A deleted source holds its name until another file takes it.
fn FileSystem.present_or_deleted_file(self, name: Str) -> FileId fails Problem {
  @directory.get(name) else fail :missing(name)
}

fn FileSystem.present_file(self, name: Str) -> FileId fails Problem {
  id = @present_or_deleted_file(name)
  if @store.get(id).is_deleted() { fail :missing(name) }
  id
}

fn FileSystem.latest_write(self, name: Str) -> EntryId fails Problem {
  @store.get(@present_or_deleted_file(name)).latest else fail :missing(name)
}

// The latest write of a file or, if it has been deleted, of the one that now has its name.
fn FileSystem.present_write(self, id: FileId) -> EntryId? {
  file = @store.get(id)
  if not file.is_deleted() { return file.latest }
  successor = try @directory.get(names.text(@store, file.name))
  @store.get(successor).latest
}
