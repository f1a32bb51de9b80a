// Finds files by their names.

part of lineage

// The file that has a name, unless it's a deleted one.
fn FileSystem.look_up(self, name: Str) -> FileId? {
  id = try @directory.get(name)
  if @store.get(id).is_deleted() { none } else { id }
}

fn FileSystem.find(self, name: Str) -> FileId fails Problem {
  @look_up(name) else fail :missing(name)
}

// The file that holds a name, even if it's a deleted one.
fn FileSystem.holder(self, name: Str) -> FileId fails Problem {
  @directory.get(name) else fail :missing(name)
}

fn FileSystem.latest_write(self, name: Str) -> EntryId fails Problem {
  @store.get(@holder(name)).latest else fail :missing(name)
}

// The latest write of a file or, if it has been deleted, of the one that now has its name.
fn FileSystem.present_write(self, id: FileId) -> EntryId? {
  file = @store.get(id)
  if not file.is_deleted() { return file.latest }
  successor = try @directory.get(names.text(@store, file.name))
  @store.get(successor).latest
}
