// Makes an image from the records. It starts from the live files and follows their ancestry, so it
// never meets what's kept only for a running job, or the blocks that have been freed.

import graph { Graph }
import ../ancestry/layout { Entry, EntryId, FileId }
import ../storage/names
import ../storage/records { Store }
import ./format { Access, Image, SavedEntry, SavedFile, SavedRead, SavedWrite, State }

// What goes in the image, in the order that it's found.
type Kept { files: Map<FileId, ()> = Map(), entries: Map<EntryId, ()> = Map() }

pub fn image_of(store: Store, directory: Map<Text, FileId>, jobs_started: Int) -> Image {
  kept = Kept.find(store, directory)
  order = kept.order(store)
  var positions = List.filled(order.size, Size(0))
  for position, node in order { positions[node] = position }

  entries = order.map(node => {
    entry = store.get(kept.entries.key_at(node))
    SavedEntry {
      file: kept.files.position(entry.file) else panic("an entry's file is kept"),
      earlier: entry.earlier.map(id => positions[kept.node(id)]),
      origin: entry.origin.map(id => positions[kept.node(id)]),
      access: kept.access(store, entry),
    }
  })

  files = kept.files.map((id, _) => saved_file(store, directory, id))
  Image { capacity: store.disk.capacity, jobs_started, files, entries }
}

fn Kept.find(store: Store, directory: Map<Text, FileId>) -> Kept {
  var kept = Kept {}
  for _, id in directory {
    if store.get(id).latest is some(write) { kept.entries[write] = () }
  }

  var done = 0
  while done < kept.entries.size {
    entry = store.get(kept.entries.key_at(done))
    kept.files[entry.file] = ()
    for parent in [entry.earlier, entry.origin] {
      if parent is some(id) { kept.entries[id] = () }
    }

    done += 1
  }

  kept
}

fn Kept.node(self, id: EntryId) -> Size {
  @entries.position(id) else panic("what a kept entry leads to is kept")
}

// An order in which the entries could have been added. A `save` links to nothing that the file held
// before, so each of a file's chains of writes is also put after the one that it replaced.
fn Kept.order(self, store: Store) -> List<u32> {
  var edges = List<(Int, Int)>()
  var starts = List<(u32, Size, Size)>(), ends = List<(u32, Size, Size)>()
  for node in 0..@entries.size {
    entry = store.get(@entries.key_at(node))
    for parent in [entry.earlier, entry.origin] {
      if parent is some(id) { edges.push((node, @node(id))) }
    }

    if entry.kind is :read { continue }
    write = (u32(entry.file), entry.generation, node)
    if entry.earlier is none { starts.push(write) }
    if entry.later is not some(later) or not @entries.has(later) { ends.push(write) }
  }

  // No two of a file's chains share a generation, so these both list the chains in the same order.
  starts.sort()
  ends.sort()
  for at in 1..starts.size {
    if starts[at].0 == ends[at - 1].0 { edges.push((starts[at].2, ends[at - 1].2)) }
  }

  ancestry = Graph.from_edges(@entries.size, edges) else panic("the ancestry fits in a graph")
  ancestry.postorder(List.filled_by(@entries.size, node => node))
}

fn Kept.access(self, store: Store, entry: Entry) -> Access {
  match entry.kind {
    :read => :read(SavedRead {
      job: if entry.earlier is none {
        entry.job.map(name => names.text(store, name))
      } else {
        none
      },
      has_changed: entry.has_changed,
      heir: @heir(store, entry),
    })
    :write => :write(SavedWrite {
      generation: store.get(entry.file).number_of(entry.generation),
      is_overtaken: entry.is_overtaken,
    })
  }
}

// An heir only matters to its own writes, so one that's gone is left out. Its address may since
// have gone to a file that can't be an heir, as its generations don't follow on from the source's.
fn Kept.heir(self, store: Store, read: Entry) -> Size? {
  heir = try read.heir
  position = try @files.position(heir)
  follows_on = store.get(heir).last_generation() > store.get(read.file).last_generation()
  if follows_on { position } else { none }
}

fn saved_file(store: Store, directory: Map<Text, FileId>, id: FileId) -> SavedFile {
  file = store.get(id)
  name = names.text(store, file.name)
  state: State = if not file.is_deleted() {
    :live(file.contents.read(store.disk, 0, file.contents.size))
  } else if directory.get(name) == id {
    :deleted
  } else {
    :replaced
  }

  SavedFile { name, generation: file.last_generation(), state }
}
