// Makes records from an image. Each entry is added as a job would add it, so its lists and its mark
// of staleness are worked out afresh, and one that doesn't fit what came before is refused.

import ../ancestry/entries
import ../ancestry/layout { Entry, EntryId, File, FileId }
import ../ancestry/staleness
import ../storage/contents { Contents, blocks_for }
import ../storage/disk { Capacity }
import ../storage/names { NameId }
import ../storage/records { Store, no_memo }
import ./format { Image, SavedEntry, SavedFile, SavedRead, SavedWrite }
import ./history

pub type Refusal = bad_image | disk_full

// The entries that have been added, in the image's order, each with its height.
type Added = Map<EntryId, u32>

// Returns the records and the directory. The files' chains of writes are numbered from 1.
pub fn rebuild(image: Image, capacity: Capacity) -> (Store, Map<Text, FileId>) fails Refusal {
  check(history.has_room_to_count(image) and history.has_possible_changes(image))
  var store = Store.new(capacity), files = List<FileId>(), directory = Map<Text, FileId>()
  for saved in image.files {
    id = add_file(edit store, saved, chain_number: u64(files.size + 1))
    files.push(id)
    if saved.state is not :replaced { check(directory.put(saved.name, id) is none) }
  }

  added = add_entries(edit store, image, files)
  for at, saved in image.files { finish_file(edit store, files[at], saved) }

  // The jobs are over, and nothing may be left that no live file descends from.
  for id, _ in added {
    entry = store.get(id)
    if entry.kind is :read and entry.pins > 0 { entries.drop_pin(edit store, id) }
    check(entries.is_needed(store.get(id)))
  }

  (store, directory)
}

inline fn check(is_right: Bool) fails Refusal {
  if not is_right { fail :bad_image }
}

inline fn check_room(store: Store, records: Size, blocks: Int = 0) fails Refusal {
  if not store.has_room(records, blocks) { fail :disk_full }
}

fn add_file(edit store: Store, saved: SavedFile, chain_number: u64) -> FileId fails Refusal {
  bytes: [u8] = if saved.state is :live(live) { live } else { [] }
  check_room(store, 1 + names.records_for(saved.name), blocks_for(bytes.size))

  var contents = Contents {}
  store.resize(edit contents, bytes.size)
  store.write(contents, 0, bytes)
  name = names.add(edit store, saved.name)
  id = store.add(File { name, contents, chain_number })

  // This one change stands for all that the file has had. A read came either before it or after.
  staleness.note_change(edit store, id)
  id
}

fn add_entries(edit store: Store, image: Image, files: [FileId]) -> Added fails Refusal {
  heights = history.heights(image) else fail :bad_image
  in_place = history.updates_in_place(image)
  var added = Added()
  for at, saved in image.entries {
    links = Links {
      file: files[saved.file],
      earlier: saved.earlier.map(position => added.key_at(position)),
      origin: saved.origin.map(position => added.key_at(position)),
    }

    draft = match saved.access {
      :read(read) => draft_read(edit store, links, read, files)
      :write(write) => draft_write(edit store, links, write, in_place[at])
    }

    add_entry(edit store, edit added, draft, heights[at])
  }

  added
}

data Links { file: FileId, earlier: EntryId?, origin: EntryId? }

fn draft_read(edit store: Store, links: Links, read: SavedRead, files: [FileId]) -> Entry
    fails Refusal {
  write = store.get(links.origin else fail :bad_image)
  check(write.kind is :write and write.file == links.file)
  job = job_of(edit store, links.earlier, read)
  if write.generation == store.get(links.file).generation {
    store.update(links.file, (edit file) => { file.is_generation_read = true })
  }

  Entry {
    kind: :read,
    file: links.file,
    generation: write.generation,
    job,
    earlier: links.earlier,
    origin: links.origin,
    has_changed: read.has_changed,
    heir: read.heir.map(position => files[position]),
  }
}

// A job's first read stores its name. Any other has to follow the last so far, which has the pin.
fn job_of(edit store: Store, earlier: EntryId?, read: SavedRead) -> NameId? fails Refusal {
  if earlier is some(id) {
    before = store.get(id)
    check(before.kind is :read and before.pins > 0 and read.job is none)
    return before.job
  }

  name = read.job else fail :bad_image
  check_room(store, names.records_for(name))
  names.add(edit store, name)
}

fn draft_write(edit store: Store, links: Links, write: SavedWrite, is_in_place: Bool) -> Entry
    fails Refusal {
  if links.origin is some(origin) { check(store.get(origin).kind is :read) }
  file = store.get(links.file)
  if links.earlier is none {
    check(write.generation > file.generation)
    end_chain(edit store, links.file)
  } else {
    check(links.earlier == file.latest)
  }

  move_to_generation(edit store, links.file, write.generation)
  Entry {
    kind: :write,
    file: links.file,
    generation: write.generation,
    earlier: links.earlier,
    origin: links.origin,
    is_in_place,
    is_overtaken: write.is_overtaken,
  }
}

fn add_entry(edit store: Store, edit added: Added, draft: Entry, height: u32) fails Refusal {
  // Only a loop can leave a source as high as what was made from it.
  if draft.origin is some(origin) { check(added[origin] < height) }
  if draft.earlier is some(earlier) {
    is_level = draft.kind is :write and store.get(earlier).generation == draft.generation
    check(if is_level { added[earlier] == height } else { added[earlier] < height })
  }

  check_room(store, 1)
  seen = store.get(draft.file).changes - u64(Int(draft.has_changed))
  added[entries.add(edit store, draft, proof_only(seen))] = height
}

fn finish_file(edit store: Store, id: FileId, saved: SavedFile) fails Refusal {
  file = store.get(id)
  check(file.latest is not none)
  if saved.state is :live(_) { return check(file.generation == saved.generation) }
  end_chain(edit store, id)
  move_to_generation(edit store, id, saved.generation)
}

// This frees nothing, since the reads of the old chain may be yet to come.
fn end_chain(edit store: Store, id: FileId) {
  write = store.get(id).latest else return
  store.update(id, (edit file) => { file.latest = none })
  entries.drop_pin(edit store, write)
}

fn move_to_generation(edit store: Store, id: FileId, generation: Size) fails Refusal {
  present = store.get(id).generation
  check(generation >= present)
  if generation == present { return }
  store.update(id, (edit file) => {
    file.generation = generation
    file.is_generation_read = false
  })
}
