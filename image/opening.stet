// Makes records from an image. Each entry is added as a job would add it, so its lists and its mark
// of staleness are worked out afresh, and one that doesn't fit what came before is refused.

import ../ancestry/entries
import ../ancestry/layout { Entry, EntryId, File, FileId }
import ../ancestry/proofs/heights { has_empty_generation }
import ../ancestry/proofs/links
import ../ancestry/proofs/soundness { is_sound, spare_pins }
import ../ancestry/proofs/view { Node, entry_node, view }
import ../ancestry/staleness
import ../storage/contents { Contents, blocks_for }
import ../storage/disk { Capacity }
import ../storage/names { NameId }
import ../storage/records { Store }
import ./format { Image, SavedEntry, SavedFile, SavedRead, SavedWrite }
import ./history

pub type Refusal = bad_image | disk_full

// Returns the records and the directory. The files' chains of writes are numbered from 1.
pub fn rebuild(image: Image, capacity: Capacity) -> (Store, Map<Text, FileId>) fails Refusal {
  // Whatever the image says, there's no loop, no missing source and no wrong mark.
  claim if succeeds { is_sound(result.0) }

  check(history.has_room_to_count(image) and history.has_possible_changes(image))
  var store = Store.new(capacity), files = List<FileId>(), directory = Map<Text, FileId>()
  proof soundness.starting(store)
  for saved in image.files {
    id = add_file(edit store, saved, chain_number: u64(files.size + 1))
    files.push(id)
    if saved.state is not :replaced { check(directory.put(saved.name, id) is none) }
  }

  added = add_entries(edit store, image, files)
  for at, saved in image.files { finish_file(edit store, files[at], saved) }

  // The jobs are over, and nothing may be left that no live file descends from.
  for id in added {
    invariant is_sound(store)

    entry = store.get(id)
    if entry.kind is :read and entry.pins > 0 { entries.drop_pin(edit store, id) }
    check(entries.is_needed(store.get(id)))
  }

  (store, directory)
}

inline fn check(is_right: Bool) fails Refusal {
  if not is_right { fail :bad_image }
}

inline fn check_room(store: Store, records: Size, blocks: Int = 0) fails Refusal {
  if not store.has_room(records, blocks) { fail :disk_full }
}

fn add_file(edit store: Store, saved: SavedFile, chain_number: u64) -> FileId fails Refusal {
  proved require is_sound(store)
  claim if succeeds { is_sound(store) }

  bytes: [u8] = if saved.state is :live(live) { live } else { [] }
  check_room(store, 1 + names.records_for(saved.name), blocks_for(bytes.size))

  var contents = Contents {}
  store.resize(edit contents, bytes.size)
  store.write(contents, 0, bytes)
  name = names.add(edit store, saved.name)
  proof soundness.changing_names(old store, store)
  spec named = store
  id = store.add(File { name, contents, chain_number })
  proof soundness.changing_file(named, store, id)

  // This one change stands for all that the file has had. A read came either before it or after.
  staleness.note_change(edit store, id)
  id
}

fn add_entries(edit store: Store, image: Image, files: [FileId]) -> List<EntryId> fails Refusal {
  proved require is_sound(store)
  claim if succeeds { is_sound(store) }

  ranks = history.ranks(image) else fail :bad_image
  in_place = history.updates_in_place(image)
  var added = List<EntryId>()
  for at, saved in image.entries {
    place = Place {
      file: files[saved.file],
      earlier: saved.earlier.map(position => added[position]),
      origin: saved.origin.map(position => added[position]),
    }

    draft = match saved.access {
      :read(read) => draft_read(edit store, place, read, files)
      :write(write) => draft_write(edit store, place, write, in_place[at])
    }

    added.push(add_entry(edit store, draft, ranks[at]))
  }

  added
}

data Place { file: FileId, earlier: EntryId?, origin: EntryId? }

// The draft can be added, so long as it makes no loop and says truly whether it has changed.
spec fn fits(store: Store, draft: Entry) -> Bool {
  nodes = view(store).nodes
  links.can_add(nodes, entry_node(draft, 0))
    and draft.freshness is :fresh
    and draft.first_dependent is none
    and draft.siblings.previous is none
    and draft.watchers.previous is none
    and match (draft.kind, draft.earlier) {
      (:read, some(earlier)) => spare_pins(store, u32(earlier)) >= 1
      (:write, none) => has_empty_generation(nodes, u32(draft.file))
      else => true
    }
}

fn draft_read(edit store: Store, place: Place, read: SavedRead, files: [FileId]) -> Entry
    fails Refusal {
  proved require is_sound(store)
  claim if succeeds { is_sound(store) and fits(store, result) }

  write = store.get(place.origin else fail :bad_image)
  check(write.kind is :write and write.file == place.file)
  job = job_of(edit store, place.earlier, read)
  Entry {
    kind: :read,
    file: place.file,
    generation: write.generation,
    job,
    earlier: place.earlier,
    origin: place.origin,
    has_changed: read.has_changed,
    heir: read.heir.map(position => files[position]),
  }
}

// A job's first read stores its name. Any other has to follow the last so far, which has the pin.
fn job_of(edit store: Store, earlier: EntryId?, read: SavedRead) -> NameId? fails Refusal {
  proved require is_sound(store)
  claim view(store) == view(old store)
  claim if succeeds and earlier is some(id) {
    node = view(store).nodes[Int(id)]
    node.role is :read and node.later == 0 and spare_pins(store, u32(id)) >= 1
  }

  if earlier is some(id) {
    before = store.get(id)
    check(before.kind is :read and before.pins > 0 and read.job is none)
    return before.job
  }

  name = read.job else fail :bad_image
  check_room(store, names.records_for(name))
  names.add(edit store, name)
}

fn draft_write(edit store: Store, place: Place, write: SavedWrite, is_in_place: Bool) -> Entry
    fails Refusal {
  proved require is_sound(store)
  claim if succeeds { is_sound(store) and fits(store, result) }

  proof soundness.latest_write(store, place.file)
  if place.origin is some(origin) { check(store.get(origin).kind is :read) }
  file = store.get(place.file)
  if place.earlier is none {
    check(write.generation > file.generation)
    end_chain(edit store, place.file)
  } else {
    check(place.earlier == file.latest)
  }

  move_to_generation(edit store, place.file, write.generation)
  Entry {
    kind: :write,
    file: place.file,
    generation: write.generation,
    earlier: place.earlier,
    origin: place.origin,
    is_in_place,
    is_overtaken: write.is_overtaken,
  }
}

fn add_entry(edit store: Store, draft: Entry, rank: Int) -> EntryId fails Refusal {
  proved require is_sound(store), fits(store, draft)
  claim if succeeds { is_sound(store) }

  // Only a loop can leave a source ranked as high as what was made from it.
  if draft.origin is some(origin) { check(store.ranks.get(origin) < rank) }
  if draft.earlier is some(earlier) {
    is_same_generation = draft.kind is :write and store.get(earlier).generation == draft.generation
    earlier_rank = store.ranks.get(earlier)
    check(if is_same_generation { earlier_rank == rank } else { earlier_rank < rank })
  }

  check_room(store, 1)
  seen = store.get(draft.file).changes - u64(Int(draft.has_changed))
  entries.add(edit store, draft, rank, proof_only(seen))
}

fn finish_file(edit store: Store, id: FileId, saved: SavedFile) fails Refusal {
  proved require is_sound(store)
  claim if succeeds { is_sound(store) }

  file = store.get(id)
  check(file.latest is not none)
  if saved.state is :live(_) { return check(file.generation == saved.generation) }
  end_chain(edit store, id)
  move_to_generation(edit store, id, saved.generation)
}

// This frees nothing, since the reads of the old chain may be yet to come.
fn end_chain(edit store: Store, id: FileId) {
  spec was = view(old store).nodes

  proved require is_sound(store)
  claim is_sound(store)
  claim view(store).nodes == was.with_item_at(Int(id), Node { ..was[Int(id)], latest: 0 })

  write = store.get(id).latest else return
  store.update(id, (edit file) => { file.latest = none })
  proof soundness.changing_file(old store, store, id)
  entries.drop_pin(edit store, write)
}

fn move_to_generation(edit store: Store, id: FileId, generation: Size) fails Refusal {
  spec was = view(old store).nodes

  proved require is_sound(store)
  claim is_sound(store)
  claim if succeeds {
    now = view(store).nodes[Int(id)]
    view(store).nodes == was.with_item_at(Int(id), now)
      and now.role is :file
      and now.continues(was[Int(id)])
      and now.generation == generation
      and now.latest == was[Int(id)].latest
  }

  present = store.get(id).generation
  check(generation >= present)
  if generation == present { return }
  store.update(id, (edit file) => { file.generation = generation })
  proof soundness.changing_file(old store, store, id)
}
