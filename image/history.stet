// Works out what an image leaves unsaid about its entries, and whether what it does say could all
// be true. Nothing here trusts the image to be a real history.

import graph { Graph }
import ./format { Image, SavedEntry }

// Half of what a Size holds, so that a forged count can't make a later call overflow.
const max_count = 1 << 55

// A rename adds one file's last generation to another's, so the limit is on their total. That only
// goes up by one for each write.
pub fn has_room_to_count(image: Image) -> Bool {
  var total = 0
  for file in image.files {
    if file.state is not :replaced { total += file.generation }
    if total > max_count { return false }
  }

  image.jobs_started <= max_count
}

// Staleness is worked out from the notes of what has changed, so they mustn't contradict the rest.
pub fn has_possible_changes(image: Image) -> Bool {
  changed = changed_inputs(image)

  // For each file, the newest write that was read before a change.
  var newest_changed = List.filled(image.files.size, -1)
  for entry in image.entries {
    if entry.access is :read(read) and read.has_changed and entry.origin is some(write) {
      newest_changed[entry.file] = max(newest_changed[entry.file], write)
    }
  }

  for at, entry in image.entries {
    file = image.files[entry.file]
    is_replaced = file.state is :replaced
    is_possible = match entry.access {
      :write(write) => changed[at] or not write.is_overtaken
      :read(read) if read.heir is some(heir) => {
        read.has_changed and is_replaced and image.files[heir].generation > file.generation
      }
      :read(read) => read.has_changed
        or (not is_replaced and entry.origin is some(write) and write >= newest_changed[entry.file])
    }

    if not is_possible { return false }
  }

  true
}

// A rank for each entry, as ancestry/loops.stet describes. All the writes in a generation have the
// same, and every other link leads to a lower one, unless it's part of a loop. So one pass shows
// that there's none, with no search at each write.
pub fn ranks(image: Image) -> List<u32>? {
  var edges = List<(Int, Int)>()
  for at, entry in image.entries {
    if entry.origin is some(origin) { edges.push((at, origin)) }
    earlier = entry.earlier else continue
    edges.push((at, earlier))
    if are_in_one_generation(entry, image.entries[earlier]) { edges.push((earlier, at)) }
  }

  ancestry = try Graph.from_edges(image.entries.size, edges)
  ancestry.strongly_connected_components().labels
}

fn are_in_one_generation(entry: SavedEntry, earlier: SavedEntry) -> Bool {
  entry.access is :write(write)
    and earlier.access is :write(before)
    and write.generation == before.generation
}

// For each entry, whether a direct source has changed: a read in its chain or, for a write, one
// that was made by a job in its chain.
fn changed_inputs(image: Image) -> List<Bool> {
  var changed = List<Bool>()
  for entry in image.entries {
    is_cause = match entry.access {
      :read(read) => read.has_changed
      :write(_) => entry.origin is some(origin) and changed[origin]
    }

    changed.push(is_cause or (entry.earlier is some(earlier) and changed[earlier]))
  }

  changed
}

// Each entry's `is_in_place`. Only an update in place is fresh although a direct source has
// changed, and the flag makes no difference to a write that's stale.
pub fn updates_in_place(image: Image) -> List<Bool> {
  changed = changed_inputs(image)

  // A job is known by the position of its first read.
  var jobs = List<Size>(), first_reads = Map<(Size, Size), Size>(), in_place = List<Bool>()
  for at, entry in image.entries {
    jobs.push(if entry.earlier is some(earlier) { jobs[earlier] } else { at })
    if entry.access is :read(_) {
      _ = first_reads.get_or_insert((jobs[at], entry.file), at)
      in_place.push(false)
      continue
    }

    // Only a forged image has the job's later read of the file ahead of this write.
    had_read = entry.origin is some(origin)
      and first_reads.get((jobs[origin], entry.file)) is some(first)
      and first <= origin
    in_place.push(had_read or changed[at] or (entry.earlier is some(earlier) and in_place[earlier]))
  }

  in_place
}
