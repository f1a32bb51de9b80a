// Works out what an image leaves unsaid about its entries. Nothing here trusts the image to be a
// real history.

import graph { Graph }
import ./format { Image, SavedEntry }

// A height for each entry. All the writes in a generation are level, and every other link leads
// down, unless it's part of a loop. So one pass shows that there's none, with no search at each
// write.
pub fn heights(image: Image) -> List<u32>? {
  var edges = List<(Int, Int)>()
  for at, entry in image.entries {
    if entry.origin is some(origin) { edges.push((at, origin)) }
    earlier = entry.earlier else continue
    edges.push((at, earlier))
    if are_in_one_generation(entry, image.entries[earlier]) { edges.push((earlier, at)) }
  }

  ancestry = try Graph.from_edges(image.entries.size, edges)
  ancestry.strongly_connected_components().labels
}

fn are_in_one_generation(entry: SavedEntry, earlier: SavedEntry) -> Bool {
  entry.access is :write(write)
    and earlier.access is :write(before)
    and write.generation == before.generation
}

// For each entry, whether a direct source has changed: a read in its chain or, for a write, one
// that was made by a job in its chain.
fn changed_inputs(image: Image) -> List<Bool> {
  var changed = List<Bool>()
  for entry in image.entries {
    is_cause = match entry.access {
      :read(read) => read.has_changed
      :write(_) => entry.origin is some(origin) and changed[origin]
    }

    changed.push(is_cause or (entry.earlier is some(earlier) and changed[earlier]))
  }

  changed
}

// Each entry's `is_in_place`. Only an update in place is fresh although a direct source has
// changed, and the flag makes no difference to a write that's stale.
pub fn updates_in_place(image: Image) -> List<Bool> {
  changed = changed_inputs(image)

  // A job is known by the position of its first read.
  var jobs = List<Size>(), first_reads = Map<(Size, Size), Size>(), in_place = List<Bool>()
  for at, entry in image.entries {
    jobs.push(if entry.earlier is some(earlier) { jobs[earlier] } else { at })
    if entry.access is :read(_) {
      _ = first_reads.get_or_insert((jobs[at], entry.file), at)
      in_place.push(false)
      continue
    }

    had_read = entry.origin is some(origin)
      and first_reads.get((jobs[origin], entry.file)) is some(first)
      and first <= origin
    in_place.push(had_read or changed[at] or (entry.earlier is some(earlier) and in_place[earlier]))
  }

  in_place
}
