// Images that have been edited, and then given a checksum to match.
import lineage { FileSystem }
import random { Rng }
import ../image/format { Image, SavedFile, SavedRead, SavedWrite, State, seal }
import ./helpers { cave, derive, expect_clean_withdrawal, extend, measure }

fn contents(files: FileSystem) -> Image { Image.decode(files.image()) else panic("it's an image") }

fn open(image: Image) -> FileSystem { FileSystem.open(image.encode()) }

fn file_named(image: Image, name: Str) -> Size {
  image.files.find_where(file => file.name == name) else panic("the file is in the image")
}

// The positions of a file's reads, or of its writes.
fn entries_for(image: Image, name: Str, are_reads: Bool) -> List<Size> {
  List.filled_by(image.entries.size, at => Size(at)).filter(at => {
    entry = image.entries[at]
    image.files[entry.file].name == name and (entry.access is :read(_)) == are_reads
  })
}

fn edit_reads(edit image: Image, name: Str, change: fn(edit SavedRead)) {
  for at in entries_for(image, name, are_reads: true) {
    if edit image.entries[at].access is :read(read) { change(edit read) }
  }
}

fn edit_writes(edit image: Image, name: Str, change: fn(edit SavedWrite)) {
  for at in entries_for(image, name, are_reads: false) {
    if edit image.entries[at].access is :write(write) { change(edit write) }
  }
}

test "a generation that's among its own sources is refused" {
  var files = cave()
  extend(edit files, "counts", [each("counts", "ages")])
  var image = contents(files)
  expect open(image).details("counts").generation == 2

  // Every link still leads to an older entry.
  edit_writes(edit image, "counts", (edit write) => { write.generation = 1 })
  image.files[file_named(image, "counts")].generation = 1
  expect open(image) fails :bad_image
}

test "a file with no writes, or one that nothing descends from, is refused" {
  var image = contents(cave())
  if each(false, true) {
    image.files.push(SavedFile { name: "extra", generation: 1, state: :deleted })
  } else {
    image.files[file_named(image, "ages")].state = :deleted
  }

  expect open(image) fails :bad_image
}

test "a file can't be stale with no source that has changed" {
  var image = contents(cave())
  edit_writes(edit image, each("counts", "ages"), (edit write) => { write.is_overtaken = true })
  expect open(image) fails :bad_image
}

test "a source that has been replaced can't be unchanged" {
  var image = contents(cave())
  image.files[file_named(image, "counts")].state = :replaced
  expect open(image) fails :bad_image
}

test "a source can't have changed since a later read, and not since an earlier one" {
  var files = cave()
  measure(edit files, "counts", "18")
  derive(edit files, "plot", ["counts"])
  measure(edit files, "counts", "19")
  var image = contents(files)
  first = entries_for(image, "counts", are_reads: false)[0]
  for edit entry in image.entries {
    if entry.origin == first and edit entry.access is :read(read) { read.has_changed = false }
  }

  expect open(image) fails :bad_image
}

test "a result can't pass for the correction of a source whose name it can't have taken" {
  var files = cave()
  is_replaced = each(false, true)
  if is_replaced {
    files.remove("counts")
  } else {
    for _ in 0..2 { derive(edit files, "ratio", ["counts"]) }
  }

  measure(edit files, "counts", "18")
  var image = contents(files)
  ratio = file_named(image, "ratio")
  edit_reads(edit image, "counts", (edit read) => { read.heir = ratio })
  expect open(image) fails :bad_image
}

test "counts that leave no room to go on are refused, and the largest that do can go on" {
  var image = contents(cave())
  excess = each(0, 1)
  if each(false, true) {
    image.jobs_started = (1 << 55) + excess
  } else {
    // The other four files have one generation each.
    for name in ["ages", "counts"] {
      generation = (1 << 54) - 2 + excess
      image.files[file_named(image, name)].generation = generation
      edit_writes(edit image, name, (edit write) => { write.generation = generation })
    }
  }

  if excess > 0 {
    expect open(image) fails :bad_image
  } else {
    var files = open(image)
    files.rename("ages", "counts")
    for _ in 0..2 { measure(edit files, "counts", "18") }
    expect not files.image().is_empty()
  }
}

test "an image that doesn't fit its own capacity is bad" {
  expect open(Image { ..contents(cave()), capacity: 1 }) fails :bad_image
}

// Makes calls of every kind from two jobs at once, and then finishes those.
fn work(edit files: FileSystem, edit rng: Rng) {
  var jobs = [files.start("one"), files.start("two")]
  for _ in 0..24 {
    lane = rng.below(2)
    (name, other) = ("{rng.below(4)}", "{rng.below(4)}")
    {
      match rng.below(12) {
        0..=3 => _ = files.read(jobs[lane], name)
        4..=5 => files.save(jobs[lane], name, other)
        6 => files.append(jobs[lane], name, other)
        7 => files.write_at(jobs[lane], name, 0, other)
        8 => files.rename(name, other)
        9 => files.remove(name)
        else => {
          files.finish(jobs[lane])
          jobs[lane] = files.start("next")
        }
      }
    } catch problem {
      expect problem is :missing(_) | :disk_full
    }
  }

  for job in jobs { files.finish(job) }
}

// What a caller can see of the rules, without knowing the history.
fn expect_rules(files: FileSystem) {
  for name in files.names() {
    sources = files.sources(name)
    generation = files.details(name).generation
    expect sources.all(it => it.is_deleted or it.name != name or it.generation < generation)
    expect sources.all(it => it.is_deleted or it.generation <= files.details(it.name).generation)
    if files.is_stale(name) { expect sources.any(it => it.has_changed) }
    if sources.any(it => it.has_changed and not it.is_deleted and it.name != it.used_for) {
      expect files.is_stale(name)
    }
  }

  expect files.needs_redoing().sorted() == files.names().filter(name => files.is_stale(name))
  expect FileSystem.open(files.image()).usage().records == files.usage().records
}

fn expect_refused_or_sound(forged: [u8], edit rng: Rng) {
  var files = FileSystem.open(forged) catch :bad_image { return }
  expect_rules(files)
  if rng.choice(files.names()) is some(name) { expect_clean_withdrawal(files, name) }
  work(edit files, edit rng)
  expect_rules(files)
  for name in files.names() { files.remove(name) }
  expect files.usage().used_blocks == 0 and files.usage().recorded_files == 0
}

fn any_below(edit rng: Rng, limit: Int) -> Size? { Size.of(rng.below(limit + 1) - 1) }

// Changes one thing, and keeps every link in range.
fn forge(edit image: Image, edit rng: Rng) {
  (at, file) = (rng.below(image.entries.size), rng.below(image.files.size))
  generation = 1 + rng.below(4)
  other = any_below(edit rng, at)
  heir = any_below(edit rng, image.files.size)
  var entry = image.entries[at]
  match (rng.below(12), image.entries[at].access) {
    (0, _) => image.files[file].name = "{rng.below(4)}"
    (1, _) => image.files[file].generation = generation
    (2, _) => image.files[file].state = [State.live([]), :deleted, :replaced][rng.below(3)]
    (3, _) => entry.file = file
    (4, _) => entry.earlier = other
    (5, _) => entry.origin = other
    (6, _) => entry.access = image.entries[rng.below(image.entries.size)].access
    (7, _) => image.entries.push(entry)
    (8, :read(read)) => entry.access = :read(SavedRead { ..read, job: other.map(n => "{n}") })
    (9, :read(read)) => entry.access = :read(SavedRead { ..read, heir })
    (_, :read(read)) =>
      entry.access = :read(SavedRead { ..read, has_changed: not read.has_changed })
    (8 | 9, :write(write)) => entry.access = :write(SavedWrite { ..write, generation })
    (_, :write(write)) => {
      entry.access = :write(SavedWrite { ..write, is_overtaken: not write.is_overtaken })
    }
  }

  image.entries[at] = entry
}

test "an image with forged fields is refused, or else keeps every rule" (seed: Int) {
  set_time_limit(120s)
  var rng = random.new(seed), files = FileSystem.new()
  work(edit files, edit rng)
  measure(edit files, "0", "so that there's something to forge")
  for _ in 0..20 {
    var image = contents(files)
    for _ in 0..=rng.below(3) { forge(edit image, edit rng) }
    expect_refused_or_sound(image.encode(), edit rng)
  }
}

test "an image with forged bytes is refused, or else keeps every rule" (seed: Int) {
  set_time_limit(120s)
  var rng = random.new(seed), files = FileSystem.new()
  work(edit files, edit rng)
  for _ in 0..40 {
    var image = files.image()
    for _ in 0..=rng.below(2) {
      image[rng.below(image.size)] = u8(rng.below([8, 256][rng.below(2)]))
    }

    seal(edit image)
    expect_refused_or_sound(image, edit rng)
  }
}
