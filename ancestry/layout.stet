// The records that describe files and their ancestry, and how each is laid out in its 64 bytes.
//
// Ancestry is made of entries, each for one read or one write. A job's reads form a chain, and so
// do the writes that make up a file's contents. An entry stands for its whole chain up to that
// point, so a write needs just one link to say "everything that this job has read so far". A job
// that reads n files and writes n more takes 2n entries, and not n².
//
//   calibration   write
//                   ^ origin
//   job "fit"     read  <- earlier -  read  (of another file)
//                                       ^ origin
//   ages                              write  <- earlier -  write  (by another job)
//
// `earlier` and `origin` are set when an entry is added, so they only lead to older entries. They
// never involve a name.

import ../storage/contents { Contents }
import ../storage/disk { Block }
import ../storage/names { NameId }
import ../storage/records { Id, Record, load_id, store_id }
import ./freshness { Freshness, Pair }

pub type FileId = Id<File>
pub type EntryId = Id<Entry>

pub data File {
  name: NameId,
  contents: Contents = Contents {},

  // The last write in the chain for the present contents. A deleted file has none.
  latest: EntryId? = none,

  // A deleted file's record is kept until none of its writes are left.
  write_count: u32 = 0,

  // Tells this chain of writes from every other, even those of a file that had the same address.
  chain_number: u64 = 0,

  // The generation that's being written, counting from 1.
  generation: Size = 0,

  // How many generations there were in the files whose names this one has taken. It's added to each
  // number that people see, so that a rename needn't touch the entries.
  inherited_generations: Size = 0,

  // How many times the bytes have changed, and the list of reads that came after the last change.
  changes: u64 = 0,
  first_watcher: EntryId? = none,
}

// The number that people know one of this file's generations by.
pub fn File.number_of(self, generation: Size) -> Size { @inherited_generations + generation }

pub fn File.last_generation(self) -> Size { @number_of(@generation) }

pub fn File.is_deleted(self) -> Bool { @latest is none }

pub type Kind = read | write

// An entry's place in a doubly linked list.
pub data Neighbors { previous: EntryId? = none, next: EntryId? = none }

pub data Entry {
  kind: Kind,
  file: FileId,
  generation: Size,

  // The name of the job, for a read. A job's reads share it, and the first of them owns it.
  job: NameId? = none,

  // The entry before this one in its chain, and the one after.
  earlier: EntryId? = none,
  later: EntryId? = none,

  // For a read, the file's latest write at the time. For a write, the job's latest read, if any.
  origin: EntryId? = none,

  // The list of entries whose origin is this one, and this one's place in its origin's list.
  first_dependent: EntryId? = none,
  siblings: Neighbors = Neighbors {},

  // How many files and running jobs refer to this entry.
  pins: u32 = 0,
  freshness: Freshness = :fresh,

  // For a read, whether the file has changed since. Until it does, the read has a place among the
  // file's watchers.
  has_changed: Bool = false,
  watchers: Neighbors = Neighbors {},

  // For a read, the file that has taken this one's name, if nothing else has changed it since. The
  // heir's record may since have been freed, so this is only ever compared. It's dropped if the job
  // first writes that address afterwards, so any write to the heir from this read is a correction.
  heir: FileId? = none,

  // For a write, whether it or an earlier one in its chain was by a job that had read this file, or
  // one that this file has replaced.
  is_in_place: Bool = false,

  // For a write, whether it leaves an update in place out of date, because of a change by another
  // job than the one that made the update.
  is_overtaken: Bool = false,
}

pub fn Entry.is_watching(self) -> Bool { @kind is :read and not @has_changed }

// Tells one job's reads from another's. Each job stores its name in a record of its own, even if
// another has the same name, and all its reads share that. So the record's address identifies it.
pub data Reader { name: NameId? }

pub fn Entry.reader(self) -> Reader { Reader { name: @job } }

pub File is Record {
  tag = :file

  inline fn decode(bytes: [u8]) -> File {
    File {
      name: NameId(bytes.load_le32(0)),
      contents: Contents { root: Block(bytes.load_le32(4)), size: Size(bytes.load_le64(8)) },
      latest: load_id(bytes, 16),
      write_count: bytes.load_le32(20),
      chain_number: bytes.load_le64(24),
      generation: Size(bytes.load_le64(32)),
      first_watcher: load_id(bytes, 44),
      changes: bytes.load_le64(48),
      inherited_generations: Size(bytes.load_le64(56)),
    }
  }

  inline fn encode(self, edit bytes: [u8]) {
    bytes.store_le32(0, u32(@name))
    bytes.store_le32(4, u32(@contents.root))
    bytes.store_le64(8, u64(@contents.size))
    store_id(edit bytes, 16, @latest)
    bytes.store_le32(20, @write_count)
    bytes.store_le64(24, @chain_number)
    bytes.store_le64(32, u64(@generation))
    store_id(edit bytes, 44, @first_watcher)
    bytes.store_le64(48, @changes)
    bytes.store_le64(56, u64(@inherited_generations))
  }
}

pub Entry is Record {
  tag = :entry

  // The generation shares its eight bytes with four flags.
  inline fn decode(bytes: [u8]) -> Entry {
    packed = bytes.load_le64(40)
    Entry {
      kind: if packed % 2 == 0 { :read } else { :write },
      has_changed: packed / 2 % 2 != 0,
      is_overtaken: packed / 4 % 2 != 0,
      is_in_place: packed / 8 % 2 != 0,
      generation: Size(packed / 16),
      heir: load_id(bytes, 0),
      file: FileId(bytes.load_le32(4)),
      job: load_id(bytes, 8),
      earlier: load_id(bytes, 12),
      later: load_id(bytes, 16),
      origin: load_id(bytes, 20),
      first_dependent: load_id(bytes, 24),
      siblings: Neighbors { previous: load_id(bytes, 28), next: load_id(bytes, 32) },
      pins: bytes.load_le32(36),
      watchers: Neighbors { previous: load_id(bytes, 48), next: load_id(bytes, 52) },
      freshness: decode_freshness(bytes.load_le32(56), bytes.load_le32(60)),
    }
  }

  inline fn encode(self, edit bytes: [u8]) {
    flags = Int(@kind) + 2 * Int(@has_changed) + 4 * Int(@is_overtaken) + 8 * Int(@is_in_place)
    (first, second) = encode_freshness(@freshness)
    store_id(edit bytes, 0, @heir)
    bytes.store_le32(4, u32(@file))
    store_id(edit bytes, 8, @job)
    store_id(edit bytes, 12, @earlier)
    store_id(edit bytes, 16, @later)
    store_id(edit bytes, 20, @origin)
    store_id(edit bytes, 24, @first_dependent)
    store_id(edit bytes, 28, @siblings.previous)
    store_id(edit bytes, 32, @siblings.next)
    bytes.store_le32(36, @pins)
    bytes.store_le64(40, u64(flags + 16 * @generation))
    store_id(edit bytes, 48, @watchers.previous)
    store_id(edit bytes, 52, @watchers.next)
    bytes.store_le32(56, first)
    bytes.store_le32(60, second)
  }
}

// Freshness is stored as the addresses of its files, or as numbers that are too low to be any.
fn encode_freshness(freshness: Freshness) -> (u32, u32) {
  claim decode_freshness(result.0, result.1) == freshness

  match freshness {
    :fresh => (0, 0)
    :stale => (1, 0)
    :only_changed(file) => (u32(file), 0)
    :replaced(pair) => (u32(pair.low), u32(pair.high))
  }
}

fn decode_freshness(first: u32, second: u32) -> Freshness {
  match first {
    0 => :fresh
    1 => :stale
    _ if first < second => :replaced(Pair { low: FileId(first), high: FileId(second) })
    else => :only_changed(FileId(first))
  }
}
