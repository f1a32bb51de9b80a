// What an image holds, and how it's written as bytes.
//
//   "lineage\0"   format (4 bytes)   size of the body (8)   CRC-32 of the body (4)   body
//
// The numbers are little-endian. The body is an `Image`, in Stet's binary format. It has the facts
// of the ancestry and no addresses, counts or marks, so it doesn't depend on the records' layout.

import bytes { Bytes }
import crc
import ../storage/disk { Capacity }

// "lineage\0", read as a number.
const signature: u64 = 0x0065_6761_656e_696c
const format_number: u32 = 1
const header_size = 24

// A generation by the number that people know it by.
pub type Generation = Size where it >= 1

// Each entry comes after those that it leads to, and each file's writes are in the order that they
// were made. A link is a position in one of the two lists.
pub data Image {
  capacity: Capacity,
  jobs_started: Size,
  files: List<SavedFile>,
  entries: List<SavedEntry>,
} where every at, entry in entries { entry.has_links_within(files.size, at) }

Image is Bytes

// `generation` is the file's last, which may have left no entries if the file has been deleted.
pub data SavedFile { name: Text, generation: Generation, state: State }

// A deleted file holds its name until another takes it, and has then been replaced.
pub type State = live(List<u8>) | deleted | replaced

// The fields of these three mean what they do in an Entry, in ancestry/layout.stet.
pub data SavedEntry { file: Size, earlier: Size?, origin: Size?, access: Access }

// Only the first of a job's reads has its name.
pub data SavedRead { job: Text?, has_changed: Bool, heir: Size? }
pub data SavedWrite { generation: Generation, is_overtaken: Bool }
pub type Access = read(SavedRead) | write(SavedWrite)

fn SavedEntry.has_links_within(self, file_count: Int, position: Int) -> Bool {
  @file < file_count
    and (@earlier is not some(earlier) or earlier < position)
    and (@origin is not some(origin) or origin < position)
    and (@access is not :read(read) or read.heir is not some(heir) or heir < file_count)
}

pub fn Image.encode(self) -> List<u8> {
  claim is_intact(result) and Image.decode(result) == self

  var out = List.filled(header_size, u8(0))
  bytes.encode_to(self, edit out)
  seal(edit out)
  out
}

pub fn Image.decode(sealed: [u8]) -> Image? {
  claim never panics
  claim if not is_intact(sealed) { result is none }

  if is_intact(sealed) { bytes.try_decode<Image>(sealed[header_size..]) } else { none }
}

// Fills in the header, given the body that follows it.
pub fn seal(edit sealed: [u8]) {
  require sealed.size >= header_size
  claim is_intact(sealed) and sealed[header_size..] == (old sealed)[header_size..]

  sealed.store_le64(0, signature)
  sealed.store_le32(8, format_number)
  sealed.store_le64(12, u64(sealed.size - header_size))
  sealed.store_le32(20, crc.crc32(0, sealed[header_size..]))
}

pub fn is_intact(sealed: [u8]) -> Bool {
  sealed.size >= header_size
    and sealed.load_le64(0) == signature
    and sealed.load_le32(8) == format_number
    and sealed.load_le64(12) == u64(sealed.size - header_size)
    and sealed.load_le32(20) == crc.crc32(0, sealed[header_size..])
}

// An image that has been cut short or added to is never intact.
pub proof fn other_size_shows(shorter: [u8], longer: [u8]) {
  require shorter.size < longer.size, longer[..shorter.size] == shorter
  claim not (is_intact(shorter) and is_intact(longer))
}

// Nor is one that has been altered in any one byte.
pub proof fn altered_byte_shows(sealed: [u8], altered: [u8], at: Size) {
  require is_intact(sealed), at < sealed.size, altered.size == sealed.size
  require every i in 0..sealed.size { (altered[i] != sealed[i]) == (i == at) }
  claim not is_intact(altered)

  if at >= header_size {
    body = sealed[header_size..]
    crc.crc32_shows_change(0, body, at - header_size, altered[at])
  }
}
