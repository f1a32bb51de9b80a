// The records that describe files, and how each is laid out in its 64 bytes.

import ../storage/contents { Contents }
import ../storage/disk { Block }
import ../storage/names { NameId }
import ../storage/records { Id, Record }

pub type FileId = Id<File>

pub data File { name: NameId, contents: Contents = Contents {} }

pub File is Record {
  fn decode(bytes: [u8]) -> File {
    File {
      name: NameId(bytes.load_le32(0)),
      contents: Contents { root: Block(bytes.load_le32(4)), size: Size(bytes.load_le64(8)) },
    }
  }

  fn encode(self, edit bytes: [u8]) {
    bytes.store_le32(0, u32(@name))
    bytes.store_le32(4, u32(@contents.root))
    bytes.store_le64(8, u64(@contents.size))
  }
}
