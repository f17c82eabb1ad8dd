// Writes a zip archive without compression, as PKWARE's APPNOTE describes it. The limits on a
// project keep it well within the format's 65,535 files and 4 GiB.

pub data Entry { path: Text, size: Size, crc32: u32 }

const version = 20
const made_on_unix = 3 << 8
const names_are_utf8 = 1 << 11
const first_of_january_1980 = (1 << 5) | 1  // A listing has no dates, and this is the earliest.
const plain_file_mode = 0o100644

const header_bytes = 30
const directory_entry_bytes = 46
const end_bytes = 22

// An archive is each entry's header followed by its bytes, and then the directory.
pub fn archive_size(entries: [Entry]) -> Size {
  entries.sum(entry => header_bytes + directory_entry_bytes + 2 * entry.path.size + entry.size)
    + end_bytes
}

pub fn Entry.header(self) -> List<u8> {
  var out = List<u8>()
  out.put_le32(0x04034b50)
  @put_shared_fields(edit out)
  out.extend(@path)
  out
}

// These are the same in the header and in the directory.
fn Entry.put_shared_fields(self, edit out: List<u8>) {
  out.put_le16(version)
  out.put_le16(names_are_utf8)
  out.put_le16(0)  // the method, which is to store
  out.put_le16(0)  // the time of day
  out.put_le16(first_of_january_1980)
  out.put_le32(@crc32)
  out.put_le32(u32(@size))  // as stored
  out.put_le32(u32(@size))  // unpacked
  out.put_le16(u16(@path.size))
  out.put_le16(0)  // the size of the extra fields
}

pub fn directory(entries: [Entry]) -> List<u8> {
  var out = List<u8>(), offset = 0
  for entry in entries {
    out.put_le32(0x02014b50)
    out.put_le16(made_on_unix | version)
    entry.put_shared_fields(edit out)
    out.grow_by(6, 0)  // no comment, the first disk, and no internal attributes
    out.put_le32(plain_file_mode << 16)
    out.put_le32(u32(offset))
    out.extend(entry.path)
    offset += header_bytes + entry.path.size + entry.size
  }

  directory_size = out.size
  out.put_le32(0x06054b50)
  out.put_le32(0)                  // the numbers of this disk and the directory's
  out.put_le16(u16(entries.size))  // on this disk
  out.put_le16(u16(entries.size))  // in all
  out.put_le32(u32(directory_size))
  out.put_le32(u32(offset))
  out.put_le16(0)  // no comment
  out
}
