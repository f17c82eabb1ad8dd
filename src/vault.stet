// The bytes of uploaded files, found by their holder and their checksum. A holder is a student, or
// an assignment for its starter kit. Nothing is shared between holders, or a student could hand in
// a classmate's file by knowing only its checksum.
//
// They're rows of the store, so a file is saved in the same change that counts it as received.
import crc
import server/saved_state { Tx }
import server/store
import ./listing { Content }

const chunk_bytes = 256 << 10
const chunks_per_sweep = 16

// The fields are private, so that bytes can only be stored under their own checksum.
pub type Upload { pub readonly content: Content, crc32: u32, bytes: Frozen<List<u8>> }
  claim @content.size == @bytes.size and @content == Content.of(@bytes)

pub fn Upload.new(bytes: [u8]) -> Upload {
  Upload { content: Content.of(bytes), crc32: crc.crc32(0, bytes), bytes: Frozen.of(copy bytes) }
}

// Stored bytes. The CRC is kept because a zip needs it before them.
pub data Blob { id: Text, size: Size, crc32: u32 }

pub fn Blob.chunk_count(self) -> Int {
  // The claims about stored bytes count on this, so it's checked by itself.
  claim (result - 1) * chunk_bytes < @size <= result * chunk_bytes

  @size.ceil_div(chunk_bytes)
}

// `users` are the ids of the submissions, or the assignment, that this content is part of. `blob`
// is none until it has arrived.
data Slot { users: List<Text>, blob: Blob? }

data Chunk { bytes: List<u8> }

// A blob that nothing uses. Its chunks are removed in the background, since a project's would hold
// up every other writer.
data Discarded { chunks_left: Int, due: Moment }
data DiscardedIndexes { due: store.Due }

DiscardedIndexes is store.Indexes<Text, Discarded> {
  fn add_keys(edit self, _blob_id: Text, discarded: Discarded) { @due.add(discarded.due) }
}

pub type Vault {
  slots: store.Table<(Text, Content), Slot, store.OnDisk> = store.Table(),
  chunks: store.Table<(Text, Int), Chunk, store.OnDisk> = store.Table(),  // by blob and position
  discarded: store.Table<Text, Discarded, store.InMemory, DiscardedIndexes> = store.Table(),
}

pub Vault is store.Tables

pub fn Vault.new() -> Vault { Vault {} }

// A holder, and one of their contents.
pub type Key = (Text, Content)

pub spec fn Vault.is_used_by(self, key: Key, user: Str) -> Bool {
  @slots.row(key) is some(slot) and slot.users.has(user)
}

pub spec fn Vault.has_arrived(self, key: Key) -> Bool {
  @slots.row(key) is some(slot) and slot.blob is not none
}

pub spec fn Vault.count_missing(self, holder: Str, contents: [Content]) -> Int {
  contents.count(content => not @has_arrived((holder, content)))
}

// So one arrival is never counted twice.
pub spec fn Vault.has_no_user_twice(self) -> Bool {
  every key: Key {
    if @slots.row(key) is some(slot) { slot.users.all_distinct(user => user) }
  }
}

pub spec fn Vault.blob_at(self, key: Key) -> Blob? { @slots.row(key)?.blob }

spec fn Vault.is_being_swept(self, blob_id: Str) -> Bool {
  @discarded.row(blob_id) is some(discarded) and discarded.chunks_left > 0
}

// Each content that has arrived has all of its chunks, which are its own and aren't being swept.
pub spec fn Vault.is_whole(self) -> Bool {
  (every key: Key {
    if @blob_at(key) is some(blob) {
      blob.size == key.1.size
        and (every at in 0..blob.chunk_count() { @chunks.row((blob.id, at)) is not none })
        and if blob.size > 0 {
          @chunks.row((blob.id, 0)) is not none and not @is_being_swept(blob.id)
        }
    }
  })
    and (every key: Key {
      every other: Key {
        if @blob_at(key) is some(a)
            and @blob_at(other) is some(b)
            and a.size > 0
            and b.size > 0
            and a.id == b.id {
          key == other
        }
      }
    })
    and every blob_id: Text {
      if @is_being_swept(blob_id) { @chunks.row((blob_id, 0)) is not none }
    }
}

// Whatever had arrived has the same bytes now, unless nothing uses it any more.
pub spec fn Vault.keeps_bytes_of(self, before: Vault) -> Bool {
  every key: Key {
    if before.blob_at(key) is some(blob) and @slots.row(key) is some(slot) {
      slot.blob == some(blob) and every at in 0..blob.chunk_count() {
        @chunks.row((blob.id, at)) == before.chunks.row((blob.id, at))
      }
    }
  }
}

// Whether a vault that was whole still is, and has the same bytes for all that's still in use.
pub spec fn Vault.loses_nothing_of(self, before: Vault) -> Bool {
  if before.is_whole() { @is_whole() and @keeps_bytes_of(before) }
}

// Records that `user` needs these contents, which are all different. Returns how many of them have
// yet to arrive.
pub fn Vault.reserve(edit self, holder: Str, user: Str, contents: [Content]) -> Size {
  claim @loses_nothing_of(old self)
  claim result == (old self).count_missing(holder, contents)
  claim every key: Key { @has_arrived(key) == (old self).has_arrived(key) }
  claim every key: Key {
    every other: Text {
      @is_used_by(key, other)
        == ((old self).is_used_by(key, other)
          or (other == user and key.0 == holder and contents.has(key.1)))
    }
  }

  claim if (old self).has_no_user_twice() { @has_no_user_twice() }

  var missing: Size = 0
  for done, content in contents {
    invariant missing == (old self).count_missing(holder, contents[..done])
    invariant every key: Key { @blob_at(key) == (old self).blob_at(key) }
    invariant every key: Key {
      every other: Text {
        @is_used_by(key, other)
          == ((old self).is_used_by(key, other)
            or (other == user and key.0 == holder and contents[..done].has(key.1)))
      }
    }

    invariant if (old self).has_no_user_twice() { @has_no_user_twice() }

    var slot = @slots.get((holder, content)) else Slot { users: [], blob: none }
    if slot.blob is none { missing += 1 }
    slot.users.push_unique(user)
    @slots.put((holder, content), slot)
  }

  missing
}

pub fn Vault.is_reserved(self, holder: Str, user: Str, content: Content) -> Bool {
  @slots.get((holder, content)) is some(slot) and slot.users.has(user)
}

// Stores a content that's reserved, and returns the users that were waiting for it. If it had
// already arrived, there are none.
pub fn Vault.fill(edit self, edit tx: Tx, holder: Str, upload: Upload) -> List<Text> {
  spec filled = (holder, upload.content)
  claim @loses_nothing_of(old self)
  claim if not (old self).has_arrived(filled) {
    @blob_at(filled) is some(saved) and @holds(saved, upload.bytes)
  }

  claim every key: Key {
    @has_arrived(key) == (key == filled or (old self).has_arrived(key))
  }

  claim every key: Key {
    every user: Text { @is_used_by(key, user) == (old self).is_used_by(key, user) }
  }

  claim every user: Text {
    result.has(user) == ((old self).is_used_by(filled, user) and not (old self).has_arrived(filled))
  }

  claim if (old self).has_no_user_twice() {
    @has_no_user_twice() and result.all_distinct(user => user)
  }

  key = (holder, upload.content)
  slot = @slots.get(key) else panic("the content was reserved")
  if slot.blob is not none { return [] }

  blob = Blob { id: tx.new_id(), size: upload.content.size, crc32: upload.crc32 }
  @save_chunks(blob, upload.bytes)
  @slots.put(key, Slot { users: slot.users, blob })
  slot.users
}

spec fn piece(bytes: [u8], at: Int) -> [u8] {
  if 0 <= at * chunk_bytes <= bytes.size {
    bytes[at * chunk_bytes..].first_items(chunk_bytes)
  } else {
    []
  }
}

spec fn Vault.holds(self, blob: Blob, bytes: [u8]) -> Bool {
  blob.size == bytes.size and every at in 0..blob.chunk_count() {
    @chunks.row((blob.id, at)) is some(chunk) and chunk.bytes == piece(bytes, at)
  }
}

fn Vault.save_chunks(edit self, blob: Blob, bytes: [u8]) {
  require blob.size == bytes.size
  claim @holds(blob, bytes)
  claim if blob.size > 0 {
    (old @chunks).row((blob.id, 0)) is none and @chunks.row((blob.id, 0)) is not none
  }

  claim every place: (Text, Int) {
    if (old @chunks).row(place) is not none { @chunks.row(place) == (old @chunks).row(place) }
  }

  for at in 0..blob.chunk_count() {
    invariant if at > 0 { (old @chunks).row((blob.id, 0)) is none }
    invariant every place: (Text, Int) {
      if (old @chunks).row(place) is not none { @chunks.row(place) == (old @chunks).row(place) }
    }

    @chunks.insert((blob.id, at), Chunk {
      bytes: bytes[at * chunk_bytes..].first_items(chunk_bytes),
    })
  }
}

// Returns none if the content hasn't arrived. An empty file never has to.
pub fn Vault.blob(self, holder: Str, content: Content) -> Blob? {
  if content.size == 0 { return Blob { id: "", size: 0, crc32: 0 } }
  @slots.get((holder, content))?.blob
}

// Returns none if the blob has been discarded since it was looked up.
pub fn Vault.chunk(self, blob: Blob, at: Int) -> List<u8>? { @chunks.get((blob.id, at))?.bytes }

// Only this user's reservations have ended, and a content is only lost if nobody else uses it.
pub spec fn Vault.is_released(
  self,
  before: Vault,
  holder: Str,
  user: Str,
  contents: [Content],
) -> Bool {
  every key: Key {
    every other: Text {
      has_ended = other == user and key.0 == holder and contents.has(key.1)
      @is_used_by(key, other) == (before.is_used_by(key, other) and not has_ended)
        and if @is_used_by(key, other) { @has_arrived(key) == before.has_arrived(key) }
    }
  }
}

// With this, several releases in a row lose nothing, since no content goes and then comes back.
pub spec fn Vault.adds_nothing_to(self, before: Vault) -> Bool {
  every key: Key { @slots.row(key) is none or before.slots.row(key) is not none }
}

// Undoes `reserve`, and discards the contents that then have no user.
pub fn Vault.release(edit self, holder: Str, user: Str, contents: [Content], now: Moment) {
  claim @loses_nothing_of(old self)
  claim @adds_nothing_to(old self)
  claim @is_released(old self, holder, user, contents)
  claim if (old self).has_no_user_twice() { @has_no_user_twice() }

  for done, content in contents {
    invariant every key: Key {
      @slots.row(key) is none or @blob_at(key) == (old self).blob_at(key)
    }

    invariant @is_released(old self, holder, user, contents[..done])

    key = (holder, content)
    var slot = @slots.get(key) else panic("the content was reserved")
    slot.users.retain(other => other != user)
    if not slot.users.is_empty() {
      @slots.put(key, slot)
      continue
    }

    @slots.remove(key)
    if slot.blob is some(blob) {
      @discarded.insert(blob.id, Discarded { chunks_left: blob.chunk_count(), due: now })
    }
  }
}

pub fn Vault.sweep_times(self) -> store.Times<Text> { @discarded.times(it => it.due) }

// Removes some of a discarded blob's chunks, and has it fall due again if any are left.
pub fn Vault.sweep(edit self, blob_id: Str) {
  claim @loses_nothing_of(old self)

  discarded = @discarded.get(blob_id) else panic("a row that's due is there")
  chunks_left = max(discarded.chunks_left - chunks_per_sweep, 0)
  for at in chunks_left..discarded.chunks_left {
    invariant every place: (Text, Int) {
      (place.0 == blob_id and chunks_left <= place.1 < discarded.chunks_left)
        or @chunks.row(place) == (old @chunks).row(place)
    }

    @chunks.remove((blob_id, at))
  }

  if chunks_left == 0 {
    @discarded.remove(blob_id)
  } else {
    @discarded.put(blob_id, Discarded { chunks_left, due: discarded.due + 1ms })
  }
}
