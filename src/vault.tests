fn Vault.read_whole(self, holder: Str, content: Content) -> List<u8>? {
  blob = try @blob(holder, content)
  var bytes = List<u8>()
  for at in 0..blob.chunk_count() { bytes.append(try @chunk(blob, at)) }
  bytes
}

fn new_tx() -> Tx { saved_state.fake_tx("", Moment.epoch()) }

test "bytes read back as they were stored, whatever their size" {
  size = each(1, chunk_bytes - 1, chunk_bytes, chunk_bytes + 1, 2 * chunk_bytes)
  bytes = List.filled_by(size, at => u8(at % 251))
  upload = Upload(bytes)

  var vault = Vault(), tx = new_tx()
  expect vault.reserve("omar", "first", [upload.content]) == 1
  expect vault.read_whole("omar", upload.content) is none
  expect vault.fill(edit tx, "omar", upload) == ["first"]
  expect vault.read_whole("omar", upload.content) == some(bytes)
}

test "a content arrives once for all of its holder's users, and not for another holder" {
  upload = Upload("text")
  var vault = Vault(), tx = new_tx()
  for user in ["first", "second"] { expect vault.reserve("omar", user, [upload.content]) == 1 }
  expect vault.fill(edit tx, "omar", upload) == ["first", "second"]
  expect vault.fill(edit tx, "omar", upload).is_empty()

  expect vault.reserve("omar", "third", [upload.content]) == 0
  expect vault.reserve("huda", "fourth", [upload.content]) == 1
  expect not vault.is_reserved("omar", "fourth", upload.content)
}

test "bytes stay until their last user is released, and are then swept away" {
  upload = Upload(List.filled(chunks_per_sweep * chunk_bytes + 1, u8(7)))
  var vault = Vault(), tx = new_tx()
  for user in ["first", "second"] { _ = vault.reserve("omar", user, [upload.content]) }
  _ = vault.fill(edit tx, "omar", upload)

  vault.release("omar", "first", [upload.content], tx.now)
  expect vault.read_whole("omar", upload.content) is not none and vault.discarded.size() == 0

  vault.release("omar", "second", [upload.content], tx.now)
  [blob_id] = vault.discarded.all().keys() else panic("one blob is discarded")
  for _ in 0..2 { vault.sweep(blob_id) }
  expect vault.slots.size() == 0 and vault.chunks.size() == 0 and vault.discarded.size() == 0
}
