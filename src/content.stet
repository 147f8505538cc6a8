// The bytes of every copy, in a table on disk. A copy is a run of chunks, which are only ever
// added at its end.
import sha256 { Sha256 }
import server/store
import ./evidence { Checksum }
import ./values { GenerationId, Number, Offset }

// A sample's check reads whole chunks, so they're kept small.
const max_chunk_size = 16 << 10

// With `hash_before`, the checksum of a copy's first n bytes takes one chunk to work out.
data Chunk {
  bytes: List<u8>,
  hash_before: [u8; 106],  // the saved state of SHA-256 after all the earlier chunks
}

pub type Content {
  // by log id, generation number and offset
  chunks: store.Table<(Int, Number, Offset), Chunk, store.OnDisk> = store.Table(),
}

pub Content is store.Tables

pub fn Content.new() -> Content { Content {} }

// Returns whether no chunk has been changed or removed since `before`.
pub fn Content.has_only_grown(self, before: Content) -> Bool {
  @chunks.all_old_rows(before.chunks, _ => false)
}

// `end` has to be the copy's size.
pub fn Content.append(edit self, id: GenerationId, end: Offset, bytes: [u8]) {
  var hash = @hash_up_to(id, end), offset = end
  for part in bytes.chunks(max_chunk_size) {
    @chunks.insert((id.log, id.number, offset), Chunk {
      bytes: part,
      hash_before: hash.save_state(),
    })

    hash.add(part)
    offset += part.size
  }
}

// The copy has to have all of these bytes.
pub fn Content.bytes(self, id: GenerationId, start: Offset, end: Offset) -> List<u8> {
  var bytes = List<u8>()
  if start == end { return bytes }
  (first, _) = @chunk_at(id, start)
  for row in @chunks.all().from((id.log, id.number, first)).before((id.log, id.number, end)) {
    (_, _, offset) = row.key()
    chunk = row.value()
    bytes.extend(chunk.bytes[max(start - offset, 0)..min(end - offset, chunk.bytes.size)])
  }

  if bytes.size != end - start { panic("a copy's chunks have no holes") }
  bytes
}

// This reads the whole stretch, unless it begins at 0.
pub fn Content.checksum(self, id: GenerationId, start: Offset, end: Offset) -> Checksum {
  if start == 0 { @hash_up_to(id, end).digest() } else { sha256.sha256(@bytes(id, start, end)) }
}

fn Content.hash_up_to(self, id: GenerationId, end: Offset) -> Sha256 {
  if end == 0 { return Sha256() }
  (offset, chunk) = @chunk_at(id, end - 1)
  var hash = Sha256.restore_state(chunk.hash_before) else panic("a chunk has a saved hash")
  hash.add(chunk.bytes[..end - offset])
  hash
}

// Returns the chunk that holds a byte, and where it begins.
fn Content.chunk_at(self, id: GenerationId, offset: Offset) -> (Offset, Chunk) {
  var rows =
    @chunks.all().under((id.log, id.number)).through((id.log, id.number, offset)).reversed()
  row = rows.next() else panic("a copy's first chunk begins at 0")
  (row.key().2, row.value())
}
