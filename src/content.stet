// The bytes of every copy, in a table on disk. A copy is a run of chunks, which are only ever
// added at its end, until it's dropped.
part proofs/content

import sha256 { Sha256 }
import server/store
import ./evidence { Checksum }
import ./values { GenerationId, Number, Offset, max_length }

// A sample's check reads whole chunks, so they're kept small.
pub const max_chunk_size = 16 << 10

// With `hash_before`, the checksum of a copy's first n bytes takes one chunk to work out.
data Chunk {
  bytes: List<u8>,
  hash_before: [u8; 106],  // the saved state of SHA-256 after all the earlier chunks
}

pub type ChunkKey = (Int, Number, Offset)  // a log id, a generation number and an offset

pub type Content { chunks: store.Table<ChunkKey, Chunk, store.OnDisk> = store.Table() }

pub Content is store.Tables

pub fn Content.new() -> Content {
  claim every id: GenerationId { result.is_sound(id) and result.text(id).is_empty() }

  Content {}
}

// A copy's bytes: its chunks, end to end.
pub spec fn Content.text(self, id: GenerationId) -> [u8] { @text_from(id, 0) }

spec fn Content.text_from(self, id: GenerationId, offset: Int) -> [u8] {
  decreases max(max_length + 1 - offset, 0)

  chunk = @chunk(id, offset) else return []
  if chunk.bytes.is_empty() { [] } else { chunk.bytes + @text_from(id, offset + chunk.bytes.size) }
}

spec fn Content.chunk(self, id: GenerationId, offset: Int) -> Chunk? {
  if 0 <= offset <= max_length { @chunks.row((id.log, id.number, offset)) } else { none }
}

// Whether each of a copy's chunks is that part of its text, and has the hash of all before it.
pub spec fn Content.is_sound(self, id: GenerationId) -> Bool { @holds(id, @text(id)) }

// Whether a copy's chunks are just as they were.
pub spec fn Content.has_same_copy(self, was: Content, id: GenerationId) -> Bool {
  every offset: Offset { identical(@chunk(id, offset), was.chunk(id, offset)) }
}

pub spec fn Content.has_only_grown(self, was: Content) -> Bool {
  every key: ChunkKey { was.chunks.row(key) is none or @has_same_chunk(was, key) }
}

pub spec fn Content.has_same_chunk(self, was: Content, key: ChunkKey) -> Bool {
  identical(@chunks.row(key), was.chunks.row(key))
}

pub spec fn Content.lacks_chunk(self, key: ChunkKey) -> Bool { @chunks.row(key) is none }

// Returns whether no chunk has been changed since `before`, or removed unless its copy is dropped.
pub inline fn Content.has_kept_chunks(
  self,
  before: Content,
  is_dropped: fn(GenerationId) -> Bool,
) -> Bool {
  @chunks.all_changes(before.chunks, (key, was, now) => {
    was is none or (now is none and is_dropped(GenerationId { log: key.0, number: key.1 }))
  })
}

// Removes up to `limit` of a copy's chunks, from `start` on, and returns where each of them began.
pub fn Content.remove_chunks(
  edit self,
  id: GenerationId,
  start: Offset,
  limit: Int,
) -> List<Offset> {
  claim every other: GenerationId { other == id or @has_same_copy(old self, other) }
  claim every key: ChunkKey {
    @has_same_chunk(old self, key) or (@lacks_chunk(key) and key.0 == id.log and key.1 == id.number)
  }

  rows = @chunks.all().under((id.log, id.number)).from((id.log, id.number, start))
  offsets = rows.limit(limit).keys().map(key => key.2)
  for offset in offsets { @chunks.remove((id.log, id.number, offset)) }
  offsets
}

// `end` has to be the copy's size.
pub fn Content.append(edit self, id: GenerationId, end: Offset, bytes: [u8]) {
  require bytes.size <= max_length - end
  claim if (old self).is_sound(id) and (old self).text(id).size == end {
    @is_sound(id) and @text(id) == (old self).text(id) + bytes
  }

  claim every other: GenerationId { other == id or @has_same_copy(old self, other) }
  claim @has_only_grown(old self)

  spec text = @text(id)
  spec is_ready = @is_sound(id) and text.size == end
  var hash = @hash_up_to(id, end), offset = end
  for part in bytes.chunks(max_chunk_size) {
    invariant _rest.remaining().flat_map(each => each) == bytes[offset - end..]
    invariant if is_ready {
      @holds(id, text + bytes[..offset - end]) and hash.has_input(text + bytes[..offset - end])
    }

    spec was = self
    spec earlier_hash = hash
    spec done = text + bytes[..offset - end]
    @chunks.insert((id.log, id.number, offset), Chunk {
      bytes: part,
      hash_before: hash.save_state(),
    })

    hash.add(part)
    offset += part.size
    proof {
      if is_ready { adding_a_chunk(was, self, id, done, part, earlier_hash) }
    }
  }

  proof {
    if is_ready { text_is_what_it_holds(self, id, text + bytes, 0) }
  }
}

// The copy has to have all of these bytes.
pub fn Content.bytes(self, id: GenerationId, start: Offset, end: Offset) -> List<u8> {
  claim if @is_sound(id) and end <= @text(id).size {
    start <= end and result == @text(id)[start..end]
  }

  var bytes = List<u8>()
  if start == end { return bytes }
  (first, _) = @chunk_at(id, start)
  rows = @chunks.all().under((id.log, id.number))
  for row in rows.from((id.log, id.number, first)).before((id.log, id.number, end)) {
    invariant if @is_sound(id) and end <= @text(id).size {
      bytes.is_empty()
        or (start + bytes.size <= end and bytes == @text(id)[start..start + bytes.size])
    }

    (_, _, offset) = row.key()
    chunk = row.value()
    prove identical(@chunk(id, offset), some(chunk))
    if max(start, offset) != start + bytes.size { panic("a copy's chunks lie end to end") }
    bytes.extend(chunk.bytes[max(start - offset, 0)..min(end - offset, chunk.bytes.size)])
  }

  if bytes.size != end - start { panic("a copy's chunks have no holes") }
  bytes
}

// This reads the whole stretch, unless it begins at 0.
pub fn Content.checksum(self, id: GenerationId, start: Offset, end: Offset) -> Checksum {
  claim if @is_sound(id) and start <= end <= @text(id).size {
    result == sha256.sha256_of(@text(id)[start..end])
  }

  if start == 0 { @hash_up_to(id, end).digest() } else { sha256.sha256(@bytes(id, start, end)) }
}

fn Content.hash_up_to(self, id: GenerationId, end: Offset) -> Sha256 {
  claim if @is_sound(id) and end <= @text(id).size { result.has_input(@text(id)[..end]) }

  if end == 0 { return Sha256() }
  (offset, chunk) = @chunk_at(id, end - 1)
  var hash = Sha256.restore_state(chunk.hash_before) else panic("a chunk has a saved hash")
  hash.add(chunk.bytes[..end - offset])
  hash
}

// Returns the chunk that holds a byte, and where it begins.
fn Content.chunk_at(self, id: GenerationId, offset: Offset) -> (Offset, Chunk) {
  claim identical(@chunk(id, result.0), some(result.1))

  var rows =
    @chunks.all().under((id.log, id.number)).through((id.log, id.number, offset)).reversed()
  row = rows.next() else panic("a copy's first chunk begins at 0")
  (row.key().2, row.value())
}
