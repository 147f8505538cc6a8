test "any stretch reads back, and has the right checksum, however the copy was split" {
  id = GenerationId { log: 1, number: 2 }
  sizes = [1, max_chunk_size - 1, max_chunk_size, 2 * max_chunk_size + 1, 63]
  text = List.filled_by(sizes.sum(), i => u8(i % 251))
  var content = Content(), end = 0, edges: List<Int> = [0]
  for size in sizes {
    content.append(id, end, text[end..end + size])
    edges.extend([end + size - 1, end + size])
    end += size
  }

  // Its neighbors in the table mustn't be read as part of it.
  for number in [1, 3] {
    content.append(GenerationId { log: 1, number }, 0, "neighbor")
  }

  for from in edges {
    for to in edges.filter(edge => edge >= from) {
      expect content.bytes(id, from, to) == text[from..to]
      expect content.checksum(id, from, to) == sha256.sha256(text[from..to])
    }
  }
}

test "a chunk may be added, never changed, and removed only if its copy is dropped" {
  id = GenerationId { log: 1, number: 1 }
  var before = Content()
  before.append(id, 0, "abc")

  var after = copy before
  after.append(id, 3, "def")
  expect after.has_kept_chunks(before, _ => false)
  _ = after.chunks.update((1, 1, 0), chunk => { chunk.bytes[0] = 'x' })
  is_dropped = each(false, true)
  expect not after.has_kept_chunks(before, _ => is_dropped)
  expect after.remove_chunks(id, 0, 9) == [0, 3]
  expect after.has_kept_chunks(before, _ => is_dropped) == is_dropped
}
