// Why a copy's chunks always add up to the bytes that were appended.
part of content

// Whether the chunks of a copy are parts of this text, and join up to cover it.
spec fn Content.holds(self, id: GenerationId, text: [u8]) -> Bool {
  text.size <= max_length
    and (text.is_empty() or @chunk(id, 0) is not none)
    and every offset: Offset {
      if @chunk(id, offset) is some(chunk) {
        end = offset + chunk.bytes.size
        offset < end <= text.size
          and chunk.bytes == text[offset..end]
          and is_hash_of(chunk.hash_before, text[..offset])
          and (end == text.size or @chunk(id, end) is not none)
      }
    }
}

spec fn is_hash_of(saved: [u8], text: [u8]) -> Bool {
  every hash: Sha256 {
    if hash.is_saved_in(saved) { hash.has_input(text) }
  }
}

proof fn text_is_what_it_holds(content: Content, id: GenerationId, text: [u8], offset: Offset) {
  require content.holds(id, text), offset == text.size or content.chunk(id, offset) is not none
  claim offset <= text.size and content.text_from(id, offset) == text[offset..]
  decreases max_length - offset

  if content.chunk(id, offset) is some(chunk) {
    text_is_what_it_holds(content, id, text, offset + chunk.bytes.size)
  }
}

proof fn adding_a_chunk(
  was: Content,
  now: Content,
  id: GenerationId,
  text: [u8],
  part: [u8],
  hash: Sha256,
) {
  require was.holds(id, text), hash.has_input(text), 0 < part.size <= max_length - text.size
  require now.chunk(id, text.size) is some(chunk)
    and chunk.bytes == part
    and hash.is_saved_in(chunk.hash_before)
  require every offset: Offset {
    offset == text.size or identical(now.chunk(id, offset), was.chunk(id, offset))
  }

  claim now.holds(id, text + part)
}

pub proof fn same_copy_has_same_text(was: Content, now: Content, id: GenerationId) {
  require now.has_same_copy(was, id), was.is_sound(id)
  claim now.is_sound(id) and now.text(id) == was.text(id)
}
