// How a write adds to a copy.
part of state

// Adds whatever a piece has beyond the end of a copy, and returns the copy's new size. It drops
// other copies if the quota calls for that. If this fails, the draft has to be discarded.
pub fn State.write(edit self, visit: Visit, number: Number, piece: Piece, quota: Quota?) -> Offset {
  spec was = old self
  spec log = was.log_of(visit)
  spec target = GenerationId { log: log?.id else 0, number }
  spec row = was.row(target)
  spec text = was.content.text(target)
  spec end = piece.start + piece.bytes.size
  spec added = max(end - (row?.stored else 0), 0)
  spec usage = was.ledger.usage(visit.sender)
  spec has_room = can_fit(added, row?.length else 0, usage, quota)

  // Which writes pass: just those that are right and can fit. Any other error comes before `full`.
  claim if succeeds { log is not none and row is not none }
  claim if log is not none and row is some(generation) and was.is_whole(target) {
    is_right = is_right_for(piece, generation, text)
    succeeds == (is_right and has_room) and (fails :full) == (is_right and not has_room)
  }

  // A refusal says why.
  claim if log is none { fails :stale } else if row is none { fails :missing }
  claim if was.is_dropped(target) { fails }
  claim if fails and log is not none and row is some(generation) {
    if end > max_length {
      fails :bad
    } else if not takes_bytes_up_to(generation, end) {
      fails :ended
    } else if piece.start > generation.stored {
      fails :ahead
    } else {
      fails :changed or (fails :full and not has_room)
    }
  }

  // The copy then has each of its bytes once, at its own offset, and the reply is the copy's size.
  claim if succeeds and was.is_whole(target) {
    now = @content.text(target)
    @is_whole(target)
      and now == extended(text, piece)
      and result == now.size
      and now.size == max(text.size, end)
      and now[piece.start..end] == piece.bytes
  }

  claim if succeeds {
    row is some(earlier) and @row(target) is some(later) and has_only_received(earlier, later)
  }

  // Quotas: new bytes leave the sender within its own. Another copy changes only by being dropped,
  // only if they need its room, and never for a file that's known to be too large to be kept.
  claim if succeeds and added > 0 and quota is some(limit) {
    @ledger.usage(visit.sender).held <= limit.bytes
  }

  claim every other: GenerationId {
    other == target
      or identical(@row(other), was.row(other))
      or (succeeds and needs_drops(added, usage, quota) and @has_dropped(was, other))
  }

  claim if row is some(generation) and quota is some(limit) and generation.length > limit.bytes {
    every each: GenerationId { @is_dropped(each) == was.is_dropped(each) }
  }

  // Its log notes when it gained bytes, which is later than any time so far.
  claim if succeeds and added > 0 {
    @clock > was.clock
      and @written_at.row(target.log) == some(@clock)
      and @written_at.differs_only_at(was.written_at, target.log)
  } else {
    @clock == was.clock and identical(@written_at, was.written_at)
  }

  // Nothing else changes, and the State's rules are kept.
  claim identical(@logs, was.logs) and identical(@comes_before, was.comes_before)
  claim every other: GenerationId {
    other == target or @content.has_same_copy(was.content, other)
  }

  claim @content.has_only_grown(was.content)
  claim if succeeds and was.is_valid() { @is_valid() and @differs_only_for(visit.sender, was) }
  claim every key: (Int, Number) {
    if succeeds and was.generations.row(key) is some(earlier) {
      @generations.row(key) is some(later)
        and earlier.may_become(later)
        and (later.remnant == earlier.remnant or earlier.droppable() > 0)
    }
  } by {
    spec each = GenerationId { log: key.0, number: key.1 }
    prove each == target or identical(@row(each), was.row(each)) or @has_dropped(was, each)
  }

  id = GenerationId { log: @visited_log(visit).id, number }
  earlier = @generations.get((id.log, number)) else fail Rejection.missing
  generation = @append_piece(id, earlier, piece)
  gained = generation.stored - earlier.stored

  // This comes before the generation is saved, so that a write can't drop the copy that it
  // finishes.
  if gained > 0 and quota is some(limit) {
    if earlier.length > limit.bytes { fail Rejection.full }  // No drops could ever make it fit.
    @make_room(visit.sender, limit.bytes - gained)
  }

  @generations.put((id.log, number), generation)
  if gained > 0 {
    @ledger.add(visit.sender, visit.log, Usage { held: gained, droppable: generation.droppable() })
    @note_new_bytes(id.log)
  }

  generation.stored
}

// Checks a piece against a copy and the samples that it awaits, and appends what's new in it.
// Returns the generation as it then is, for the caller to save.
fn State.append_piece(
  edit self,
  id: GenerationId,
  earlier: Generation,
  piece: Piece,
) -> Generation {
  // The other copies have the same chunks, and so the same text.
  claim every other: GenerationId {
    if other != id and (old self).is_whole(other) {
      @is_whole(other) and @content.text(other) == (old @content).text(other)
    }
  }

  var generation = earlier
  fresh = generation.receive(piece.start, piece.bytes)
  resent = piece.bytes[..piece.bytes.size - fresh.size]
  if @content.checksum(id, piece.seam_start(), piece.start) != piece.seam
      or @content.bytes(id, piece.start, piece.start + resent.size) != resent {
    fail Rejection.changed
  }

  @content.append(id, earlier.stored, fresh)
  if not @agrees_with_copy(id, generation.stored, earlier.awaited) { fail Rejection.changed }

  generation
}
