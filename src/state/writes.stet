// How a write adds to a copy.
part of state

// Adds whatever a piece has beyond the end of a copy, and returns the copy's new size. It drops
// other copies if the quota calls for that. If this fails, the draft has to be discarded.
pub fn State.write(edit self, visit: Visit, number: Number, piece: Piece, quota: Quota?) -> Offset {
  spec log = (old self).log_of(visit)
  spec target = GenerationId { log: log?.id else 0, number }
  spec text = (old self).content.text(target)
  spec was = (old self).row(target)
  spec usage = (old @ledger).usage(visit.sender)
  spec added = max(piece.start + piece.bytes.size - (was?.stored else 0), 0)
  spec excess = if added > 0 and quota is some(limit) {
    usage.held + added - limit.bytes
  } else {
    none
  }

  spec is_oversized = added > 0 and quota is some(limit) and (was?.length else 0) > limit.bytes
  spec can_fit = not is_oversized and (excess is not some(needed) or needed <= usage.droppable)
  claim if succeeds { log is not none and was is not none }

  // A piece is accepted just when its generation has room for it, it agrees with the copy and with
  // the samples that it completes, and it can fit in the quota. Any other error comes before that.
  claim if log is not none and was is some(generation) and (old self).is_whole(target) {
    end = piece.start + piece.bytes.size
    has_room = (generation.source is :open and end <= max_length)
      or (generation.source is :closed and not generation.is_dropped() and end <= generation.length)
    is_right = has_room and follows(piece, text) and fit(generation.awaited, extended(text, piece))
    succeeds == (is_right and can_fit) and (fails :full) == (is_right and not can_fit)
  }

  // A refusal says why.
  claim if log is none { fails :stale } else if was is none { fails :missing }
  claim if (old self).is_dropped(target) { fails }
  claim if fails and log is not none and was is some(generation) {
    end = piece.start + piece.bytes.size
    if end > max_length {
      fails :bad
    } else if generation.is_dropped() {
      fails :ended
    } else if generation.source is not :open
        and (generation.source is not :closed or end > generation.length) {
      fails :ended
    } else if piece.start > generation.stored {
      fails :ahead
    } else {
      fails :changed or (fails :full and not can_fit)
    }
  }

  // The copy then has each of its bytes once, at its own offset, and the reply is the copy's size.
  claim if succeeds and (old self).is_whole(target) {
    now = @content.text(target)
    @is_whole(target)
      and now == extended(text, piece)
      and result == now.size
      and now.size == max(text.size, piece.start + piece.bytes.size)
      and now[piece.start..piece.start + piece.bytes.size] == piece.bytes
  }

  claim if succeeds and (old self).is_valid() {
    @is_valid() and @differs_only_for(visit.sender, old self)
  }

  claim if succeeds {
    was is some(earlier)
      and @row(target) is some(later)
      and earlier.may_become(later)
      and later.source == earlier.source
      and later.file_id == earlier.file_id
      and later.remnant == earlier.remnant
  }

  // A write that adds bytes leaves its sender within the quota.
  claim if succeeds and added > 0 and quota is some(limit) {
    @ledger.usage(visit.sender).held <= limit.bytes
  }

  // No copy is given up for a file that's known to be too large ever to be kept.
  claim if was is some(generation) and quota is some(limit) and generation.length > limit.bytes {
    every each: GenerationId { @is_dropped(each) == (old self).is_dropped(each) }
  }

  // Its log notes when it gained bytes, which is later than any time so far.
  claim if succeeds and added > 0 {
    @clock > old @clock
      and @written_at.row(target.log) == some(@clock)
      and @written_at.differs_only_at(old @written_at, target.log)
  } else {
    @clock == old @clock and identical(@written_at, old @written_at)
  }

  // Nothing else changes, except that finished copies are dropped if the write needs room.
  claim identical(@logs, old @logs) and identical(@comes_before, old @comes_before)
  claim every other: GenerationId {
    other == target
      or ((identical(@row(other), (old self).row(other))
          or (succeeds and (excess else 0) > 0 and @has_dropped(old self, other)))
        and @content.has_same_copy(old @content, other))
  }

  claim @content.has_only_grown(old @content)
  claim every key: (Int, Number) {
    if succeeds and (old @generations).row(key) is some(earlier) {
      @generations.row(key) is some(later)
        and earlier.may_become(later)
        and (later.remnant == earlier.remnant or earlier.droppable() > 0)
    }
  } by {
    spec each = GenerationId { log: key.0, number: key.1 }
    prove each == target
      or identical(@row(each), (old self).row(each))
      or @has_dropped(old self, each)
  }

  id = GenerationId { log: @visited_log(visit).id, number }
  earlier = @generations.get((id.log, number)) else fail Rejection.missing
  var generation = earlier
  fresh = generation.receive(piece.start, piece.bytes)
  resent = piece.bytes[..piece.bytes.size - fresh.size]
  if @content.checksum(id, piece.seam_start(), piece.start) != piece.seam
      or @content.bytes(id, piece.start, piece.start + resent.size) != resent {
    fail Rejection.changed
  }

  @content.append(id, earlier.stored, fresh)
  if not @agrees_with_copy(id, generation.stored, earlier.awaited) { fail Rejection.changed }

  // The other copies have the same chunks, and so the same text.
  prove every other: GenerationId {
    if other != id and (old self).is_whole(other) {
      @is_whole(other) and @content.text(other) == (old @content).text(other)
    }
  } by {
    content.same_copy_has_same_text(old @content, @content, other)
  }

  // This comes before the generation is saved, so that a write can't drop the copy that it
  // finishes.
  if not fresh.is_empty() and quota is some(limit) {
    if earlier.length > limit.bytes { fail Rejection.full }  // No drops could ever make it fit.
    @make_room(visit.sender, limit.bytes - fresh.size)
  }

  @generations.put((id.log, number), generation)
  if not fresh.is_empty() {
    @ledger.add(visit.sender, visit.log, Usage {
      held: fresh.size,
      droppable: generation.droppable(),
    })

    @note_new_bytes(id.log)
  }

  generation.stored
}
