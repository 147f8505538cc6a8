// The terms that the State's claims are written in. None of this is built.
part of state

// What's true of every State that the server saves.
spec fn State.is_valid(self) -> Bool {
  log_count = @logs.count_in(:all)
  @has_whole_copies()
    and (every key: (Name, Name) {
      if @logs.row(key) is some(log) { log.id <= log_count and @tracks(log) }
    })
    // No two logs share their generations, and a new log will have none.
    and (every key: (Name, Name) {
      every other: (Name, Name) {
        if @logs.row(key) is some(log) and @logs.row(other)?.id == some(log.id) { key == other }
      }
    })
    and every id: GenerationId {
      if id.log > log_count { @row(id) is none }
    }
}

pub proof fn a_new_state_is_valid() { claim State {}.is_valid() }

pub spec fn State.row(self, id: GenerationId) -> Generation? {
  @generations.row((id.log, id.number))
}

// The visit's log, unless its sender has begun to describe it again since.
spec fn State.log_of(self, visit: Visit) -> StoredLog? {
  log = try @logs.row((visit.sender, visit.log))
  if log.visits == visit.number { log } else { none }
}

pub spec fn State.has_whole_copies(self) -> Bool {
  every id: GenerationId { @is_dropped(id) or @is_whole(id) }
}

// Whether a copy's chunks hold exactly the bytes that its generation counts as stored.
spec fn State.is_whole(self, id: GenerationId) -> Bool {
  @content.is_sound(id) and @content.text(id).size == (@row(id)?.stored else 0)
}

// Whether a log's generations are numbered without a hole, and its latest description has each of
// them once, but for those that are gone.
spec fn State.tracks(self, log: StoredLog) -> Bool {
  (every later in 0..log.present.size {
    every earlier in 0..later { log.present[earlier] != log.present[later] }
  })
    and every number: Number {
      generation = @row(GenerationId { log: log.id, number })
      (generation is not none) == (number <= log.generation_count)
        and log.present.has(number) == (generation is some(found) and found.source is not :gone)
    }
}

// Whether every other sender has the same totals and logs as before, with the same generations,
// order and bytes.
spec fn State.differs_only_for(self, sender: Name, before: State) -> Bool {
  @ledger.differs_only_for(sender, before.ledger) and every key: (Name, Name) {
    if key.0 != sender {
      identical(@logs.row(key), before.logs.row(key)) and every id: GenerationId {
        if @logs.row(key)?.id == some(id.log) {
          identical(@row(id), before.row(id))
            and @comes_before.row((id.log, id.number))
              == before.comes_before.row((id.log, id.number))
            and (@is_dropped(id) or @content.has_same_copy(before.content, id))
        }
      }
    }
  }
}

// ## Finding lookalikes

// The generation at a position in a log's latest description.
spec fn StoredLog.id_at(self, position: Int) -> GenerationId {
  GenerationId { log: @id, number: @present.get(position) else 1 }
}

// Whether a pair is of one of the files and a copy that it looks like, with that copy's checks.
spec fn State.is_lookalike(self, pair: Lookalike, log: StoredLog, files: [File]) -> Bool {
  id = log.id_at(pair.generation)
  pair.generation < log.present.size
    and pair.file < files.size
    and @looks_like(id, files[pair.file])
    and @has_right_checks(pair, id, files[pair.file])
}

spec fn has_pair(pairs: [Lookalike], file: Int, position: Int) -> Bool {
  any pair in pairs { pair.file == file and pair.generation == position }
}

// Whether nothing in a file's description rules out a copy.
spec fn State.looks_like(self, id: GenerationId, file: File) -> Bool {
  @row(id) is some(generation)
    and generation.could_be(file)
    and (generation.is_dropped() or fit(file.samples, @content.text(id)))
}

// Whether each of the samples that lies within the text has the text's checksum there.
spec fn fit(samples: [Sample], text: [u8]) -> Bool {
  every sample in samples {
    Stretch { start, end } = sample.stretch
    if end <= text.size { sample.checksum == sha256_of(text[start..end]) }
  }
}

// Whether a pair's checks come from its own copy. They're the checksum of all that the file would
// share with that, and the samples that it awaits if the file could add to it.
spec fn State.has_right_checks(self, pair: Lookalike, id: GenerationId, file: File) -> Bool {
  generation = @row(id) else return false
  shared = min(@copy_size(id), file.length)
  may_add = not file.is_closed or file.length > @copy_size(id)
  pair.is_cut_short == (file.length < generation.length)
    and (shared == 0 or any check in pair.checks { @checks_start(check, id, shared) })
    and (not may_add or every sample in generation.awaited { pair.checks.has(sample) })
    and every check in pair.checks {
      @checks_start(check, id, shared) or generation.awaited.has(check)
    }
}

spec fn State.checks_start(self, check: Sample, id: GenerationId, size: Int) -> Bool {
  check.stretch.start == 0
    and check.stretch.end == size
    and @is_sum_of_start(check.checksum, id, size)
}

// How many bytes a copy has, or had until it was dropped.
spec fn State.copy_size(self, id: GenerationId) -> Int {
  if @is_dropped(id) { @row(id)?.stored else 0 } else { @content.text(id).size }
}

// Whether this is the checksum of a copy's first bytes. A dropped copy has just one such checksum
// left, which `has_dropped` ties to the bytes that it had.
spec fn State.is_sum_of_start(self, checksum: Checksum, id: GenerationId, size: Int) -> Bool {
  if @row(id) is some(generation) and generation.remnant is some(remnant) {
    return size == generation.remaining_length() and checksum == remnant
  }

  text = @content.text(id)
  0 <= size <= text.size and checksum == sha256_of(text[..size])
}

// ## Recording a description

// Whether a file's generation is the one that it was matched to, or else a new one, and has taken
// in its description.
spec fn State.is_recorded(
  self,
  log: StoredLog,
  file: File,
  index: Int,
  matches: [Lookalike],
  resumption: Resumption,
) -> Bool {
  id = GenerationId { log: log.id, number: resumption.number }
  generation = @row(id) else return false
  generation.is_up_to_date(file)
    and resumption.offset == min(generation.stored, file.length)
    and match matches.first_where(pair => pair.file == index) {
      some(pair) => resumption.finding is not :new
        and log.present.get(pair.generation) == some(resumption.number)
      none => resumption.finding is :new and resumption.number > log.generation_count
    }
}

// Whether a generation has the same bytes and place as before, and is untouched unless it's in this
// log.
spec fn State.is_kept(self, was: State, log: Int, id: GenerationId) -> Bool {
  key = (id.log, id.number)
  has_same_place = @comes_before.row(key) == was.comes_before.row(key)
  if id.log != log { return identical(@row(id), was.row(id)) and has_same_place }
  earlier = was.row(id) else return (@row(id)?.stored else 0) == 0 and not @is_dropped(id)
  later = @row(id) else return false
  earlier.may_become(later)
    and later.stored == earlier.stored
    and later.remnant == earlier.remnant
    and has_same_place
}

// Whether no more has changed than a description of this log may change in its generations.
spec fn State.has_only_recorded(self, was: State, log: Int) -> Bool {
  identical(self, State { ..was, generations: @generations, comes_before: @comes_before })
    and every id: GenerationId { @is_kept(was, log, id) }
}

// What `tracks` becomes partway through a description, when the log has `count` generations. Each
// file so far has a generation of its own, each new generation has a file, and none has gone yet.
spec fn State.tracks_so_far(self, log: StoredLog, count: Int, resumptions: [Resumption]) -> Bool {
  (every later in 0..resumptions.size {
    every earlier in 0..later { resumptions[earlier].number != resumptions[later].number }
  })
    and every number: Number {
      generation = @row(GenerationId { log: log.id, number })
      is_new = log.generation_count < number <= count
      (generation is not none) == (number <= count)
        and (log.present.has(number) or is_new)
          == (generation is some(found) and found.source is not :gone)
        and (not is_new or any each in resumptions { each.number == number })
    }
}

// Whether as much is known of where a generation ends as before.
spec fn State.has_same_end(self, was: State, id: GenerationId) -> Bool {
  @row(id)?.length == was.row(id)?.length and @row(id)?.has_known_end == was.row(id)?.has_known_end
}

// ## Writing

// Whether a generation takes the piece, and that agrees with its copy's text and with the samples
// that it completes.
spec fn is_right_for(piece: Piece, generation: Generation, text: [u8]) -> Bool {
  end = piece.start + piece.bytes.size
  end <= max_length
    and takes_bytes_up_to(generation, end)
    and follows(piece, text)
    and fit(generation.awaited, extended(text, piece))
}

spec fn takes_bytes_up_to(generation: Generation, end: Int) -> Bool {
  not generation.is_dropped()
    and (generation.source is :open or (generation.source is :closed and end <= generation.length))
}

// Whether a piece could be from a file that begins with the text: it leaves no hole, its seam is
// the text's, and so are the bytes that it sends again.
spec fn follows(piece: Piece, text: [u8]) -> Bool {
  overlap = min(text.size - piece.start, piece.bytes.size)
  piece.start <= text.size
    and piece.seam == sha256_of(text[max(piece.start - 1_024, 0)..piece.start])
    and piece.bytes[..overlap] == text[piece.start..piece.start + overlap]
}

// The text, and then whatever the piece has beyond its end.
spec fn extended(text: [u8], piece: Piece) -> [u8] {
  text + piece.bytes[(text.size - piece.start).clamp(0, piece.bytes.size)..]
}

// Whether a generation has at most gained bytes, with no change in what's known of its file.
spec fn has_only_received(earlier: Generation, later: Generation) -> Bool {
  earlier.may_become(later)
    and later.source == earlier.source
    and later.file_id == earlier.file_id
    and later.remnant == earlier.remnant
}

// ## Dropping

// Whether `added` more bytes would take a sender past its quota.
spec fn needs_drops(added: Int, usage: Usage, quota: Quota?) -> Bool {
  added > 0 and quota is some(limit) and usage.held + added > limit.bytes
}

// Whether `added` more bytes would fit once every droppable copy had gone, and their file is no
// larger than the whole quota.
spec fn can_fit(added: Int, file_length: Int, usage: Usage, quota: Quota?) -> Bool {
  limit = quota else return true
  added == 0 or (file_length <= limit.bytes and usage.held - usage.droppable + added <= limit.bytes)
}

// Whether a generation was droppable, and has only swapped its bytes for their checksum.
spec fn State.has_dropped(self, was: State, id: GenerationId) -> Bool {
  earlier = was.row(id) else return false
  later = @row(id) else return false
  remnant = later.remnant else return false
  later.is_drop_of(earlier)
    and (not was.is_whole(id) or was.is_sum_of_start(remnant, id, earlier.remaining_length()))
}

// Whether nothing has changed, except that some of a sender's copies have been dropped.
spec fn State.has_only_made_room(self, was: State, sender: Name) -> Bool {
  identical(self, State {
    ..was,
    generations: @generations,
    leftovers: @leftovers,
    ledger: @ledger,
  })
    and @ledger.differs_only_for(sender, was.ledger)
    and every id: GenerationId {
      identical(@row(id), was.row(id))
        or (@has_dropped(was, id)
          and any name: Name { was.logs.row((sender, name))?.id == some(id.log) })
    }
}

// Whether the chunks are as they were, except that some of dropped copies are gone.
spec fn State.has_only_swept(self, was: State) -> Bool {
  every key: ChunkKey {
    @content.has_same_chunk(was.content, key)
      or (@content.lacks_chunk(key) and @is_dropped(GenerationId { log: key.0, number: key.1 }))
  }
}
