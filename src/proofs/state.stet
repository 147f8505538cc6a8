// Rules about several steps together. Nothing calls these functions, and `stet prove` proves that
// each one returns true.
part of state

// Takes a description through all of its steps, with any answers that a sender might give.
pub fn resumes_only_what_was_confirmed(
  edit state: State,
  visit: Visit,
  files: [File],
  answers: Answers,
  quota: Quota?,
) -> ProofOnly<Bool> {
  claim if succeeds and (old state).is_valid() { result }

  spec was = state
  lookalikes = state.lookalikes(visit, files)
  :matched(matches) = matching.decide(lookalikes, answers) else return proof_only(true)
  spec log = was.log_of(visit) else StoredLog { id: 0 }
  prove if was.is_valid() { was.tracks(log) and was.has_whole_copies() }
  prove every index in 0..files.size {
    if was.is_valid() { was.has_asked_about_all(log, index, files[index], answers) }
  } by {
    all_are_asked_about(was, log, files, lookalikes, answers, index)
  }

  resumptions = state.record_files(visit, files, matches, quota)
  prove every index in 0..files.size {
    if was.is_valid() {
      state.may_go_on(was, log, index, files[index], answers, resumptions[index])
    }
  } by {
    prove state.is_recorded(log, files[index], index, matches, resumptions[index])
    spec id = GenerationId { log: log.id, number: resumptions[index].number }
    if matches.first_where(pair => pair.file == index) is some(pair) {
      prove lookalikes.has(pair)
        and was.is_lookalike(pair, log, files)
        and log.id_at(pair.generation) == id
      prove was.has_right_checks(pair, id, files[index])
    }
  }

  proof_only(
    every index,
    file in files {
      was.has_asked_about_all(log, index, file, answers)
        and state.may_go_on(was, log, index, file, answers, resumptions[index])
    },
  )
}

// Takes a description through the same steps, and looks at each generation that had an id, where
// every file has another.
pub fn marks_what_vanished(
  edit state: State,
  visit: Visit,
  files: [File],
  answers: Answers,
  number: Number,
  quota: Quota?,
) -> ProofOnly<Bool> {
  claim if succeeds and (old state).is_valid() { result }

  spec was = state
  lookalikes = state.lookalikes(visit, files)
  :matched(matches) = matching.decide(lookalikes, answers) else return proof_only(true)
  spec log = was.log_of(visit) else StoredLog { id: 0 }
  prove if was.is_valid() { was.tracks(log) and was.has_whole_copies() }
  resumptions = state.record_files(visit, files, matches, quota)

  id = GenerationId { log: state.visited_log(visit).id, number }
  prove every index in 0..files.size {
    if was.is_valid() and was.row(id) is some(earlier) and has_vanished(earlier, files) {
      resumptions[index].number != number
    }
  } by {
    if matches.first_where(pair => pair.file == index) is some(pair) {
      prove lookalikes.has(pair) and was.is_lookalike(pair, log, files)
    }
  }

  gaps = state.generation(id).gaps()
  proof_only(
    if was.row(id) is some(earlier) and earlier.source is :open and has_vanished(earlier, files) {
      gaps.has(:unknown(earlier.length))
    }
  )
}

spec fn has_vanished(generation: Generation, files: [File]) -> Bool {
  generation.file_id is not none
    and every file in files { file.id is not none and file.id != generation.file_id }
}

// Makes the same write in two States that differ in another sender's logs, and compares the
// replies.
pub fn write_ignores_other_senders(
  edit one: State,
  edit other: State,
  stranger: Name,
  visit: Visit,
  number: Number,
  piece: Piece,
  quota: Quota?,
) -> Bool fails nothing {
  claim if (old one).is_valid()
      and (old other).is_valid()
      and stranger != visit.sender
      and (old other).differs_only_for(stranger, old one) {
    result
  }

  spec id = GenerationId { log: one.log_of(visit)?.id else 0, number }
  proof {
    if one.content.is_sound(id) and other.content.has_same_copy(one.content, id) {
      content.same_copy_has_same_text(one.content, other.content, id)
    }
  }

  reply_to_write(edit one, visit, number, piece, quota)
    == reply_to_write(edit other, visit, number, piece, quota)
}

type Reply = stored(Offset) | refused(Rejection)

fn reply_to_write(
  edit state: State,
  visit: Visit,
  number: Number,
  piece: Piece,
  quota: Quota?,
) -> Reply {
  :stored(state.write(visit, number, piece, quota) catch reason { return :refused(reason) })
}

// Whether a file was asked for all that it would share with each copy that it looks like, out of
// all of the log's copies.
spec fn State.has_asked_about_all(
  self,
  log: StoredLog,
  index: Size,
  file: File,
  answers: Answers,
) -> Bool {
  every number: Number {
    id = GenerationId { log: log.id, number }
    end = min(@copy_size(id), file.length)
    if @looks_like(id, file) and end > 0 {
      answers.has(Question { file: index, stretch: Stretch { start: 0, end } })
    }
  }
}

// Whether a file's generation is new, or else had no other id, and its sender gave the checksum of
// that very copy, up to where it's told to go on. That's the whole copy, unless the generation will
// take no more bytes.
spec fn State.may_go_on(
  self,
  was: State,
  log: StoredLog,
  index: Size,
  file: File,
  answers: Answers,
  resumption: Resumption,
) -> Bool {
  id = GenerationId { log: log.id, number: resumption.number }
  end = resumption.offset
  if resumption.finding is :new { return was.row(id) is none and end == 0 }
  earlier = was.row(id) else return false
  (earlier.file_id is none or file.id is none or earlier.file_id == file.id)
    and end <= min(was.copy_size(id), file.length)
    and (end == was.copy_size(id) or (@row(id) is some(generation) and generation.is_over()))
    and (end == 0
      or (answers.get(Question { file: index, stretch: Stretch { start: 0, end } }) is some(answer)
        and was.is_sum_of_start(answer, id, end)))
}

proof fn all_are_asked_about(
  state: State,
  log: StoredLog,
  files: [File],
  pairs: [Lookalike],
  answers: Answers,
  index: Size,
) {
  require state.tracks(log), index < files.size
  require every pair in pairs {
    state.is_lookalike(pair, log, files) and matching.is_answered(pair, answers)
  }

  require every position in 0..log.present.size {
    if state.looks_like(log.id_at(position), files[index]) { has_pair(pairs, index, position) }
  }

  claim state.has_asked_about_all(log, index, files[index], answers)
}
