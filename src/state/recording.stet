// Records a description, once its files have been matched.
part of state

pub type Finding = new | same | renamed

// Tells a sender which generation a file is, and where to go on from.
pub data Resumption { number: Number, offset: Offset, finding: Finding }

// Records the files that a log has now. A file with no match begins a generation, and a generation
// with no match is gone for good. If this fails, the draft has to be discarded.
pub fn State.record_files(
  edit self,
  visit: Visit,
  files: [File],
  matches: [Lookalike],
  quota: Quota?,
) -> List<Resumption> {
  require matching.keeps_order(matches)

  spec was = old self
  spec visited = was.log_of(visit) else StoredLog { id: 0 }
  spec earlier_total = was.ledger.usage(visit.sender).generations
  claim if succeeds { was.log_of(visit) is not none and result.size == files.size }
  claim if was.log_of(visit) is not none
      and visited.generation_count + files.size <= max_generations
      and (quota is not some(limit) or earlier_total + files.size <= limit.generations) {
    succeeds
  }

  // Its new generations are counted, and any that it begins leave the sender within its quota.
  claim if succeeds and @log_of(visit) is some(log) {
    total = @ledger.usage(visit.sender).generations
    total == earlier_total + log.generation_count - visited.generation_count
      and (total == earlier_total or quota is not some(limit) or total <= limit.generations)
      and @ledger.usage(visit.sender).held == was.ledger.usage(visit.sender).held
  }

  // A file goes on with the copy that it was matched to, from where that ends. Any other begins a
  // generation that didn't exist.
  claim if succeeds and was.tracks(visited) {
    every index, file in files { @is_recorded(visited, file, index, matches, result[index]) }
  }

  // Those generations are the log's files now, each once, and all of its others are gone.
  claim if succeeds and was.tracks(visited) {
    @log_of(visit) is some(log)
      and log.id == visited.id
      and @tracks(log)
      and log.present == result.map(each => each.number)
  }

  // One that's left out learns nothing about its end, so its gaps cover all that wasn't seen.
  claim every number: Number {
    if succeeds and not any each in result { each.number == number } {
      @has_same_end(was, GenerationId { log: visited.id, number })
    }
  }

  claim if succeeds and was.is_valid() { @is_valid() and @differs_only_for(visit.sender, was) }

  // No copy gains or loses a byte, and no other log changes.
  claim identical(@content, old @content)
    and @logs.differs_only_at(old @logs, (visit.sender, visit.log))
  claim every id: GenerationId { @is_kept(was, visited.id, id) }
  claim every key: (Int, Number) {
    if (old @generations).row(key) is some(earlier) {
      @generations.row(key) is some(later)
        and earlier.may_become(later)
        and later.remnant == earlier.remnant
        and @comes_before.row(key) == (old @comes_before).row(key)
    }
  } by {
    prove @is_kept(was, visited.id, GenerationId { log: key.0, number: key.1 })
  }

  var log = @visited_log(visit)
  earlier_count = log.generation_count
  earlier_droppable = @droppable_in_present(log)
  resumptions = @record_each_file(edit log, files, matches)
  present = resumptions.map(resumption => resumption.number)
  @mark_others_gone(log, present)
  added = Usage {
    droppable: @droppable_in_present(log) - earlier_droppable,
    generations: log.generation_count - earlier_count,
  }

  @count_description(visit, added, quota)
  log.present = present
  @logs.put((visit.sender, visit.log), log)
  resumptions
}

// Gives each file the generation that it was matched to, or a new one.
fn State.record_each_file(
  edit self,
  edit log: StoredLog,
  files: [File],
  matches: [Lookalike],
) -> List<Resumption> {
  proved require matching.is_in_order(matches)

  spec was = self
  spec visited = log
  var resumptions = List<Resumption>()
  for index, file in files {
    invariant @has_only_recorded(was, visited.id)
    invariant identical(log, StoredLog { ..visited, generation_count: log.generation_count })
    invariant 0 <= log.generation_count - visited.generation_count <= index
      and resumptions.size == index
    invariant if was.tracks(visited) {
      every done in 0..index {
        @is_recorded(visited, files[done], done, matches, resumptions[done])
      }
    }

    invariant if was.tracks(visited) { @tracks_so_far(visited, log.generation_count, resumptions) }
    invariant every number: Number {
      @has_same_end(was, GenerationId { log: log.id, number })
        or any each in resumptions { each.number == number }
    }

    if matches.first_where(pair => pair.file == index) is some(pair) {
      id = GenerationId { log: log.id, number: log.present[pair.generation] }
      resumptions.push(@resume(id, file))
    } else {
      next_match = matches.first_where(pair => pair.file > index)
      resumptions.push(@begin_generation(edit log, file, next_match?.generation))
    }
  }

  resumptions
}

// If a newer file was matched, the generation goes in front of the one at that position in
// `log.present`.
fn State.begin_generation(edit self, edit log: StoredLog, file: File, newer: Size?) -> Resumption {
  number = Number.of(log.generation_count + 1) else fail Rejection.full
  log.generation_count = number
  @generations.insert((log.id, number), Generation(file))
  if newer is some(position) {
    @comes_before.insert((log.id, number), log.present[position])
  }

  Resumption { number, offset: 0, finding: :new }
}

fn State.resume(edit self, id: GenerationId, file: File) -> Resumption {
  claim identical(self, State { ..old self, generations: @generations })
  claim @generations.differs_only_at(old @generations, (id.log, id.number))
  claim result.number == id.number and result.finding is not :new
  claim (old self).row(id) is some(earlier)
    and @row(id) is some(later)
    and earlier.source is not :gone
    and earlier.may_become(later)
    and later.stored == earlier.stored
    and later.remnant == earlier.remnant
    and later.is_up_to_date(file)
    and result.offset == min(later.stored, file.length)

  var generation = @generation(id)
  finding: Finding = if generation.name == file.name { :same } else { :renamed }
  generation.resume(file)
  @generations.put((id.log, id.number), generation)
  Resumption { number: id.number, offset: generation.shared_size(file), finding }
}

// Ends each generation that the log's previous description had, unless it's still `present`.
fn State.mark_others_gone(edit self, log: StoredLog, present: [Number]) {
  spec was = self
  for at, number in log.present {
    invariant @has_only_recorded(was, log.id)
    invariant every id: GenerationId { @has_same_end(was, id) }
    invariant every each: Number {
      id = GenerationId { log: log.id, number: each }
      if log.present[..at].has(each) and not present.has(each) and was.row(id) is not none {
        @row(id) is some(generation) and generation.source is :gone
      } else {
        identical(@row(id), was.row(id))
      }
    }

    if present.has(number) { continue }
    _ = @generations.update((log.id, number), generation => generation.mark_gone())
  }
}

// Only a generation that the previous description had can become droppable by this one.
fn State.droppable_in_present(self, log: StoredLog) -> Int {
  log.present.sum(number => @generation(GenerationId { log: log.id, number }).droppable())
}

// Adds to the sender's totals, and fails if that's by new generations that pass its quota.
fn State.count_description(edit self, visit: Visit, added: Usage, quota: Quota?) {
  @ledger.add(visit.sender, visit.log, added)
  if added.generations > 0
      and quota is some(limit)
      and @ledger.usage(visit.sender).generations > limit.generations {
    fail Rejection.full
  }
}
