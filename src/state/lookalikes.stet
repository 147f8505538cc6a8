// Finds the copies that a described file might continue, for matching.stet to choose among.
part of state

// Pairs each file with each copy that its description doesn't rule out. No other connection can
// change those copies during the visit, so the pairs hold while the sender is asked about them.
pub fn State.lookalikes(self, visit: Visit, files: [File]) -> List<Lookalike> {
  claim succeeds == (@log_of(visit) is not none)
  claim if succeeds { matching.has_no_repeats(result) }

  // Each pair looks alike, and is to be checked against its own copy.
  claim if succeeds and @log_of(visit) is some(visited) and @has_whole_copies() {
    every pair in result { @is_lookalike(pair, visited, files) }
  }

  // No copy that fits a file is left out, so all of them are asked about.
  claim if succeeds and @log_of(visit) is some(visited) and @has_whole_copies() {
    every position in 0..visited.present.size {
      every index, file in files {
        if @looks_like(visited.id_at(position), file) { has_pair(result, index, position) }
      }
    }
  }

  log = @visited_log(visit)
  var pairs = List<Lookalike>()
  for position, number in log.present {
    invariant matching.has_no_repeats(pairs) and every pair in pairs { pair.generation < position }
    invariant if @has_whole_copies() {
      every pair in pairs { @is_lookalike(pair, log, files) }
    }

    invariant if @has_whole_copies() {
      every done in 0..position {
        every index, file in files {
          if @looks_like(log.id_at(done), file) { has_pair(pairs, index, done) }
        }
      }
    }

    id = GenerationId { log: log.id, number }
    generation = @generation(id)
    for index, file in files {
      invariant matching.has_no_repeats(pairs) and every pair in pairs {
        pair.generation < position or (pair.generation == position and pair.file < index)
      }

      invariant if @has_whole_copies() {
        every pair in pairs { @is_lookalike(pair, log, files) }
      }

      invariant if @has_whole_copies() {
        every done in 0..position {
          every i, each in files {
            if @looks_like(log.id_at(done), each) { has_pair(pairs, i, done) }
          }
        }
      }

      invariant if @has_whole_copies() {
        every i in 0..index {
          if @looks_like(id, files[i]) { has_pair(pairs, i, position) }
        }
      }

      if generation.could_be(file)
          and (generation.is_dropped() or @agrees_with_copy(id, generation.stored, file.samples)) {
        shared = generation.remnant else @content.checksum(id, 0, generation.shared_size(file))
        checks = generation.checks(file, shared)
        pairs.push(Lookalike {
          file: index,
          generation: position,
          checks,
          is_cut_short: generation.is_cut_short_in(file),
          witnesses: matching.witnesses_for(index, checks, files),
        })
      }
    }
  }

  pairs
}

// A sample that goes past the copy's end can't be compared, so it doesn't disagree.
fn State.agrees_with_copy(self, id: GenerationId, copy_size: Offset, samples: [Sample]) -> Bool {
  claim if @content.is_sound(id) and @content.text(id).size == copy_size {
    result == fit(samples, @content.text(id))
  }

  for sample in samples {
    Stretch { start, end } = sample.stretch
    if end <= copy_size and @content.checksum(id, start, end) != sample.checksum { return false }
  }

  true
}
