// The stored data, and the rules that every change to it has to follow.
part dropping, state_terms, proofs/state

import error
import sha256 { sha256_of }
import server/marks
import server/rules
import server/saved_state
import server/store
import ./content { ChunkKey, Content }
import ./evidence { Checksum, File, Piece, Sample, Stretch }
import ./generations { Generation }
import ./ledger { Ledger, Usage }
import ./matching { Answers, Lookalike, Question }
import ./order
import ./quotas { Quota }
import ./rejection { Rejection }
import ./values { GenerationId, Name, Number, Offset, max_generations, max_length }

const max_logs_per_sender = 10_000

// A log is a series of files on one sender's machine.
pub data StoredLog {
  id: Int,
  visits: Int = 0,      // how many times its sender has begun to describe it
  visited_at: Int = 0,  // the State's clock at the latest of those
  generation_count: Size = 0,
  present: List<Number> = [],  // the generations in its latest description, oldest first
}

// A connection's right to change a log, which lasts until the sender describes that log again.
pub type Visit { pub readonly sender: Name, log: Name, number: Int }

pub type State {
  logs: store.Table<(Name, Name), StoredLog> = store.Table(),           // by sender and name
  generations: store.Table<(Int, Number), Generation> = store.Table(),  // by log id and number
  // For a generation that was described only after a newer one, the one that it goes in front of.
  comes_before: store.Table<(Int, Number), Number> = store.Table(),
  pub readonly content: Content = Content(),
  // A stack, by position from 0. The latest are swept first, so that the many small chunks of a
  // copy that was written a line at a time don't keep large ones waiting.
  leftovers: store.Table<Int, Leftover> = store.Table(),
  pub readonly ledger: Ledger = Ledger(),
  // By log id, the clock when it last gained bytes. Saving that in the log's row would slow writes.
  written_at: store.Table<Int, Int> = store.Table(),
  pub readonly clock: Int = 0,  // It ticks when any log is visited, or gains bytes.
}

pub State is store.Tables { clock as "visit_count" }

pub fn State.new() -> State { State {} }

pub const database = saved_state.Database<State>.new()

pub State is saved_state.Stored {
  // These are proved of every change, and all but the last are checked as the server runs too.
  fn rules(before: State, after: State, edit tx: saved_state.Tx) {
    logs_are_kept =
      after.logs.all_changes(before.logs, (_, was, now) => { was is none or now?.id == was?.id })
    kept_logs = tx.keeps_rule("a log is never removed or replaced", logs_are_kept)
    proved require kept_logs

    copies_only_grow = after.generations.all_changes(before.generations, (_, was, now) => {
      match (was, now) {
        (some(earlier), some(later)) => earlier.may_become(later)
          and (later.remnant == earlier.remnant or earlier.droppable() > 0)
        (some(_), none) => false
        (none, _) => true
      }
    })

    kept_copies = tx.keeps_rule(
      "a copy only grows until it's complete or cut, and then can only be dropped",
      copies_only_grow,
    )
    proved require kept_copies

    bytes_are_kept = after.content.has_kept_chunks(before.content, id => after.is_dropped(id))
    kept_bytes =
      tx.keeps_rule("a stored byte never changes, and stays until it's dropped", bytes_are_kept)
    proved require kept_bytes

    places_are_fixed = after.comes_before.all_changes(
      before.comes_before,
      (key, _, _) => not before.generations.has(key),
    )
    kept_places = tx.keeps_rule("a generation keeps its place in the order", places_are_fixed)
    proved require kept_places

    if not tx.skips_proof {
      proved require if before.is_valid() { after.is_valid() }
    }
  }
}

// Runs `apply` on a draft of the State, and waits until its edits are on disk. If it fails, they're
// discarded. A small change that's `essential` may use the store's reserves of disk and memory.
pub fn change<T: Copy + Owned>(
  apply: pure fn(edit State) -> T fails Rejection uses nothing allowing marks.Rows,
  essential: Bool = false,
) -> T fails Rejection {
  claim if succeeds { saved_state.Database.change returned _ }

  database.change(rules.no_caller(), (state, tx) => {
    if essential { tx.allow_when_full() }
    apply(edit state)
  }) catch error.Error(e) {
    Log.line("can't save a change: {e}")
    fail if e.status == 507 and e.had_no_effect() { Rejection.full } else { Rejection.down }
  }
}

// Runs `read_from` on the saved State. It may read tables on disk.
pub fn query<T: Copy + Owned>(
  read_from: pure fn(State) -> T fails Rejection uses nothing allowing marks.Rows,
) -> T fails Rejection {
  store.read_state(database.state(), state => read_from(state)) catch error.Error(e) {
    Log.line("can't read the store: {e}")
    fail Rejection.down
  }
}

// ## Senders

// Creates the log if it's new, and ends any earlier visit to it. `since` is the clock from
// before the sender looked at its files. If the log has had a visit after that, this description
// may be the older of the two, and its shorter files would be taken for new ones.
pub fn State.begin_visit(edit self, sender: Name, name: Name, since: Int) -> Visit {
  claim if succeeds {
    result.sender == sender and result.log == name and @log_of(result) is not none
  }

  claim if (old self).is_valid() { @is_valid() and @differs_only_for(sender, old self) }
  claim identical(self, State { ..old self, logs: @logs, clock: @clock })
  claim every key: (Name, Name) {
    key == (sender, name) or identical(@logs.row(key), (old @logs).row(key))
  }

  // Every earlier visit to it ends.
  claim if succeeds and (old @logs).row((sender, name)) is some(earlier) {
    identical(
      @logs.row((sender, name)),
      some(StoredLog { ..earlier, visits: earlier.visits + 1, visited_at: @clock }),
    )
  }

  // It's refused just when the log has had a later visit, and it counts as later than all so far.
  claim if (old @logs).row((sender, name)) is some(earlier) {
    if earlier.visited_at > since { fails :stale } else { succeeds }
  }

  claim if succeeds {
    @clock > old @clock and @logs.row((sender, name))?.visited_at == some(@clock)
  }

  var log = @logs.get((sender, name)) else {
    if @logs.count_under(sender) >= max_logs_per_sender { fail Rejection.full }
    StoredLog { id: @logs.size() + 1 }
  }

  if log.visited_at > since { fail Rejection.stale }
  @clock += 1
  log.visits += 1
  log.visited_at = @clock
  @logs.put((sender, name), log)
  Visit { sender, log: name, number: log.visits }
}

// A description from before a write may give a file as shorter than its copy, as if it was emptied.
pub fn State.was_written_since(self, visit: Visit, since: Int) -> Bool {
  @written_at.get(@visited_log(visit).id) is some(time) and time > since
}

fn State.visited_log(self, visit: Visit) -> StoredLog {
  log = @logs.get((visit.sender, visit.log)) else panic("a visit's log exists")
  if log.visits != visit.number { fail Rejection.stale }
  log
}

// Pairs each file with each copy that its description doesn't rule out. No other connection can
// change those copies during the visit, so the pairs hold while the sender is asked about them.
pub fn State.lookalikes(self, visit: Visit, files: [File]) -> List<Lookalike> {
  claim succeeds == (@log_of(visit) is not none)
  claim if succeeds { matching.has_no_repeats(result) }

  // Each pair looks alike, and is to be checked against its own copy.
  claim if succeeds and @log_of(visit) is some(visited) and @has_whole_copies() {
    every pair in result { @is_lookalike(pair, visited, files) }
  }

  // No copy that fits a file is left out, so all of them are asked about.
  claim if succeeds and @log_of(visit) is some(visited) and @has_whole_copies() {
    every position in 0..visited.present.size {
      every index, file in files {
        if @looks_like(visited.id_at(position), file) { has_pair(result, index, position) }
      }
    }
  }

  log = @visited_log(visit)
  var pairs = List<Lookalike>()
  for position, number in log.present {
    invariant matching.has_no_repeats(pairs) and every pair in pairs { pair.generation < position }
    invariant if @has_whole_copies() {
      every pair in pairs { @is_lookalike(pair, log, files) }
    }

    invariant if @has_whole_copies() {
      every done in 0..position {
        every index, file in files {
          if @looks_like(log.id_at(done), file) { has_pair(pairs, index, done) }
        }
      }
    }

    id = GenerationId { log: log.id, number }
    generation = @generation(id)
    for index, file in files {
      invariant matching.has_no_repeats(pairs) and every pair in pairs {
        pair.generation < position or (pair.generation == position and pair.file < index)
      }

      invariant if @has_whole_copies() {
        every pair in pairs { @is_lookalike(pair, log, files) }
      }

      invariant if @has_whole_copies() {
        every done in 0..position {
          every i, each in files {
            if @looks_like(log.id_at(done), each) { has_pair(pairs, i, done) }
          }
        }
      }

      invariant if @has_whole_copies() {
        every i in 0..index {
          if @looks_like(id, files[i]) { has_pair(pairs, i, position) }
        }
      }

      if generation.could_be(file)
          and (generation.is_dropped() or @agrees_with_copy(id, generation.stored, file.samples)) {
        shared = generation.remnant else @content.checksum(id, 0, generation.shared_size(file))
        checks = generation.checks(file, shared)
        pairs.push(Lookalike {
          file: index,
          generation: position,
          checks,
          is_cut_short: generation.is_cut_short_in(file),
          witnesses: matching.witnesses_for(index, checks, files),
        })
      }
    }
  }

  pairs
}

// A sample that goes past the copy's end can't be compared, so it doesn't disagree.
fn State.agrees_with_copy(self, id: GenerationId, copy_size: Offset, samples: [Sample]) -> Bool {
  claim if @content.is_sound(id) and @content.text(id).size == copy_size {
    result == fit(samples, @content.text(id))
  }

  for sample in samples {
    Stretch { start, end } = sample.stretch
    if end <= copy_size and @content.checksum(id, start, end) != sample.checksum { return false }
  }

  true
}

pub type Finding = new | same | renamed

// Tells a sender which generation a file is, and where to go on from.
pub data Resumption { number: Number, offset: Offset, finding: Finding }

// Records the files that a log has now. A file with no match begins a generation, and a generation
// with no match is gone for good. If this fails, the draft has to be discarded.
pub fn State.record_files(
  edit self,
  visit: Visit,
  files: [File],
  matches: [Lookalike],
  quota: Quota?,
) -> List<Resumption> {
  require matching.keeps_order(matches)

  spec was = old self
  spec visited = was.log_of(visit) else StoredLog { id: 0 }
  spec earlier_total = was.ledger.usage(visit.sender).generations
  claim if succeeds { was.log_of(visit) is not none and result.size == files.size }
  claim if was.log_of(visit) is not none
      and visited.generation_count + files.size <= max_generations
      and (quota is not some(limit) or earlier_total + files.size <= limit.generations) {
    succeeds
  }

  // Its new generations are counted, and any that it begins leave the sender within its quota.
  claim if succeeds and @log_of(visit) is some(log) {
    total = @ledger.usage(visit.sender).generations
    total == earlier_total + log.generation_count - visited.generation_count
      and (total == earlier_total or quota is not some(limit) or total <= limit.generations)
      and @ledger.usage(visit.sender).held == was.ledger.usage(visit.sender).held
  }

  // A file goes on with the copy that it was matched to, from where that ends. Any other begins a
  // generation that didn't exist.
  claim if succeeds and was.tracks(visited) {
    every index, file in files { @is_recorded(visited, file, index, matches, result[index]) }
  }

  // Those generations are the log's files now, each once, and all of its others are gone.
  claim if succeeds and was.tracks(visited) {
    @log_of(visit) is some(log)
      and log.id == visited.id
      and @tracks(log)
      and log.present == result.map(each => each.number)
  }

  // One that's left out learns nothing about its end, so its gaps cover all that wasn't seen.
  claim every number: Number {
    if succeeds and not any each in result { each.number == number } {
      @has_same_end(was, GenerationId { log: visited.id, number })
    }
  }

  claim if succeeds and was.is_valid() { @is_valid() and @differs_only_for(visit.sender, was) }

  // No copy gains or loses a byte, and no other log changes.
  claim identical(@content, old @content)
    and @logs.differs_only_at(old @logs, (visit.sender, visit.log))
  claim every id: GenerationId { @is_kept(was, visited.id, id) }
  claim every key: (Int, Number) {
    if (old @generations).row(key) is some(earlier) {
      @generations.row(key) is some(later)
        and earlier.may_become(later)
        and later.remnant == earlier.remnant
        and @comes_before.row(key) == (old @comes_before).row(key)
    }
  } by {
    prove @is_kept(was, visited.id, GenerationId { log: key.0, number: key.1 })
  }

  var log = @visited_log(visit), resumptions = List<Resumption>()
  earlier_count = log.generation_count
  earlier_droppable = @droppable_in_present(log)
  for index, file in files {
    invariant identical(@content, old @content) and identical(@logs, old @logs)
    invariant identical(@ledger, old @ledger)
    invariant identical(log, StoredLog { ..visited, generation_count: log.generation_count })
    invariant 0 <= log.generation_count - visited.generation_count <= index
      and resumptions.size == index
    invariant every id: GenerationId { @is_kept(was, visited.id, id) }
    invariant if was.tracks(visited) {
      every done in 0..index {
        @is_recorded(visited, files[done], done, matches, resumptions[done])
      }
    }

    invariant if was.tracks(visited) {
      every later in 0..index {
        every earlier in 0..later { resumptions[earlier].number != resumptions[later].number }
      }
    }

    invariant if was.tracks(visited) {
      every number: Number {
        generation = @row(GenerationId { log: log.id, number })
        is_new = visited.generation_count < number <= log.generation_count
        (generation is not none) == (number <= log.generation_count)
          and (visited.present.has(number) or is_new)
            == (generation is some(found) and found.source is not :gone)
          and (not is_new or any each in resumptions { each.number == number })
      }
    }

    invariant every number: Number {
      @has_same_end(was, GenerationId { log: log.id, number })
        or any each in resumptions { each.number == number }
    }

    if matches.first_where(pair => pair.file == index) is some(pair) {
      resumptions.push(
        @resume(GenerationId { log: log.id, number: log.present[pair.generation] }, file)
      )
    } else {
      number = Number.of(log.generation_count + 1) else fail Rejection.full
      log.generation_count = number
      @generations.insert((log.id, number), Generation(file))
      if matches.first_where(pair => pair.file > index) is some(newer) {
        @comes_before.insert((log.id, number), log.present[newer.generation])
      }

      resumptions.push(Resumption { number, offset: 0, finding: :new })
    }
  }

  present = resumptions.map(resumption => resumption.number)
  spec resumed = self
  for at, number in log.present {
    invariant identical(@content, old @content) and identical(@logs, old @logs)
    invariant identical(@ledger, old @ledger)
    invariant every id: GenerationId { @is_kept(was, visited.id, id) }
    invariant every id: GenerationId { @has_same_end(resumed, id) }
    invariant every each: Number {
      id = GenerationId { log: log.id, number: each }
      if log.present[..at].has(each) and not present.has(each) and resumed.row(id) is not none {
        @row(id) is some(generation) and generation.source is :gone
      } else {
        identical(@row(id), resumed.row(id))
      }
    }

    if present.has(number) { continue }
    _ = @generations.update((log.id, number), generation => generation.mark_gone())
  }

  @ledger.add(visit.sender, visit.log, Usage {
    droppable: @droppable_in_present(log) - earlier_droppable,
    generations: log.generation_count - earlier_count,
  })

  if log.generation_count > earlier_count
      and quota is some(limit)
      and @ledger.usage(visit.sender).generations > limit.generations {
    fail Rejection.full
  }

  log.present = present
  @logs.put((visit.sender, visit.log), log)
  resumptions
}

// A description can finish only the generations that the one before it had.
fn State.droppable_in_present(self, log: StoredLog) -> Int {
  log.present.sum(number => @generation(GenerationId { log: log.id, number }).droppable())
}

fn State.resume(edit self, id: GenerationId, file: File) -> Resumption {
  claim identical(self, State { ..old self, generations: @generations })
  claim @generations.differs_only_at(old @generations, (id.log, id.number))
  claim result.number == id.number and result.finding is not :new
  claim (old self).row(id) is some(earlier)
    and @row(id) is some(later)
    and earlier.source is not :gone
    and earlier.may_become(later)
    and later.stored == earlier.stored
    and later.remnant == earlier.remnant
    and later.is_up_to_date(file)
    and result.offset == min(later.stored, file.length)

  var generation = @generation(id)
  finding: Finding = if generation.name == file.name { :same } else { :renamed }
  generation.resume(file)
  @generations.put((id.log, id.number), generation)
  Resumption { number: id.number, offset: generation.shared_size(file), finding }
}

// Adds whatever a piece has beyond the end of a copy, and returns the copy's new size. It drops
// other copies if the quota calls for that. If this fails, the draft has to be discarded.
pub fn State.write(edit self, visit: Visit, number: Number, piece: Piece, quota: Quota?) -> Offset {
  spec log = (old self).log_of(visit)
  spec target = GenerationId { log: log?.id else 0, number }
  spec text = (old self).content.text(target)
  spec was = (old self).row(target)
  spec usage = (old @ledger).usage(visit.sender)
  spec added = max(piece.start + piece.bytes.size - (was?.stored else 0), 0)
  spec excess = if added > 0 and quota is some(limit) {
    usage.held + added - limit.bytes
  } else {
    none
  }

  spec is_oversized = added > 0 and quota is some(limit) and (was?.length else 0) > limit.bytes
  spec can_fit = not is_oversized and (excess is not some(needed) or needed <= usage.droppable)
  claim if succeeds { log is not none and was is not none }

  // A piece is accepted just when its generation has room for it, it agrees with the copy and with
  // the samples that it completes, and it can fit in the quota. Any other error comes before that.
  claim if log is not none and was is some(generation) and (old self).is_whole(target) {
    end = piece.start + piece.bytes.size
    has_room = (generation.source is :open and end <= max_length)
      or (generation.source is :closed and not generation.is_dropped() and end <= generation.length)
    is_right = has_room and follows(piece, text) and fit(generation.awaited, extended(text, piece))
    succeeds == (is_right and can_fit) and (fails :full) == (is_right and not can_fit)
  }

  // A refusal says why.
  claim if log is none { fails :stale } else if was is none { fails :missing }
  claim if (old self).is_dropped(target) { fails }
  claim if fails and log is not none and was is some(generation) {
    end = piece.start + piece.bytes.size
    if end > max_length {
      fails :bad
    } else if generation.is_dropped() {
      fails :ended
    } else if generation.source is not :open
        and (generation.source is not :closed or end > generation.length) {
      fails :ended
    } else if piece.start > generation.stored {
      fails :ahead
    } else {
      fails :changed or (fails :full and not can_fit)
    }
  }

  // The copy then has each of its bytes once, at its own offset, and the reply is the copy's size.
  claim if succeeds and (old self).is_whole(target) {
    now = @content.text(target)
    @is_whole(target)
      and now == extended(text, piece)
      and result == now.size
      and now.size == max(text.size, piece.start + piece.bytes.size)
      and now[piece.start..piece.start + piece.bytes.size] == piece.bytes
  }

  claim if succeeds and (old self).is_valid() {
    @is_valid() and @differs_only_for(visit.sender, old self)
  }

  claim if succeeds {
    was is some(earlier)
      and @row(target) is some(later)
      and earlier.may_become(later)
      and later.source == earlier.source
      and later.file_id == earlier.file_id
      and later.remnant == earlier.remnant
  }

  // A write that adds bytes leaves its sender within the quota.
  claim if succeeds and added > 0 and quota is some(limit) {
    @ledger.usage(visit.sender).held <= limit.bytes
  }

  // No copy is given up for a file that's known to be too large ever to be kept.
  claim if was is some(generation) and quota is some(limit) and generation.length > limit.bytes {
    every each: GenerationId { @is_dropped(each) == (old self).is_dropped(each) }
  }

  // Its log notes when it gained bytes, which is later than any time so far.
  claim if succeeds and added > 0 {
    @clock > old @clock
      and @written_at.row(target.log) == some(@clock)
      and @written_at.differs_only_at(old @written_at, target.log)
  } else {
    @clock == old @clock and identical(@written_at, old @written_at)
  }

  // Nothing else changes, except that finished copies are dropped if the write needs room.
  claim identical(@logs, old @logs) and identical(@comes_before, old @comes_before)
  claim every other: GenerationId {
    other == target
      or ((identical(@row(other), (old self).row(other))
          or (succeeds and (excess else 0) > 0 and @has_dropped(old self, other)))
        and @content.has_same_copy(old @content, other))
  }

  claim @content.has_only_grown(old @content)
  claim every key: (Int, Number) {
    if succeeds and (old @generations).row(key) is some(earlier) {
      @generations.row(key) is some(later)
        and earlier.may_become(later)
        and (later.remnant == earlier.remnant or earlier.droppable() > 0)
    }
  } by {
    spec each = GenerationId { log: key.0, number: key.1 }
    prove each == target
      or identical(@row(each), (old self).row(each))
      or @has_dropped(old self, each)
  }

  id = GenerationId { log: @visited_log(visit).id, number }
  earlier = @generations.get((id.log, number)) else fail Rejection.missing
  var generation = earlier
  fresh = generation.receive(piece.start, piece.bytes)
  resent = piece.bytes[..piece.bytes.size - fresh.size]
  if @content.checksum(id, piece.seam_start(), piece.start) != piece.seam
      or @content.bytes(id, piece.start, piece.start + resent.size) != resent {
    fail Rejection.changed
  }

  @content.append(id, earlier.stored, fresh)
  if not @agrees_with_copy(id, generation.stored, earlier.awaited) { fail Rejection.changed }

  // The other copies have the same chunks, and so the same text.
  prove every other: GenerationId {
    if other != id and (old self).is_whole(other) {
      @is_whole(other) and @content.text(other) == (old @content).text(other)
    }
  } by {
    content.same_copy_has_same_text(old @content, @content, other)
  }

  // This comes before the generation is saved, so that a write can't drop the copy that it
  // finishes.
  if not fresh.is_empty() and quota is some(limit) {
    if earlier.length > limit.bytes { fail Rejection.full }  // No drops could ever make it fit.
    @make_room(visit.sender, limit.bytes - fresh.size)
  }

  @generations.put((id.log, number), generation)
  if not fresh.is_empty() {
    @ledger.add(visit.sender, visit.log, Usage {
      held: fresh.size,
      droppable: generation.droppable(),
    })

    @clock += 1
    @written_at.put(id.log, @clock)
  }

  generation.stored
}

// ## Data from before there were quotas

// Brings a sender into the ledger, unless it's there already. This has to come before its visits.
// It isn't done at the start, since a store that's full has to open too.
pub fn State.count_old_logs(edit self, sender: Name) {
  claim identical(self, State { ..old self, ledger: @ledger })
  claim @ledger.differs_only_for(sender, old @ledger)

  if @ledger.has_counted(sender) { return }
  for ((_, name), log) in @logs.all().under(sender).to_list() {
    usage = @add_up(log)
    @ledger.add(sender, name, usage)
  }
}

// What a sender takes up, whether or not it's in the ledger yet.
pub fn State.usage(self, sender: Name) -> Usage {
  if @ledger.has_counted(sender) { return @ledger.usage(sender) }
  var total = Usage {}
  for row in @logs.all().under(sender) { total = total.plus(@add_up(row.value())) }
  total
}

fn State.add_up(self, log: StoredLog) -> Usage {
  var usage = Usage { generations: log.generation_count }
  for row in @generations.all().under(log.id) {
    generation = row.value()
    usage.held += generation.held()
    usage.droppable += generation.droppable()
  }

  usage
}

// ## Readers

// Returns a log's generations, oldest first.
pub fn State.generation_order(self, sender: Name, name: Name) -> List<GenerationId> {
  @listing(@logs.get((sender, name)) else fail Rejection.missing)
}

fn State.listing(self, log: StoredLog) -> List<GenerationId> {
  late =
    Map.of(@comes_before.all().under(log.id).to_list(), (((_, number), next)) => (number, next))
  order.oldest_first(log.generation_count, late).map(number => GenerationId { log: log.id, number })
}

pub fn State.generation(self, id: GenerationId) -> Generation {
  @generations.get((id.log, id.number)) else panic("a generation is never removed")
}

// Returns the generations in a log's latest description. The others change only by being dropped.
pub fn State.present_generations(self, sender: Name, name: Name) -> Map<Number, Generation> {
  log = @logs.get((sender, name)) else fail Rejection.missing
  Map.of(log.present, number => (number, @generation(GenerationId { log: log.id, number })))
}

// Returns a stretch of a copy, or none if that has been dropped.
pub fn State.bytes(self, id: GenerationId, start: Offset, end: Offset) -> List<u8>? {
  claim (result is none) == @is_dropped(id)
  claim if result is some(bytes) and @has_whole_copies() and end <= (@row(id)?.stored else 0) {
    bytes == @content.text(id)[start..end]
  }

  if @is_dropped(id) { none } else { @content.bytes(id, start, end) }
}

pub fn State.has_logs(self, sender: Name) -> Bool { @logs.count_under(sender) > 0 }

// Returns up to `limit` logs, each as its sender and name, in the order of those.
pub fn State.logs_after(self, last: (Name, Name)?, limit: Int) -> List<(Name, Name)> {
  match last {
    some(key) => @logs.all().after(key).limit(limit).keys()
    none => @logs.all().limit(limit).keys()
  }
}
