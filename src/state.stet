// The stored data, and the rules that every change to it has to follow.
import error
import server/marks
import server/rules
import server/saved_state
import server/store
import ./content { Content }
import ./evidence { File, Piece }
import ./generations { Generation }
import ./rejection { Rejection }
import ./values { GenerationId, Name, Number, Offset }

const max_logs_per_sender = 10_000

// A log is a series of files on one sender's machine.
pub data StoredLog {
  id: Int,
  visits: Int = 0,  // how many times its sender has begun to describe it
  generation_count: Size = 0,
  present: List<Number> = [],  // the generations in its latest description, oldest first
}

// A connection's right to change a log, which lasts until the sender describes that log again.
pub data Visit { sender: Name, log: Name, number: Int }

pub type State {
  logs: store.Table<(Name, Name), StoredLog> = store.Table(),           // by sender and name
  generations: store.Table<(Int, Number), Generation> = store.Table(),  // by log id and number
  pub readonly content: Content = Content(),
}

pub State is store.Tables

pub const database = saved_state.Database<State>.new()

pub State is saved_state.Stored {
  fn rules(before: State, after: State, edit tx: saved_state.Tx) {
    logs_are_kept =
      after.logs.all_changes(before.logs, (_, was, now) => { was is none or now?.id == was?.id })
    tx.guard_rule("a log is never removed or replaced", logs_are_kept)

    gone_is_final =
      after.generations.all_old_rows(before.generations, was => { was.source is not :gone })
    tx.guard_rule("a generation that's gone never changes", gone_is_final)
    tx.guard_rule("a stored byte never changes", after.content.has_only_grown(before.content))
  }
}

// Runs `apply` on a draft of the State, and waits until its edits are on disk. If it fails, they're
// discarded.
pub fn change<T: Copy + Owned>(
  apply: pure fn(edit State) -> T fails Rejection uses nothing allowing marks.Rows,
) -> T fails Rejection {
  database.change(rules.no_caller(), (state, _) => apply(edit state)) catch error.Error(e) {
    Log.line("can't save a change: {e}")
    fail if e.status == 507 and e.had_no_effect() { Rejection.full } else { Rejection.down }
  }
}

// Runs `read_from` on the saved State. It may read tables on disk.
pub fn query<T: Copy + Owned>(read_from: pure fn(State) -> T uses nothing allowing marks.Rows) -> T
    fails Rejection {
  store.read_state(database.state(), state => read_from(state)) catch e {
    Log.line("can't read the store: {e}")
    fail Rejection.down
  }
}

// ## Senders

// Creates the log if it's new, and ends any earlier visit to it.
pub fn State.begin_visit(edit self, sender: Name, name: Name) -> Visit {
  var log = @logs.get((sender, name)) else {
    if @logs.count_under(sender) >= max_logs_per_sender { fail Rejection.full }
    StoredLog { id: @logs.size() + 1 }
  }

  log.visits += 1
  @logs.put((sender, name), log)
  Visit { sender, log: name, number: log.visits }
}

fn State.visited_log(self, visit: Visit) -> StoredLog {
  log = @logs.get((visit.sender, visit.log)) else panic("a visit's log exists")
  if log.visits != visit.number { fail Rejection.stale }
  log
}

// Records the files that a log has now, and returns the number of each one's generation.
pub fn State.record_files(edit self, visit: Visit, files: [File]) -> List<Number> {
  var log = @visited_log(visit), numbers = List<Number>()
  for file in files {
    number = Number.of(log.generation_count + 1) else fail Rejection.full
    log.generation_count = number
    @generations.insert((log.id, number), Generation(file))
    numbers.push(number)
  }

  for number in log.present {
    _ = @generations.update((log.id, number), generation => generation.mark_gone())
  }

  log.present = numbers
  @logs.put((visit.sender, visit.log), log)
  numbers
}

// Adds whatever a piece has beyond the end of a copy, and returns the copy's new size.
pub fn State.write(edit self, visit: Visit, number: Number, piece: Piece) -> Offset {
  id = GenerationId { log: @visited_log(visit).id, number }
  var generation = @generations.get((id.log, number)) else fail Rejection.missing
  old_end = generation.stored
  fresh = generation.receive(piece.start, piece.bytes)
  resent = piece.bytes[..piece.bytes.size - fresh.size]
  if @content.checksum(id, piece.seam_start(), piece.start) != piece.seam
      or @content.bytes(id, piece.start, piece.start + resent.size) != resent {
    fail Rejection.changed
  }

  @content.append(id, old_end, fresh)
  @generations.put((id.log, number), generation)
  generation.stored
}

// ## Readers

// Returns a log's generations, oldest first.
pub fn State.generation_order(self, sender: Name, name: Name) -> List<GenerationId> {
  log = @logs.get((sender, name)) else fail Rejection.missing
  @generations.all().under(log.id).keys().map(((_, number)) => GenerationId { log: log.id, number })
}

pub fn State.generation(self, id: GenerationId) -> Generation {
  @generations.get((id.log, id.number)) else panic("a generation is never removed")
}

// Returns up to `limit` logs, each as its sender and name, in the order of those.
pub fn State.logs_after(self, last: (Name, Name)?, limit: Int) -> List<(Name, Name)> {
  match last {
    some(key) => @logs.all().after(key).limit(limit).keys()
    none => @logs.all().limit(limit).keys()
  }
}
