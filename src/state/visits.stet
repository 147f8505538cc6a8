// When a description is stale. The whole rule is in this file.
//
// A description from before a log's latest change may give a file as shorter than its copy, and
// the file would then be stored again. The server can't tell when a sender looked at its files, but
// the sender has to wait until its connection has opened and its last FILES for that log has ended.
// So a description is stale if another connection has described the log or added to it since then.
//
// A description that the server takes up begins a *visit*, and ends the log's previous one. The
// answers and writes of a visit that has ended are stale too.
part of state

const max_logs_per_sender = 10_000

// A connection's right to change a log, which lasts until the sender describes that log again.
pub type Visit { pub readonly sender: Name, log: Name, number: Int, began_at: Int }

// ## What a connection remembers

// A connection's last FILES for one log.
pub data LastFiles {
  at: Int,                 // the State's clock then, or when the connection opened if it sent none
  own_visit: Int? = none,  // the number of the connection's latest visit that wasn't refused
}

pub type FilesHistory { opened_at: Int, logs: Map<Name, LastFiles> = Map() }

// Call this before reading the greeting, since that may be held up too.
pub fn FilesHistory.new() -> FilesHistory { FilesHistory { opened_at: database.state().clock } }

pub fn FilesHistory.last(self, log: Name) -> LastFiles {
  @logs.get(log) else LastFiles { at: @opened_at }
}

pub fn FilesHistory.note_visit(edit self, visit: Visit) {
  @logs[visit.log] = LastFiles { at: visit.began_at, own_visit: visit.number }
}

// A FILES that gets ERR stale counts from the refusal, even if that comes after its answers. A
// sender that tries again has heard the refusal, and so has looked at its files since.
pub fn FilesHistory.note_refusal(edit self, log: Name) {
  @logs[log] = LastFiles { ..@last(log), at: database.state().clock }
}

// ## What the State decides

// What another connection has done to a log, that a description may have missed.
type Missed = nothing | description | write

fn State.missed_since(self, log: StoredLog, last: LastFiles) -> Missed {
  if log.visited_at > last.at { return :description }
  if last.own_visit == some(log.visits) { return :nothing }  // Only the latest visit can write.
  if @written_at.get(log.id) is some(time) and time > last.at { :write } else { :nothing }
}

// Takes up a description, and creates its log if that's new. There are two ways to be stale:
// - If it missed a description, this fails, so the newer one keeps its right to write.
// - If it missed only a write, this returns none, and the change still has to be saved. That ends
//   the other connection's writing, so the next try succeeds however fast that was.
pub fn State.begin_visit(edit self, sender: Name, name: Name, last: LastFiles) -> Visit? {
  claim if succeeds and result is some(visit) {
    visit.sender == sender
      and visit.log == name
      and visit.began_at == @clock
      and @log_of(visit) is not none
  }

  claim if (old self).is_valid() { @is_valid() and @differs_only_for(sender, old self) }
  claim identical(self, State { ..old self, logs: @logs, clock: @clock })
  claim every key: (Name, Name) {
    key == (sender, name) or identical(@logs.row(key), (old @logs).row(key))
  }

  // Every earlier visit to it ends.
  claim if succeeds and (old @logs).row((sender, name)) is some(earlier) {
    identical(
      @logs.row((sender, name)),
      some(StoredLog { ..earlier, visits: earlier.visits + 1, visited_at: @clock }),
    )
  }

  // It fails just when the log has had a later visit, and it counts as later than all so far.
  claim if (old @logs).row((sender, name)) is some(earlier) {
    if earlier.visited_at > last.at { fails :stale } else { succeeds }
  }

  claim if succeeds {
    @clock > old @clock and @logs.row((sender, name))?.visited_at == some(@clock)
  }

  // Otherwise it's refused just when the log has gained bytes since, in another connection's visit.
  claim if succeeds and (old @logs).row((sender, name)) is some(earlier) {
    was_written = @written_at.row(earlier.id) is some(time) and time > last.at
    (result is none) == (was_written and last.own_visit != some(earlier.visits))
  }

  var log = @logs.get((sender, name)) else {
    if @logs.count_under(sender) >= max_logs_per_sender { fail Rejection.full }
    StoredLog { id: @logs.size() + 1 }
  }

  missed = @missed_since(log, last)
  if missed is :description { fail Rejection.stale }
  @clock += 1
  log.visits += 1
  log.visited_at = @clock
  @logs.put((sender, name), log)
  if missed is :write { return none }
  Visit { sender, log: name, number: log.visits, began_at: @clock }
}

// Returns a visit's log, unless the visit has ended.
fn State.visited_log(self, visit: Visit) -> StoredLog {
  log = @logs.get((visit.sender, visit.log)) else panic("a visit's log exists")
  if log.visits != visit.number { fail Rejection.stale }
  log
}

// A write that's only resent changes no copy, so only one that adds bytes is noted.
fn State.note_new_bytes(edit self, log_id: Int) {
  @clock += 1
  @written_at.put(log_id, @clock)
}
