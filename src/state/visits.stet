// A sender's visits to its logs.
part of state

const max_logs_per_sender = 10_000

// A connection's right to change a log, which lasts until the sender describes that log again.
pub type Visit { pub readonly sender: Name, log: Name, number: Int }

// Creates the log if it's new, and ends any earlier visit to it. `since` is the clock from
// before the sender looked at its files. If the log has had a visit after that, this description
// may be the older of the two, and its shorter files would be taken for new ones.
pub fn State.begin_visit(edit self, sender: Name, name: Name, since: Int) -> Visit {
  claim if succeeds {
    result.sender == sender and result.log == name and @log_of(result) is not none
  }

  claim if (old self).is_valid() { @is_valid() and @differs_only_for(sender, old self) }
  claim identical(self, State { ..old self, logs: @logs, clock: @clock })
  claim every key: (Name, Name) {
    key == (sender, name) or identical(@logs.row(key), (old @logs).row(key))
  }

  // Every earlier visit to it ends.
  claim if succeeds and (old @logs).row((sender, name)) is some(earlier) {
    identical(
      @logs.row((sender, name)),
      some(StoredLog { ..earlier, visits: earlier.visits + 1, visited_at: @clock }),
    )
  }

  // It's refused just when the log has had a later visit, and it counts as later than all so far.
  claim if (old @logs).row((sender, name)) is some(earlier) {
    if earlier.visited_at > since { fails :stale } else { succeeds }
  }

  claim if succeeds {
    @clock > old @clock and @logs.row((sender, name))?.visited_at == some(@clock)
  }

  var log = @logs.get((sender, name)) else {
    if @logs.count_under(sender) >= max_logs_per_sender { fail Rejection.full }
    StoredLog { id: @logs.size() + 1 }
  }

  if log.visited_at > since { fail Rejection.stale }
  @clock += 1
  log.visits += 1
  log.visited_at = @clock
  @logs.put((sender, name), log)
  Visit { sender, log: name, number: log.visits }
}

// A description from before a write may give a file as shorter than its copy, as if it was emptied.
pub fn State.was_written_since(self, visit: Visit, since: Int) -> Bool {
  @written_at.get(@visited_log(visit).id) is some(time) and time > since
}

fn State.visited_log(self, visit: Visit) -> StoredLog {
  log = @logs.get((visit.sender, visit.log)) else panic("a visit's log exists")
  if log.visits != visit.number { fail Rejection.stale }
  log
}
