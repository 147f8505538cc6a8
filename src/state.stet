// The stored data, and the rules that every change to it has to follow.
import error
import server/rules
import server/saved_state
import server/store
import ./rejection { Rejection }
import ./values { Name }

const max_logs_per_sender = 10_000

// A log is a series of files on one sender's machine.
pub data StoredLog {
  id: Int,
  visits: Int = 0,  // how many times its sender has begun to describe it
}

// A connection's right to change a log, which lasts until the sender describes that log again.
pub data Visit { sender: Name, log: Name, number: Int }

pub type State {
  logs: store.Table<(Name, Name), StoredLog> = store.Table(),  // by sender and name
}

pub State is store.Tables

pub const database = saved_state.Database<State>.new()

pub State is saved_state.Stored {
  fn rules(before: State, after: State, edit tx: saved_state.Tx) {
    logs_are_kept =
      after.logs.all_changes(before.logs, (_, was, now) => { was is none or now?.id == was?.id })
    tx.guard_rule("a log is never removed or replaced", logs_are_kept)
  }
}

// Runs `apply` on a draft of the State, and waits until its edits are on disk. If it fails, they're
// discarded.
pub fn change<T: Copy + Owned>(apply: pure fn(edit State) -> T fails Rejection uses nothing) -> T
    fails Rejection {
  database.change(rules.no_caller(), (state, _) => apply(edit state)) catch error.Error(e) {
    Log.line("can't save a change: {e}")
    fail if e.status == 507 and e.had_no_effect() { Rejection.full } else { Rejection.down }
  }
}

// Creates the log if it's new, and ends any earlier visit to it.
pub fn State.begin_visit(edit self, sender: Name, name: Name) -> Visit {
  var log = @logs.get((sender, name)) else {
    if @logs.count_under(sender) >= max_logs_per_sender { fail Rejection.full }
    StoredLog { id: @logs.size() + 1 }
  }

  log.visits += 1
  @logs.put((sender, name), log)
  Visit { sender, log: name, number: log.visits }
}

// Returns up to `limit` logs, each as its sender and name, in the order of those.
pub fn State.logs_after(self, last: (Name, Name)?, limit: Int) -> List<(Name, Name)> {
  match last {
    some(key) => @logs.all().after(key).limit(limit).keys()
    none => @logs.all().limit(limit).keys()
  }
}
