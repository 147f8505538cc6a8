// The changes that the server makes without being asked.
import ./state { change, database }

const logs_per_change = 1_000

// Brings data from before there were quotas into the ledger. Later starts find nothing to do.
pub fn count_old_logs() {
  for batch in database.state().uncounted_logs().chunks(logs_per_change) {
    change(state => {
      for (sender, name) in batch { state.count_log(sender, name) }
    })
  }
}
