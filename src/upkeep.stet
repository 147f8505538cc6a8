// The changes that the server makes without being asked.
import tasks
import ./state { change, database }

const logs_per_change = 50
const chunks_per_change = 512  // Writers wait for each change, which reads up to 8 MiB.

// Brings data from before there were quotas into the ledger. Later starts find nothing to do.
pub fn count_old_logs() {
  for batch in database.state().uncounted_logs().chunks(logs_per_change) {
    change(state => {
      for (sender, name) in batch { state.count_log(sender, name) }
    }, essential: true)
  }
}

// Removes the chunks of dropped copies, until it's canceled.
pub fn sweep() {
  while not tasks.is_canceled() {
    sweep_or_wait() catch _ { _ = tasks.sleep(1s) }  // The store may be working again by then.
  }
}

fn sweep_or_wait() {
  news = database.watch(state => state.has_leftovers())
  if news.key.wait_until(forever, () => news.is_due()) {
    change(state => state.sweep(chunks_per_change), essential: true)
  }
}
