// Gets back the disk space of dropped copies, in the background.
import tasks
import ./state { change, database }

const chunks_per_change = 512  // Writers wait for each change, which reads up to 8 MiB.

pub fn run() {
  while not tasks.is_canceled() {
    sweep_or_wait() catch _ { _ = tasks.sleep(1s) }  // The store may be working again by then.
  }
}

fn sweep_or_wait() {
  news = database.watch(state => state.has_leftovers())
  if news.key.wait_until(forever, () => news.is_due()) {
    change(state => state.sweep(chunks_per_change), essential: true)
  }
}
