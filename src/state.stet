// The stored data, and the rules that every change to it has to follow. Each job that's done with
// it has a part in state/.
part state/saving, state/visits, state/lookalikes, state/recording, state/writes, state/dropping
part state/old_data, state/lookups, state/terms, proofs/state

import error
import sha256 { sha256_of }
import server/marks
import server/rules
import server/saved_state
import server/store
import ./content { ChunkKey, Content }
import ./evidence { Checksum, File, Piece, Sample, Stretch }
import ./generations { Generation }
import ./ledger { Ledger, Usage }
import ./matching { Answers, Lookalike, Question }
import ./order
import ./quotas { Quota }
import ./rejection { Rejection }
import ./values { GenerationId, Name, Number, Offset, max_generations, max_length }

// A log is a series of files on one sender's machine.
pub data StoredLog {
  id: Int,
  visits: Int = 0,      // how many times its sender has begun to describe it
  visited_at: Int = 0,  // the State's clock at the latest of those
  generation_count: Size = 0,
  present: List<Number> = [],  // the generations in its latest description, oldest first
}

pub type State {
  logs: store.Table<(Name, Name), StoredLog> = store.Table(),           // by sender and name
  generations: store.Table<(Int, Number), Generation> = store.Table(),  // by log id and number
  // For a generation that was described only after a newer one, the one that it goes in front of.
  comes_before: store.Table<(Int, Number), Number> = store.Table(),
  pub readonly content: Content = Content(),
  // A stack, by position from 0. The latest are swept first, so that the many small chunks of a
  // copy that was written a line at a time don't keep large ones waiting.
  leftovers: store.Table<Int, Leftover> = store.Table(),
  pub readonly ledger: Ledger = Ledger(),
  // By log id, the clock when it last gained bytes. Saving that in the log's row would slow writes.
  written_at: store.Table<Int, Int> = store.Table(),
  pub readonly clock: Int = 0,  // It ticks when any log is visited, or gains bytes.
}

// The clock once counted only visits. It keeps the name that it was saved under, so that data
// opens.
pub State is store.Tables { clock as "visit_count" }

pub fn State.new() -> State { State {} }

pub State is saved_state.Stored {
  // These are proved of every change, and all but the last are checked as the server runs too.
  fn rules(before: State, after: State, edit tx: saved_state.Tx) {
    logs_are_kept =
      after.logs.all_changes(before.logs, (_, was, now) => { was is none or now?.id == was?.id })
    kept_logs = tx.keeps_rule("a log is never removed or replaced", logs_are_kept)
    proved require kept_logs

    copies_only_grow = after.generations.all_changes(before.generations, (_, was, now) => {
      match (was, now) {
        (some(earlier), some(later)) => earlier.may_become(later)
          and (later.remnant == earlier.remnant or earlier.droppable() > 0)
        (some(_), none) => false
        (none, _) => true
      }
    })

    kept_copies = tx.keeps_rule(
      "a copy only grows until it's complete or cut, and then can only be dropped",
      copies_only_grow,
    )
    proved require kept_copies

    bytes_are_kept = after.content.has_kept_chunks(before.content, id => after.is_dropped(id))
    kept_bytes =
      tx.keeps_rule("a stored byte never changes, and stays until it's dropped", bytes_are_kept)
    proved require kept_bytes

    places_are_fixed = after.comes_before.all_changes(
      before.comes_before,
      (key, _, _) => not before.generations.has(key),
    )
    kept_places = tx.keeps_rule("a generation keeps its place in the order", places_are_fixed)
    proved require kept_places

    if not tx.skips_proof {
      proved require if before.is_valid() { after.is_valid() }
    }
  }
}
