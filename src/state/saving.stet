// How the State is changed and read in the store.
part of state

pub const database = saved_state.Database<State>.new()

// Runs `apply` on a draft of the State, and waits until its edits are on disk. If it fails, they're
// discarded. A small change that's `essential` may use the store's reserves of disk and memory.
pub fn change<T: Copy + Owned>(
  apply: pure fn(edit State) -> T fails Rejection uses nothing allowing marks.Rows,
  essential: Bool = false,
) -> T fails Rejection {
  claim if succeeds { saved_state.Database.change returned _ }

  database.change(rules.no_caller(), (state, tx) => {
    if essential { tx.allow_when_full() }
    apply(edit state)
  }) catch error.Error(e) {
    Log.line("can't save a change: {e}")
    fail if e.status == 507 and e.had_no_effect() { Rejection.full } else { Rejection.down }
  }
}

// Runs `read_from` on the saved State. It may read tables on disk.
pub fn query<T: Copy + Owned>(
  read_from: pure fn(State) -> T fails Rejection uses nothing allowing marks.Rows,
) -> T fails Rejection {
  store.read_state(database.state(), state => read_from(state)) catch error.Error(e) {
    Log.line("can't read the store: {e}")
    fail Rejection.down
  }
}
