import ./fixtures { piece_of, plain_file, record_new_files, visit_now }

const first_id = GenerationId { log: 1, number: 1 }

// Returns a State whose one log has one generation, which holds "abc".
fn state_with_copy() -> State {
  var state = State {}
  visit = record_new_files(edit state, [plain_file()])
  _ = state.write(visit, 1, piece_of("abc"), none)
  state
}

fn is_allowed(before: State, make_edit: fn(edit State)) -> Bool {
  var after = copy before, tx = saved_state.fake_tx("", Moment.epoch())
  make_edit(edit after)
  saved_state.run_rules(before, after, edit tx)
  tx.broken_rule is none
}

test "the rules refuse a change that loses a log or shrinks a copy" {
  before = state_with_copy()
  expect is_allowed(before, state => {
    _ = state.generations.update((1, 1), generation => generation.mark_gone())
  })

  expect not is_allowed(before, state => state.logs.remove(("web", "app")))
  expect not is_allowed(before, state => state.generations.remove((1, 1)))
  expect not is_allowed(before, state => state.generations.put((1, 1), Generation(plain_file())))
}

test "the rules refuse to bring back a generation that's gone" {
  var before = state_with_copy()
  alive = before.generation(first_id)
  _ = record_new_files(edit before, [])
  expect not is_allowed(before, state => state.generations.put((1, 1), alive))
}

test "the rules refuse more bytes for a copy that's complete or cut, and a change of its mind" {
  before = state_with_copy()
  var longer = before.generation(first_id)
  _ = longer.receive(3, "d")
  expect is_allowed(before, state => state.generations.put((1, 1), longer))

  // The file is closed at the copy's three bytes, or turns out to have only two.
  var over = copy before
  file = plain_file(each(3, 2), is_closed: true)
  _ = over.generations.update((1, 1), generation => generation.resume(file))
  expect is_allowed(before, state => state.generations.put((1, 1), over.generation(first_id)))
  expect not is_allowed(over, state => state.generations.put((1, 1), longer))
  expect not is_allowed(over, state => state.generations.put((1, 1), before.generation(first_id)))
}

test "the rules refuse to move a generation, but let a new one go in front of it" {
  before = state_with_copy()
  expect not is_allowed(before, state => state.comes_before.put((1, 1), 2))
  expect is_allowed(before, state => {
    state.generations.put((1, 2), Generation(plain_file()))
    state.comes_before.put((1, 2), 1)
  })
}

test "a generation has the id that its file had last, or none, even if the file was cut short" {
  var state = state_with_copy()
  (length, is_closed) = each((3, false), (5, false), (3, true), (2, true))
  for id in [some("1"), none, some("2")] {
    visit = visit_now(edit state)
    file = plain_file(length, is_closed, id)
    _ = state.record_files(visit, [file], state.lookalikes(visit, [file]), none)
    expect state.generation(first_id).file_id == id
  }
}

test "a sender's logs are limited, and are listed in pages" {
  var state = State {}
  for index in 0..max_logs_per_sender {
    _ = visit_now(edit state, "web", "log-{index.zero_pad(4)}")
  }

  expect visit_now(edit state, "web", "one-more") fails :full
  expect visit_now(edit state, "web", "log-0000").number == 2
  expect visit_now(edit state, "db", "app").number == 1

  first_page = state.logs_after(none, 2)
  expect first_page == [("db", "app"), ("web", "log-0000")]
  expect state.logs_after(first_page.last(), 1) == [("web", "log-0001")]
}

test "logs from before there was a ledger are counted, once" {
  var state = state_with_copy()
  _ = record_new_files(edit state, [plain_file()])
  _ = visit_now(edit state, "web", "undescribed")
  state.ledger = Ledger()

  expected = Usage { held: 3, droppable: 3, generations: 2 }
  expect state.usage("web") == expected and state.usage("we") == Usage {}
  for _ in 0..2 {
    state.count_old_logs("web")
    expect state.ledger.usage("web") == expected
    expect state.ledger.fullest_logs("web").keys() == [("web", "app")]
  }
}

test "the rules let only a complete or cut copy be dropped, for good, and only then its chunks" {
  growing = state_with_copy()
  var cut = copy growing
  _ = record_new_files(edit cut, [])
  var dropped = copy cut
  dropped.drop_copy(first_id)

  expect is_allowed(cut, state => state.drop_copy(first_id))
  expect not is_allowed(
    growing,
    state => state.generations.put((1, 1), dropped.generation(first_id)),
  )
  expect not is_allowed(dropped, state => state.generations.put((1, 1), cut.generation(first_id)))
  expect not is_allowed(cut, state => { _ = state.content.remove_chunks(first_id, 0, 1) })
  expect is_allowed(dropped, state => state.sweep(1))
}

test "sweeps of any size remove all the chunks of dropped copies, and no others" {
  var state = State {}
  for number in 1..=3 {
    visit = record_new_files(edit state, [plain_file()])
    for start in 0..4 {
      _ = state.write(visit, number, piece_of("x".repeat(start + 1), start), none)
    }
  }

  ids = state.generation_order("web", "app")
  state.make_room("web", 4)
  limit = each(1..10)
  for _ in 0..=8 / limit {
    expect state.has_leftovers()
    state.sweep(limit)
  }

  expect not state.has_leftovers()
  expect ids.map(id => state.content.remove_chunks(id, 0, 9).size) == [0, 0, 4]
}
