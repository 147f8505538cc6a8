// Compares the State with a slow model of quotas, which keeps no totals and looks at every
// generation each time. Sizes are tiny, so that logs often tie.
import random
import ../evidence { File }
import ../fixtures { piece_of, plain_file, visit_now }
import ../ledger { Usage }
import ../quotas { Quota }
import ../state { State }
import ../values { Name, Number }

// These are in byte order.
const log_names: List<Name> = ["B", "a", "a!", "ab"]

// A generation, as LIST shows it.
data Listed { log: Name, number: Number, held: Int, is_finished: Bool, is_dropped: Bool }

fn list_all(server: State, sender: Name) -> List<Listed> {
  var rows = List<Listed>()
  for log in log_names {
    ids = server.generation_order(sender, log) catch :missing { continue }
    for id in ids {
      generation = server.generation(id)
      rows.push(Listed {
        log,
        number: id.number,
        held: generation.held(),
        is_finished: generation.progress() is :complete | :cut,
        is_dropped: generation.progress() is :dropped,
      })
    }
  }

  rows
}

fn held_in(rows: [Listed]) -> Int { rows.sum(row => row.held) }

fn dropped_in(rows: [Listed]) -> List<(Name, Number)> {
  rows.filter(row => row.is_dropped).map(row => (row.log, row.number))
}

// Returns the rows once there's room for `added` bytes of a file, or none if there can't be.
fn with_room(take rows: List<Listed>, added: Int, file: File, quota: Quota) -> List<Listed>? {
  if added > 0 and file.length > quota.bytes { return none }
  while added > 0 and held_in(rows) + added > quota.bytes {
    var chosen: Size? = none, most = 0
    for log in log_names {
      first =
        rows.find_where(row => row.log == log and row.is_finished and row.held > 0) else continue
      held = held_in(rows.filter(row => row.log == log))
      if held > most {
        chosen = first
        most = held
      }
    }

    edit row = rows[try chosen]
    row.held = 0
    row.is_dropped = true
  }

  rows
}

// A new file may turn up anywhere in the list, so listings aren't in the order of their numbers.
fn change_files(edit files: List<File>, edit rng: random.Rng, step: Int) {
  at = rng.below(files.size + 1)
  if at == files.size or rng.below(3) == 0 {
    is_closed = rng.below(3) > 0
    files.insert(at, plain_file(rng.below(5), is_closed, "{step}"))
  } else if files[at].is_closed or rng.below(3) == 0 {
    _ = files.remove(at)
  } else {
    files[at].length = rng.below(6)
    files[at].is_closed = rng.below(2) == 0
  }
}

fn visit_log(
  edit server: State,
  edit rng: random.Rng,
  sender: Name,
  log: Name,
  files: [File],
  quota: Quota,
) {
  visit = visit_now(edit server, sender, log)
  matches = server.lookalikes(visit, files)  // Each file has its own id.
  new_count = files.size - matches.size
  var draft = copy server
  if new_count > 0 and list_all(server, sender).size + new_count > quota.generations {
    expect draft.record_files(visit, files, matches, quota) fails :full
    return
  }

  for index, resumption in server.record_files(visit, files, matches, quota) {
    if resumption.offset == files[index].length { continue }
    end = min(rng.below(8), files[index].length)
    piece = piece_of("x".repeat(end))
    added = end - resumption.offset
    expected = with_room(list_all(server, sender), added, files[index], quota) else {
      draft = copy server
      expect draft.write(visit, resumption.number, piece, quota) fails :full
      continue
    }

    expect server.write(visit, resumption.number, piece, quota) == max(end, resumption.offset)
    expect dropped_in(list_all(server, sender)) == dropped_in(expected)
  }
}

test "refusals, drops and totals are those of the model, as quotas go up and down" {
  set_time_limit(120s)
  var rng = random.new(1), drop_count = 0
  for _ in 0..200 {
    var server = State(), machines = Map<(Name, Name), List<File>>()
    for step in 0..80 {
      sender: Name = if rng.below(4) == 0 { "web2" } else { "web" }
      log = log_names[rng.below(log_names.size)]
      edit files = machines.get_or_insert((sender, log), [])
      change_files(edit files, edit rng, step)
      quota = Quota { bytes: 1 + rng.below(60), generations: 1 + rng.below(150) }
      visit_log(edit server, edit rng, sender, log, files, quota)
      server.sweep(rng.below(3))

      rows = list_all(server, sender)
      droppable = held_in(rows.filter(row => row.is_finished))
      expect server.ledger.usage(sender)
        == Usage { held: held_in(rows), droppable, generations: rows.size }
    }

    drop_count += dropped_in(list_all(server, "web")).size
  }

  expect drop_count > 1_000
}
