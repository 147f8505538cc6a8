// Serves a reader's requests. A reader sees only what's on disk.
import tasks
import server/config
import server/listener { Connection }
import ./generations { Generation }
import ./protocol { Position }
import ./quotas { Quotas }
import ./rejection { Rejection }
import ./state { database, query }
import ./tail
import ./values { GenerationId, Name, Number, Offset }

const logs_per_send = 100
const max_data_size = 64 << 10

pub fn respond(edit connection: Connection, line: [u8], senders: config.Tokens, quotas: Quotas) {
  claim never uses state.change

  match protocol.parse_reader_request(line) {
    :logs => send_logs(edit connection)
    :usage(sender) => {
      if not senders.has(sender) and not database.state().has_logs(sender) {
        fail Rejection.missing
      }

      usage = database.state().usage(sender)
      quota = quotas.get(sender)
      connection.send(usage_line("BYTES", usage.held, quota?.bytes))
      connection.send(usage_line("GENERATIONS", usage.generations, quota?.generations))
    }
    :list(sender, log) => for id in database.state().generation_order(sender, log) {
      generation = database.state().generation(id)
      connection.send(heading(id.number, generation) + gap_lines(generation))
    }
    :read(sender, log, from) => send_log(edit connection, sender, log, from)
    :tail(sender, log, count) => send_tail(edit connection, sender, log, count)
  }

  connection.send("END\n")
}

fn usage_line(label: Str, used: Int, allowed: Int?) -> Text {
  if allowed is some(limit) { "{label} {used} {limit}\n" } else { "{label} {used} -\n" }
}

fn send_logs(edit connection: Connection) {
  var last: (Name, Name)? = none
  loop {
    logs = database.state().logs_after(last, logs_per_send)
    if logs.is_empty() { return }
    connection.send(logs.map(((sender, log)) => "LOG {sender} {log}\n").join(""))
    last = logs.last()
  }
}

fn send_log(edit connection: Connection, sender: Name, log: Name, from: Position?) {
  ids = database.state().generation_order(sender, log)
  var first = 0, start: Offset = 0
  if from is some(position) {
    first = ids.find_where(id => id.number == position.number) else fail Rejection.missing
    start = position.offset
  }

  for id in ids[first..] {
    generation = database.state().generation(id)
    send_generation(edit connection, id, generation, start)
    start = 0
  }
}

fn send_tail(edit connection: Connection, sender: Name, log: Name, count: Size) {
  connection.flush()  // Earlier replies shouldn't wait for a long search.
  view = query(state => tail.View(state, sender, log))
  (first, start) = tail.find_start(view, count)
  for index, id in view.ids[first..] {
    // Very many may have nothing to send, so this has to give way too. Each is so little work that
    // it does so only once a millisecond. `sleep(0s)` would wait behind busy clients for every one.
    if not tasks.yield_now() { fail Rejection.down }
    generation = view.look_up(id)
    if generation.held() == 0 and generation.gaps().is_empty() { continue }
    send_generation(edit connection, id, generation, if index == 0 { start } else { 0 })
  }
}

// Sends a copy as far as `generation` goes. Stored bytes never change, so there's no need to hold a
// snapshot while a slow reader takes them. If they're dropped meanwhile, the rest of them are a
// gap.
fn send_generation(
  edit connection: Connection,
  id: GenerationId,
  generation: Generation,
  start: Offset,
) {
  last_start = if generation.is_dropped() { generation.length } else { generation.stored }
  if start > last_start { fail Rejection.ahead }
  connection.send(heading(id.number, generation))
  for offset in start..generation.held() by max_data_size {
    end = min(offset + max_data_size, generation.held())
    bytes = query(state => state.bytes(id, offset, end)) else {
      connection.send(gap_lines(database.state().generation(id), sent_up_to: offset))
      return
    }

    connection.send(concat(["DATA {offset} {bytes.size}\n", bytes]))
  }

  connection.send(gap_lines(generation))
}

fn heading(number: Number, generation: Generation) -> Text {
  progress = generation.progress().name
  "GENERATION {number} {progress} {generation.held()} {generation.length} {generation.name}\n"
}

fn gap_lines(generation: Generation, sent_up_to: Offset = 0) -> Text {
  lines = generation.gaps().map(gap => match gap {
    :exact(start, end) => "GAP {max(start, sent_up_to)} {end}\n"
    :unknown(start) => "GAP {start} ?\n"
  })

  lines.join("")
}
