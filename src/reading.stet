// Serves a reader's requests. A reader sees only what's on disk.
import server/listener { Connection }
import ./generations { Generation }
import ./protocol
import ./state { database }
import ./values { Name, Number }

const logs_per_send = 100

pub fn respond(edit connection: Connection, line: [u8]) {
  match protocol.parse_reader_request(line) {
    :logs => send_logs(edit connection)
    :list(sender, name) => {
      log = database.state().log(sender, name)
      for number in database.state().generation_order(log) {
        generation = database.state().generation(log.id, number)
        connection.send(heading(number, generation) + gap_lines(generation))
      }
    }
  }

  connection.send("END\n")
}

fn send_logs(edit connection: Connection) {
  var last: (Name, Name)? = none
  loop {
    logs = database.state().logs_after(last, logs_per_send)
    if logs.is_empty() { return }
    connection.send(logs.map(((sender, log)) => "LOG {sender} {log}\n").join(""))
    last = logs.last()
  }
}

fn heading(number: Number, generation: Generation) -> Text {
  progress = generation.progress().name
  "GENERATION {number} {progress} {generation.stored} {generation.length} {generation.name}\n"
}

fn gap_lines(generation: Generation) -> Text {
  lines = generation.gaps().map(gap => match gap {
    :exact(start, end) => "GAP {start} {end}\n"
    :unknown(start) => "GAP {start} ?\n"
  })

  lines.join("")
}
