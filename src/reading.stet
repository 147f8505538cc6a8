// Serves a reader's requests. A reader sees only what's on disk.
import server/listener { Connection }
import ./protocol
import ./state { database }
import ./values { Name }

const logs_per_send = 100

pub fn respond(edit connection: Connection, line: [u8]) {
  match protocol.parse_reader_request(line) {
    :logs => send_logs(edit connection)
  }

  connection.send("END\n")
}

fn send_logs(edit connection: Connection) {
  var last: (Name, Name)? = none
  loop {
    logs = database.state().logs_after(last, logs_per_send)
    if logs.is_empty() { return }
    connection.send(logs.map(((sender, log)) => "LOG {sender} {log}\n").join(""))
    last = logs.last()
  }
}
