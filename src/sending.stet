// Serves a sender's requests. A reply is sent only once what it confirms is on disk.
import server/listener { Connection }
import ./evidence { File, Piece }
import ./protocol { max_line_size }
import ./rejection { Rejection }
import ./state { Visit, change }
import ./values { Name, Number, Offset }

pub type Session {
  sender: Name,
  visits: Map<Name, Visit> = Map(),  // the logs that this connection has described
}

pub fn Session.new(sender: Name) -> Session { Session { sender } }

pub fn Session.respond(edit self, edit connection: Connection, line: [u8]) {
  match protocol.parse_sender_request(line) {
    :files(log, count) => {
      var files = List<File>()
      for _ in 0..count {
        files.push(protocol.parse_file(connection.read_line(max_line_size)))
      }

      @describe(edit connection, log, files)
    }
    :write(log, number, start, size, seam) => {
      piece = Piece { start, bytes: connection.read_exact(size), seam }
      connection.send("OK {@write(log, number, piece)}\n")
    }
  }
}

fn Session.describe(edit self, edit connection: Connection, log: Name, files: [File]) {
  sender = @sender
  visit = change(state => state.begin_visit(sender, log))
  numbers = change(state => state.record_files(visit, files))
  @visits[log] = visit
  connection.send("RESUME {files.size}\n" + numbers.map(number => "{number} 0 new\n").join(""))
}

fn Session.write(edit self, log: Name, number: Number, piece: Piece) -> Offset {
  visit = @visits.get(log) else fail Rejection.stale
  change(state => state.write(visit, number, piece)) catch :changed {
    // Any writes that are on their way come from the wrong file too, even if they seem to fit.
    @visits.swap_remove(log)
    fail Rejection.changed
  }
}
