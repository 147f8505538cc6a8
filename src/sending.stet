// Serves a sender's requests. A reply is sent only once what it confirms is on disk.
import server/listener { Connection }
import ./protocol
import ./state { Visit, change }
import ./values { Name }

pub type Session {
  sender: Name,
  visits: Map<Name, Visit> = Map(),  // the logs that this connection has described
}

pub fn Session.new(sender: Name) -> Session { Session { sender } }

pub fn Session.respond(edit self, edit connection: Connection, line: [u8]) {
  match protocol.parse_sender_request(line) {
    :files(log, _) => {
      sender = @sender
      @visits[log] = change(state => state.begin_visit(sender, log))
      connection.send("RESUME 0\n")
    }
  }
}
