// Handles one connection: it signs the client in, and then serves it as a sender or as a reader.
import net
import server/auth_throttle
import server/config
import server/listener { Connection }
import ./protocol { max_line_size }
import ./quotas { Quotas }
import ./reading
import ./rejection { Rejection }
import ./sending
import ./state { FilesHistory }
import ./values { Name }

pub const options: listener.Options = listener.Options {
  idle_timeout: 5m,
  read_timeout: 30s,
  shutdown_timeout: 4s,
  files_per_connection: 0,
  memory_per_connection: 256 << 10,  // A reader holds a frame of data a few times over.
}

pub data Clients { senders: config.Tokens, readers: config.Tokens, quotas: Quotas }

pub fn handle_connection(edit connection: Connection, clients: Clients) {
  serve(edit connection, clients) catch Rejection(reason) { connection.send("ERR {reason.name}\n") }
}

fn serve(edit connection: Connection, clients: Clients) {
  // Logs are only read with a reader's token, and only changed as the sender whose token was given.
  claim before reading.respond(_, _, _, _) {
    any auth_throttle.verify_token_text(_, _, tokens) returned :valid(_) {
      identical(tokens, clients.readers)
    }
  }

  claim before sending.Session.respond(session, _, _) {
    any auth_throttle.verify_token_text(_, _, tokens) returned :valid(name) {
      identical(tokens, clients.senders) and name == session.sender
    }
  }

  history = FilesHistory()
  greeting = protocol.parse_greeting(next_request(edit connection))
  match greeting.role {
    :sender => {
      sender = sign_in(edit connection, greeting.token, clients.senders)
      var session = sending.Session(sender, clients.quotas.get(sender), history)
      serve_requests(edit connection, (client, line) => session.respond(edit client, line))
    }
    :reader => {
      _ = sign_in(edit connection, greeting.token, clients.readers)
      serve_requests(
        edit connection,
        (client, line) => reading.respond(edit client, line, clients.senders, clients.quotas),
      )
    }
  }
}

fn sign_in(edit connection: Connection, token: Str, tokens: config.Tokens) -> Name {
  match auth_throttle.verify_token_text(connection.socket, token, tokens) {
    :valid(name) => {
      connection.send("OK {name}\n")
      Name.of(name) else panic("main checked the tokens' names")
    }
    :invalid => fail Rejection.denied
    :try_later => fail Rejection.down
  }
}

fn serve_requests(
  edit connection: Connection,
  respond: fn(edit Connection, [u8]) fails Rejection | listener.EndReason,
) {
  loop {
    line = next_request(edit connection)
    respond(edit connection, line) catch Rejection(reason) {
      if reason.closes_connection { fail reason }
      connection.send("ERR {reason.name}\n")
    }
  }
}

fn next_request(edit connection: Connection) -> List<u8> {
  connection.mark_idle()  // A shutdown doesn't wait for a connection that is between requests.
  connection.read_line(max_line_size)
}

pub fn send_goodbye(socket: net.Conn, reason: listener.EndReason) {
  match reason {
    :full => _ = Net.write(socket, "ERR down\n")
    :too_long => _ = Net.write(socket, "ERR bad\n")
    :draining | :idle | :stopped(_) | :closed | :aborted => {}
  }
}
