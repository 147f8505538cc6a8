// These tests run the real main on a simulated network, disk and clock.
import server/scenarios { checkpoint, power_loss, send_sigterm, start, write_bytes }

with scenarios

fn with_server(scene: fn()) {
  settings = [
    "--listen",
    "127.0.0.1:8090",
    "SENDERS=web:token-of-the-web-host,db:token-of-the-db-host",
    "READERS=ann:token-of-ann-the-reader",
  ]
  scenarios.run(main, settings: settings, scene)
}

// Sends text on the named connection, which stays open, and returns the reply.
fn send(connection: Str, text: Str) -> Text {
  write_bytes(connection, text, 10s).bytes().utf8_lossy()
}

fn connect_sender(connection: Str, sender: Str = "web") {
  expect send(connection, "SENDER token-of-the-{sender}-host\n") == "OK {sender}\n"
}

// Makes one request as a reader, on a connection of its own.
fn read(request: Str) -> Text {
  reply = send("reader", "READER token-of-ann-the-reader\n{request}\n")
  scenarios.close("reader")
  reply.strip_prefix("OK ann\n") else panic("the reader wasn't let in")
}

fn expect_hang_up(connection: Str, text: Str, expected: Str) {
  reply = write_bytes(connection, text, 10s)
  expect reply.bytes().utf8_lossy() == expected
  expect reply.is_closed()
}

// ## Connections

test "each sender has its own logs, which outlast a power failure" {
  with_server(() => {
    for sender in ["web", "db"] {
      connect_sender(sender, sender)
      expect send(sender, "FILES app 0\nFILES app 0\n") == "RESUME 0\nRESUME 0\n"
    }

    power_loss()
    start([])
    expect read("LOGS") == "LOG db app\nLOG web app\nEND\n"
  })
}

test "a client needs a token for its role, and can't use the other role's commands" {
  with_server(() => {
    expect_hang_up("a", "FILES app 0\n", "ERR denied\n")
    expect_hang_up("b", "SENDER a-guess\nFILES app 0\n", "ERR denied\n")
    expect_hang_up("c", "SENDER token-of-ann-the-reader\n", "ERR denied\n")
    expect_hang_up("d", "READER token-of-the-web-host\nLOGS\n", "ERR denied\n")
    expect_hang_up("e", "SENDER token-of-the-web-host\nLOGS\nFILES app 0\n", "OK web\nERR bad\n")
    expect_hang_up("f", "READER token-of-ann-the-reader\nFILES app 0\n", "OK ann\nERR bad\n")
    expect read("LOGS") == "END\n"
  })
}

test "a shutdown doesn't wait for an idle client" {
  with_server(() => {
    connect_sender("web")
    since = checkpoint()
    send_sigterm()
    expect since.exit_codes() == [0]
    expect checkpoint().at - since.at < 1000
  })
}
