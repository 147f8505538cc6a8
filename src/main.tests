// A scene runs the real main on a simulated network, disk and clock. These are about connections,
// and scenes/ has the rest.
import server/scenarios { checkpoint, power_loss, send_sigterm, start, write_bytes }
import ./scenes/helpers {
  connect_sender, describe, expect_hang_up, read, send, with_sender, with_server,
}

with scenarios

// Only this file can name `main`, so every scene is run through here.
pub fn run_main(settings: [Str], scene: fn()) { scenarios.run(main, settings: settings, scene) }

test "each sender has its own logs, which outlast a power failure" {
  with_server(() => {
    for sender in ["web", "db"] {
      connect_sender(sender, sender)
      expect send(sender, "FILES app 0\nFILES app 0\n") == "RESUME 0\nRESUME 0\n"
    }

    power_loss()
    start([])
    expect read("LOGS") == "LOG db app\nLOG web app\nEND\n"
  })
}

test "a client needs a token for its role, and can't use the other role's commands" {
  with_server(() => {
    expect_hang_up("a", "FILES app 0\n", "ERR denied\n")
    expect_hang_up("b", "SENDER a-guess\nFILES app 0\n", "ERR denied\n")
    expect_hang_up("c", "SENDER token-of-ann-the-reader\n", "ERR denied\n")
    expect_hang_up("d", "READER token-of-the-web-host\nLOGS\n", "ERR denied\n")
    expect_hang_up("e", "SENDER token-of-the-web-host\nLOGS\nFILES app 0\n", "OK web\nERR bad\n")
    expect_hang_up("f", "READER token-of-ann-the-reader\nFILES app 0\n", "OK ann\nERR bad\n")
    expect read("LOGS") == "END\n"
  })
}

test "a line that's too long is refused, and closes its connection" {
  with_sender(() => expect_hang_up("web", "x".repeat(3_000) + "\n", "ERR bad\n"))
}

test "a connection is closed with no ERR after 5 minutes of silence" {
  with_sender(() => {
    connect_sender("silent")
    scenarios.wait(4m)
    expect describe("web", []) == "RESUME 0\n"
    scenarios.wait(65s)
    closing = write_bytes("silent", "", 0s)
    expect closing.bytes().is_empty() and closing.is_closed()
    expect describe("web", []) == "RESUME 0\n"
  })
}

test "a shutdown doesn't wait for an idle client" {
  with_sender(() => {
    since = checkpoint()
    send_sigterm()
    expect since.exit_codes() == [0]
    expect checkpoint().at - since.at < 1000
  })
}
