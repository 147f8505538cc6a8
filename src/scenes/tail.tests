// A log's last lines.
import tasks
import server/scenarios { start, write_bytes }
import ./helpers {
  catch_up, closed, describe, dropped, expect_hang_up, lines, open, read, send, shown, three_files,
  with_quotas, with_sender, write, write_request,
}

with scenarios

fn read_tail(count: Int) -> Text { read("TAIL web app {count}") }

test "TAIL counts back through as many generations as it takes, after a restart too" {
  with_sender(() => {
    _ = catch_up([closed("a.2", "mon\ntue\n"), closed("a.1", "wed\n"), open("a", "thu\nfri\n")])
    if each(false, true) {
      scenarios.kill()
      start([])
    }

    second = shown("2 complete 4 4 a.1", 0, "wed\n")
    third = shown("3 growing 8 8 a", 0, "thu\nfri\n")
    expect read_tail(1) == shown("3 growing 8 8 a", 4, "fri\n") + "END\n"
    expect read_tail(2) == third + "END\n"
    expect read_tail(4) == shown("1 complete 8 8 a.2", 4, "tue\n") + second + third + "END\n"
    for count in [5, 1_000_000] { expect read_tail(count) == read("READ web app") }
  })
}

test "a line in TAIL may be blank, and ends where its generation's bytes do" {
  with_sender(() => {
    text = "o\n\nx\r\nha"
    _ = catch_up([closed("a.1", "one\ntw"), open("a", text)])
    expect read_tail(1) == shown("2 growing 8 8 a", 6, "ha") + "END\n"
    expect read_tail(3) == shown("2 growing 8 8 a", 2, "\nx\r\nha") + "END\n"
    expect read_tail(5)
      == shown("1 complete 6 6 a.1", 4, "tw") + shown("2 growing 8 8 a", 0, text) + "END\n"

    expect write("web", 2, text + "lf\n", start: 8) == "OK 11"
    expect read_tail(1) == shown("2 growing 11 11 a", 6, "half\n") + "END\n"
  })
}

test "TAIL gives no heading to a generation with nothing to show" {
  with_sender(() => {
    _ = catch_up([closed("a.2", "mon\n"), closed("a.1", ""), open("a", "")])
    expect read_tail(each(1, 9)) == shown("1 complete 4 4 a.2", 0, "mon\n") + "END\n"

    _ = catch_up([open("b", "")], log: "quiet")
    _ = catch_up([], log: "bare")
    expect read("TAIL web quiet 9") == "END\n" and read("TAIL web bare 9") == "END\n"
  })
}

test "TAIL goes by the listing's order, and not by the generations' numbers" {
  with_sender(() => {
    _ = catch_up([closed("b", "tue\n"), open("c", "wed\n")])
    _ = catch_up([closed("a", "mon\n"), closed("b", "tue\n"), open("c", "wed\n")])
    one = shown("2 growing 4 4 c", 0, "wed\n") + "END\n"
    two = shown("1 complete 4 4 b", 0, "tue\n") + one
    expect read_tail(1) == one and read_tail(2) == two
    expect read_tail(3) == shown("3 complete 4 4 a", 0, "mon\n") + two
  })
}

test "TAIL counts only what has arrived" {
  with_sender(() => {
    _ = describe("web", [closed("a.1", "mon\ntue\n"), open("a", "wed\n")])
    expect read_tail(2) == "END\n"
    expect write("web", 1, "mon\ntu") == "OK 6" and write("web", 2, "wed\n") == "OK 4"
    expect read_tail(2)
      == shown("1 arriving 6 8 a.1", 4, "tu") + shown("2 growing 4 4 a", 0, "wed\n") + "END\n"
  })
}

test "TAIL needs a reader, a log that exists and a count in range" {
  with_sender(() => {
    _ = catch_up([open("a", "mon\n")])
    expect read("TAIL web other 1\nTAIL nobody app 1\nLOGS")
      == "ERR missing\nERR missing\nLOG web app\nEND\n"
    for count in ["", " ", " 0", " -1", " +1", " ten", " 1000001", " 1 1", " {"9".repeat(30)}"] {
      request = "READER token-of-ann-the-reader\nTAIL web app{count}\n"
      expect_hang_up("reader{count}", request, "OK ann\nERR bad\n")
    }

    expect_hang_up("web", "TAIL web app 1\n", "ERR bad\n")
  })
}

test "TAIL marks every loss after its first line, even in a generation that has no lines" {
  with_sender(() => {
    _ = describe("web", [
      closed("a.2", "mon\ntue\n"),
      closed("a.1", "wed\n"),
      open("a", "").with_id("1"),
    ])
    expect write("web", 1, "mon\ntu") == "OK 6"
    _ = catch_up([open("a", "fri\n").with_id("2")])

    last = shown("4 growing 4 4 a", 0, "fri\n") + "END\n"
    expect read_tail(1) == last
    expect read_tail(2)
      == shown("1 cut 6 8 a.2", 4, "tu")
        + lines(["GAP 6 8", "GENERATION 2 cut 0 4 a.1\nGAP 0 4", "GENERATION 3 cut 0 0 a\nGAP 0 ?"])
        + last
  })
}

test "TAIL marks a loss before its first line only if it runs out of lines" {
  with_quotas("web:10:9", () => {
    _ = catch_up(three_files())
    kept = shown("2 complete 4 4 a.1", 0, "tue\n") + shown("3 growing 4 4 a", 0, "wed\n") + "END\n"
    expect read_tail(2) == kept
    expect read_tail(3) == "GENERATION 1 dropped 0 4 a.2\nGAP 0 4\n" + kept
  })
}

test "TAIL counts back past a dropped copy, which has no lines" {
  with_quotas("web:12:9", () => {
    _ = catch_up([open("a.2", "mon\ntue\n"), closed("a.1", "wed\n"), open("a", "thu\n")])
    expect read_tail(2)
      == shown("1 growing 8 8 a.2", 4, "tue\n")
        + "GENERATION 2 dropped 0 4 a.1\nGAP 0 4\n"
        + shown("3 growing 4 4 a", 0, "thu\n")
        + "END\n"
  })
}

// Asks for a tail that's too long to be buffered, and reads it only after `meanwhile` has run.
fn read_tail_slowly(count: Int, meanwhile: fn()) -> Text {
  expect send("slow", "READER token-of-ann-the-reader\n") == "OK ann\n"
  begun = write_bytes("slow", "TAIL web app {count}\n", 0s)
  scenarios.wait(1s)
  meanwhile()
  begun.bytes().utf8_lossy() + send("slow", "")
}

test "a slow reader's TAIL holds up no write, and has none of what the log gains meanwhile" {
  with_sender(() => {
    long = "mon\n" + "x".repeat(300_000)
    files = [open("a.3", long), open("a.2", ""), open("a.1", "wed\nth")]
    _ = catch_up(files)
    expected = read_tail(3)
    expect expected.starts_with("GENERATION 1 growing 300004 300004 a.3\nDATA 4 ")
    expect expected.ends_with("x" + shown("3 growing 6 6 a.1", 0, "wed\nth") + "END\n")

    reply = read_tail_slowly(3, () => {
      rows = catch_up([
        open("a.3", long + "\nmore\n"),
        closed("a.2", "tue\n"),
        closed("late", "late\n"),
        closed("a.1", "wed\nthu\nfri\n"),
      ])
      expect rows == ["1 300004 same", "2 0 same", "4 0 new", "3 6 same"]
      expect catch_up([open("a", "sat\n")]) == ["5 0 new"]
    })

    expect reply == expected
  })
}

test "copies that are dropped under a slow reader's TAIL become gaps" {
  with_quotas("web:530000:9", () => {
    frame = "x".repeat(65_536)
    files = [closed("a.3", "mon\n" + frame.repeat(8))] + three_files()
    _ = catch_up(files)
    _ = catch_up(files[2..])
    reply = read_tail_slowly(4, () => {
      expect write("web", 4, "wed\n".repeat(132_500)) == "OK 530000" and dropped() == [1, 2, 3]
    })

    count = reply.count(frame)
    expect 0 < count < 8
    expect reply.replace(frame, "*")
      == "GENERATION 1 complete 524292 524292 a.3\n"
        + List.filled_by(count, i => "DATA {4 + i * frame.size} 65536\n*").join("")
        + "GAP {4 + count * frame.size} 524292\n"
        + "GENERATION 2 dropped 0 4 a.2\nGAP 0 4\n"
        + "GENERATION 3 complete 4 4 a.1\nGAP 0 4\n"
        + shown("4 growing 4 4 a", 0, "wed\n")
        + "END\n"
  })
}

test "a TAIL that races with writes gets the last lines of some moment" {
  with_sender(() => {
    text = "mon\ntue\nwed\nthu\n"
    _ = catch_up([open("a", text[..6])])
    for name in ["x", "y"] {
      expect send(name, "READER token-of-ann-the-reader\n") == "OK ann\n"
    }

    writes = write_request(1, text[..10], start: 6) + write_request(1, text, start: 10)
    (confirmed, replies) = simulate(
      only: [],
      () => tasks.all(
        () => send("web", writes),
        () => tasks.map(["x", "y"], name => send(name, "TAIL web app 2\n")),
      ),
    )

    moments = [
      shown("1 growing 6 6 a", 0, "mon\ntu") + "END\n",
      shown("1 growing 10 10 a", 4, "tue\nwe") + "END\n",
      shown("1 growing 16 16 a", 8, "wed\nthu\n") + "END\n",
    ]
    expect confirmed == "OK 10\nOK 16\n" and replies.all(reply => moments.has(reply))
  })
}
