// Quotas, and the copies that are dropped for them.
import tasks
import server/scenarios { checkpoint, start, write_bytes }
import ./helpers {
  answer, catch_up, closed, connect_sender, describe, dropped, expect_hang_up, held_line, lines,
  open, read, restart_with_quotas, resume, send, three_files, with_quotas, with_server, write,
}

with scenarios

test "a bad QUOTAS stops the start" {
  with_server(() => {
    setting = each(
      "web:10",
      "web:0:9",
      "web:10:0",
      "web:10:x",
      "web:+10:9",
      "web:10:9:9",
      "web:10:9,",
      ":10:9",
      "web:1125899906842625:9",
      "web:10:1125899906842625",
      "web:10:9,web:20:9",
      "nobody:10:9",
      "ann:10:9",
    )
    scenarios.kill()
    since = checkpoint()
    start(["QUOTAS={setting}"])
    expect since.exit_codes() == [2] and since.was_logged("QUOTAS")
  })
}

test "only a reader sees usage, and only of a sender or of a name that has logs" {
  with_quotas("web:10:9,db:1125899906842624:1", () => {
    expect read("USAGE web") == lines(["BYTES 0 10", "GENERATIONS 0 9", "END"])
    expect read("USAGE db") == lines(["BYTES 0 1125899906842624", "GENERATIONS 0 1", "END"])
    expect read("USAGE nobody") == "ERR missing\n" and read("USAGE ann") == "ERR missing\n"
    _ = catch_up([closed("a.1", ""), open("a", "mon\n")])
    expect_hang_up("web", "USAGE web\n", "ERR bad\n")

    start(["SENDERS=db:token-of-the-db-host", "QUOTAS="])
    expect read("USAGE web") == lines(["BYTES 4 -", "GENERATIONS 2 -", "END"])
  })
}

test "every generation counts, in all of a sender's logs, even if it's empty or gone" {
  with_quotas("web:100:3", () => {
    expect send("web", "FILES audit 1\nx 0 closed\n") == "RESUME 1\n1 0 new\n"
    _ = catch_up([open("a", "mon\n")])
    expect catch_up([open("a", "tue\n")]) == ["2 0 new"]

    listing = read("LIST web app")
    expect resume("web", [closed("a.1", "tue\n"), open("a", "")]) == "ERR full\n"
    expect read("LIST web app") == listing
    expect read("USAGE web") == lines(["BYTES 8 100", "GENERATIONS 3 3", "END"])

    // A description that begins none passes, even over the quota.
    restart_with_quotas("web:100:1")
    expect catch_up([closed("a.1", "tue\n")]) == ["2 4 renamed"]
  })
}

test "a description that's refused for its generations still ends writing, and lists a new log" {
  with_quotas("web:100:1", () => {
    _ = catch_up([open("a", "one\n")])
    expect resume("web", [closed("a.1", "one\n"), open("a", "")], sampling: :whole) == "ERR full\n"
    expect write("web", 1, "one\ntwo\n", start: 4) == "ERR stale"
    expect describe("web", [open("n", "")], "new") == "ERR full\n"
    expect read("LOGS") == lines(["LOG web app", "LOG web new", "END"])
    expect read("LIST web new") == "END\n"
    expect read("LIST web app") == "GENERATION 1 growing 4 4 a\nEND\n"
  })
}

test "the oldest droppable copy makes room, and readers get a gap for it" {
  with_quotas("web:10:9", () => {
    _ = catch_up(three_files())
    if each(false, true) { restart_with_quotas("web:10:9") }

    first = "GENERATION 1 dropped 0 4 a.2\nGAP 0 4"
    (second, third) = ("GENERATION 2 complete 4 4 a.1", "GENERATION 3 growing 4 4 a")
    expect read("LIST web app") == lines([first, second, third, "END"])
    for position in ["", " 1 0", " 1 2", " 1 4"] {
      expect read("READ web app{position}")
        == lines([first, second, "DATA 0 4", "tue", third, "DATA 0 4", "wed", "END"])
    }

    expect read("READ web app 1 5") == "ERR ahead\n"
    expect read("USAGE web") == lines(["BYTES 8 10", "GENERATIONS 3 9", "END"])
  })
}

test "a dropped copy's file is still recognized by its checksum, and isn't sent again" {
  with_quotas("web:10:9", () => {
    var files = three_files()
    _ = catch_up(files)
    restart_with_quotas("")

    files[0].name = "old"
    asked = describe("web", files)
    expect asked.lines().has("1 0+4")
    expect answer("web", asked, files) == lines(["RESUME 3", "1 4 renamed", "2 4 same", "3 4 same"])
    expect read("LIST web app").starts_with("GENERATION 1 dropped 0 4 old\n")
    expect write("web", 1, "mon\n") == "ERR ended" and write("web", 1, "") == "ERR ended"

    files[0].text = "sun\n"
    expect catch_up(files) == ["4 0 new", "2 4 same", "3 4 same"]
  })
}

test "copies go from the log that holds the most, and no other sender is held back" {
  with_quotas("web:20:9", () => {
    _ = catch_up([closed("x", "one\n")], log: "audit")
    _ = catch_up([closed("a.2", "monday\n"), closed("a.1", "tuesday\n"), open("a", "wed\n")])
    expect dropped() == [1] and dropped("audit").is_empty() and held_line() == "BYTES 16 20"
    expect write("web", 3, "wed\nthu\nfri\n", start: 4) == "OK 12"
    expect dropped() == [1, 2] and held_line() == "BYTES 16 20"
    expect write("web", 3, "wed\nthu\nfri\nsat\nsun\n", start: 12) == "OK 20"
    expect dropped("audit") == [1] and held_line() == "BYTES 20 20"
    expect write("web", 3, "wed\nthu\nfri\nsat\nsun\nx", start: 20) == "ERR full"

    connect_sender("db", "db")
    _ = catch_up(three_files(), "db")
    expect read("USAGE db") == lines(["BYTES 12 -", "GENERATIONS 3 -", "END"])
  })
}

test "a refused write drops nothing, and only new bytes need room" {
  with_quotas("web:10:9", () => {
    files = [closed("a.1", "mon\n"), open("a", "tue\n")]
    _ = catch_up(files)
    expect write("web", 2, "tue\n1234567", start: 4) == "ERR full"
    expect write("web", 2, "tue\n12345678", start: 5) == "ERR ahead"
    expect write("web", 2, each("TUE\n123456", "TUE\n1234567"), start: 4) == "ERR changed"
    _ = catch_up(files)
    expect write("web", 2, "tue\nx\n") == "OK 6"
    expect dropped().is_empty() and held_line() == "BYTES 10 10"
  })
}

test "a write can't make room by dropping the copy that it finishes" {
  with_quotas("web:8:9", () => {
    _ = catch_up([open("x", "x\n")], log: "audit")
    _ = describe("web", [closed("a.1", "monday\n")])
    expect write("web", 1, "mon") == "OK 3"
    expect write("web", 1, "monday\n", start: 3) == "ERR full"
    expect write("web", 1, "monkeys", start: 3) == "ERR changed"
  })
}

test "nothing is dropped for a file that's larger than the whole quota" {
  with_quotas("web:10:9", () => {
    _ = catch_up([closed("a.1", "mon\n")])
    file = closed("b", "0123456789\n")
    expect describe("web", [file], "big") == "RESUME 1\n1 0 new\n"
    expect write("web", 1, file.text[..each(8, 4)], log: "big") == "ERR full"
    expect write("web", 1, file.text[..8], start: 4, log: "big") == "ERR ahead"
    expect write("web", 1, "wrong", log: "big") == "ERR changed"
    expect read("USAGE web") == lines(["BYTES 4 10", "GENERATIONS 2 9", "END"])
    expect read("LIST web app") == "GENERATION 1 complete 4 4 a.1\nEND\n"

    restart_with_quotas("web:11:9")
    expect resume("web", [file], "big") == "RESUME 1\n1 0 same\n"
    expect write("web", 1, file.text[..8], log: "big") == "OK 8" and dropped() == [1]
    expect write("web", 1, file.text, start: 8, log: "big") == "OK 11"
  })
}

test "an open file takes no more bytes once it's described as larger than the whole quota" {
  with_quotas("web:10:9", () => {
    _ = catch_up([open("a", "mon\n")])
    expect resume("web", [open("a", "mon\ntue\nwed\n")]) == "RESUME 1\n1 4 same\n"
    expect write("web", 1, "mon\n") == "OK 4"
    expect write("web", 1, "mon\ntue\n", start: 4) == "ERR full"
    expect read("LIST web app") == "GENERATION 1 growing 4 12 a\nEND\n"
  })
}

test "an open file fills the quota between descriptions, and a file that's given up is a gap" {
  with_quotas("web:10:9", () => {
    _ = catch_up([closed("a.1", "mon\n"), open("a", "tue\n")])
    expect write("web", 2, "tue\nwed\n", start: 4) == "OK 8"
    expect write("web", 2, "tue\nwed\nthu\n", start: 8) == "ERR full"
    expect read("LIST web app")
      == lines(["GENERATION 1 dropped 0 4 a.1", "GAP 0 4", "GENERATION 2 growing 8 8 a", "END"])

    expect describe("web", [closed("b", "0123456789\n")], "big", :whole) == "RESUME 1\n1 0 new\n"
    expect describe("web", [], "big") == "RESUME 0\n"
    expect read("LIST web big") == lines(["GENERATION 1 cut 0 11 b", "GAP 0 11", "END"])
  })
}

test "an old file that's sent late can have a newer copy dropped for it" {
  with_quotas("web:12:9", () => {
    files = [closed("a.1", "tue\n"), open("a", "wed\n")]
    _ = catch_up(files)
    expect catch_up([closed("a.2", "sun\nmon\n")] + files) == ["3 0 new", "1 4 same", "2 4 same"]
    expect read("LIST web app") == lines([
      "GENERATION 3 complete 8 8 a.2",
      "GENERATION 1 dropped 0 4 a.1",
      "GAP 0 4",
      "GENERATION 2 growing 4 4 a",
      "END",
    ])
  })
}

test "a copy that was cut short keeps its unknown end when it's dropped, and its shorter file" {
  with_quotas("web:8:9", () => {
    _ = catch_up([open("a", "mon\ntue\n")])
    files = [closed("a.1", "mon\n"), open("a", "wed\n")]
    expect catch_up(files) == ["1 4 renamed", "2 0 new"]
    expect read("LIST web app") == lines([
      "GENERATION 1 dropped 0 8 a.1",
      "GAP 0 8",
      "GAP 8 ?",
      "GENERATION 2 growing 4 4 a",
      "END",
    ])
    expect catch_up(files) == ["1 4 same", "2 4 same"]
  })
}

test "a lower quota drops nothing until a write adds bytes" {
  with_quotas("", () => {
    _ = catch_up(three_files())
    listing = read("LIST web app")
    restart_with_quotas("web:6:2")
    expect read("USAGE web") == lines(["BYTES 12 6", "GENERATIONS 3 2", "END"])
    expect resume("web", three_files() + [open("b", "")]) == "ERR full\n"
    expect catch_up(three_files()) == ["1 4 same", "2 4 same", "3 4 same"]
    expect write("web", 3, "wed\n") == "OK 4"
    expect read("LIST web app") == listing
    expect write("web", 3, "wed\nx", start: 4) == "OK 5" and dropped() == [1, 2]
  })
}

test "a copy that's dropped under a slow reader ends in a gap, even for what it gained meanwhile" {
  with_quotas("web:600000:9", () => {
    frame = "abcdefg\n".repeat(8_192)
    text = frame.repeat(8)
    _ = describe("web", [open("a", text), open("a", "")])
    expect write("web", 1, text) == "OK 524288"
    request = "READER token-of-ann-the-reader\nREAD web app\n"
    begun = write_bytes("slow", request, 0s)
    scenarios.wait(1s)

    expect write("web", 1, text + "more", start: text.size) == "OK 524292"
    expect resume("web", [open("a", "")]) == "RESUME 1\n2 0 same\n"
    expect write("web", 2, frame + frame) == "OK 131072" and dropped() == [1]

    reply = (begun.bytes().utf8_lossy() + send("slow", "")).replace(frame, "*")
    count = reply.count("*") - 2
    expect 0 < count < 8
    expect reply
      == "OK ann\nGENERATION 1 growing 524288 524288 a\n"
        + List.filled_by(count, i => "DATA {i * frame.size} 65536\n*").join("")
        + "GAP {count * frame.size} 524292\nGAP 524292 ?\n"
        + "GENERATION 2 growing 131072 131072 a\nDATA 0 65536\n*DATA 65536 65536\n*END\n"
  })
}

test "writes to two logs at once can't both have the last of the room" {
  with_quotas("web:10:9", () => {
    _ = catch_up([closed("a", "mon\n")])
    for log in ["x", "y"] {
      connect_sender(log)
      _ = catch_up([open("a", "")], connection: log, log: log)
    }

    replies =
      simulate(only: [], () => tasks.map(["x", "y"], log => write(log, 1, "monday\n", 0, log)))
    expect replies.sorted() == ["ERR full", "OK 7"]
    expect dropped() == [1] and held_line() == "BYTES 7 10"
  })
}
