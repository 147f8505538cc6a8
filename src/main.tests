// These tests run the real main on a simulated network, disk and clock.
import tasks
import server/scenarios { checkpoint, power_loss, send_sigterm, start, write_bytes }
import ./scenes/helpers {
  answer, catch_up, checksum, closed, connect_sender, describe, dropped, expect_hang_up, held_line,
  lines, open, read, restart_with_quotas, resume, send, shown, store_first, three_files,
  with_quotas, with_sender, with_server, write, write_request,
}

with scenarios

// Only this file can name `main`, so every scene is run through here.
pub fn run_main(settings: [Str], scene: fn()) { scenarios.run(main, settings: settings, scene) }

// ## Connections

test "each sender has its own logs, which outlast a power failure" {
  with_server(() => {
    for sender in ["web", "db"] {
      connect_sender(sender, sender)
      expect send(sender, "FILES app 0\nFILES app 0\n") == "RESUME 0\nRESUME 0\n"
    }

    power_loss()
    start([])
    expect read("LOGS") == "LOG db app\nLOG web app\nEND\n"
  })
}

test "a client needs a token for its role, and can't use the other role's commands" {
  with_server(() => {
    expect_hang_up("a", "FILES app 0\n", "ERR denied\n")
    expect_hang_up("b", "SENDER a-guess\nFILES app 0\n", "ERR denied\n")
    expect_hang_up("c", "SENDER token-of-ann-the-reader\n", "ERR denied\n")
    expect_hang_up("d", "READER token-of-the-web-host\nLOGS\n", "ERR denied\n")
    expect_hang_up("e", "SENDER token-of-the-web-host\nLOGS\nFILES app 0\n", "OK web\nERR bad\n")
    expect_hang_up("f", "READER token-of-ann-the-reader\nFILES app 0\n", "OK ann\nERR bad\n")
    expect read("LOGS") == "END\n"
  })
}

test "a shutdown doesn't wait for an idle client" {
  with_sender(() => {
    since = checkpoint()
    send_sigterm()
    expect since.exit_codes() == [0]
    expect checkpoint().at - since.at < 1000
  })
}

// ## Generations and gaps

test "files become generations in order, and what vanished unsent is a gap" {
  with_sender(() => {
    expect read("LIST web app") == "ERR missing\n"
    expect describe("web", [closed("app.2", ""), closed("app.1", "one"), open("app", "three")])
      == lines(["RESUME 3", "1 0 new", "2 0 new", "3 0 new"])
    expect read("LIST web app") == lines([
      "GENERATION 1 complete 0 0 app.2",
      "GENERATION 2 arriving 0 3 app.1",
      "GENERATION 3 growing 0 5 app",
      "END",
    ])

    expect describe("web", [open("app", "x")]) == lines(["RESUME 1", "4 0 new"])
    expect read("LIST web app") == lines([
      "GENERATION 1 complete 0 0 app.2",
      "GENERATION 2 cut 0 3 app.1",
      "GAP 0 3",
      "GENERATION 3 cut 0 5 app",
      "GAP 0 5",
      "GAP 5 ?",
      "GENERATION 4 growing 0 1 app",
      "END",
    ])
  })
}

test "older files that turn up late are listed where they belong" {
  with_sender(() => {
    store_first(open("app", "now"))
    _ = resume("web", [closed("app.3", "a"), closed("app.1", "c"), open("app", "now")])
    _ = resume("web", [closed("app.2", "b"), closed("app.1", "c"), open("app", "now")])
    expect read("LIST web app") == lines([
      "GENERATION 2 cut 0 1 app.3",
      "GAP 0 1",
      "GENERATION 4 arriving 0 1 app.2",
      "GENERATION 3 arriving 0 1 app.1",
      "GENERATION 1 growing 3 3 app",
      "END",
    ])
  })
}

test "a file with nothing of its own doesn't put newer files in front of older ones" {
  with_sender(() => {
    header = each("", "header")
    store_first(closed("app.1", header))
    _ = resume("web", [closed("app.1", header), open("app", "{header}old")])
    expect write("web", 2, "{header}old") == "OK {header.size + 3}"

    // Both of those are gone. The second of these is like the first, and like the second's start.
    files = [closed("app.2", "{header}new"), closed("app.1", header), open("app", header)]
    expect resume("web", files) == lines(["RESUME 3", "3 0 new", "4 0 new", "5 0 new"])
    expect read("LIST web app").lines().filter_map(line => line.strip_prefix("GENERATION ")?.get(0))
      == copy "12345".bytes
  })
}

// ## Writing

test "a copy grows with its file, and a resent stretch adds only what's new" {
  with_sender(() => {
    store_first(open("app", "abc"))
    expect write("web", 1, "abcde", start: 3) == "OK 5"
    expect write("web", 1, "abcde", start: 3) == "OK 5"
    expect write("web", 1, "ab", start: 1) == "OK 5"
    expect write("web", 1, "abcdefg", start: 2) == "OK 7"
    expect write("web", 1, "abcdefghi", start: 8) == "ERR ahead"
    expect write("web", 2, "abc") == "ERR missing"
    expect read("LIST web app") == "GENERATION 1 growing 7 7 app\nEND\n"
  })
}

test "a file that's emptied and refilled while it's being sent is refused" {
  with_sender(() => {
    store_first(open("app", "abc"))
    expect write("web", 1, "xyzzy", start: each(0, 2, 3)) == "ERR changed"
    expect write("web", 1, "abcde", start: 3) == "ERR stale"
    expect read("LIST web app") == "GENERATION 1 growing 3 3 app\nEND\n"
  })
}

test "bytes that contradict the file's own samples are refused" {
  with_sender(() => {
    _ = describe("web", [open("app", "abcdef")])
    expect write("web", 1, each("xycdef", "abcdxy")) == "ERR changed"
    expect read("READ web app") == "GENERATION 1 growing 0 6 app\nEND\n"
  })
}

test "a refill of an unsent file is refused by a write that covers only its first sample" {
  with_sender(() => {
    _ = describe("web", [open("app", "abcdef")])
    expect write("web", 1, "xy") == "ERR changed"
    expect resume("web", [open("app", "xyzdef")]) == lines(["RESUME 1", "2 0 new"])
  })
}

test "a closed file can't grow, and one that's gone takes no more" {
  with_sender(() => {
    store_first(closed("app.1", "abc"))
    expect write("web", 1, "abcd", start: 3) == "ERR ended"
    expect write("web", 1, "abc") == "OK 3"
    expect describe("web", []) == "RESUME 0\n"
    expect write("web", 1, "abc") == "ERR ended"
  })
}

test "only the connection that last described a log can write to it" {
  with_sender(() => {
    store_first(open("app", "abc"))
    connect_sender("again")
    connect_sender("db", "db")
    expect write("again", 1, "abcd") == "ERR stale"
    expect write("db", 1, "abcd") == "ERR stale"

    expect describe("db", []) == "RESUME 0\n"
    expect write("db", 1, "abcd") == "ERR missing"
    expect write("web", 1, "abcd") == "OK 4"

    expect describe("again", []) == "ERR stale\n"  // for that write
    expect describe("again", []) == "RESUME 0\n"
    expect write("web", 1, "abcde") == "ERR stale"
  })
}

// ## Reading

test "a reader gets each generation's bytes and gaps in order, from any position" {
  with_sender(() => {
    _ = describe("web", [closed("app.1", "one\ntwo\n"), open("app", "three\n")])
    expect write("web", 2, "three\n") == "OK 6"
    expect write("web", 1, "one\n") == "OK 4"
    _ = describe("web", [open("app", "four\n")])
    expect write("web", 3, "four\n") == "OK 5"

    first = lines(["GENERATION 1 cut 4 8 app.1", "DATA 0 4", "one", "GAP 4 8"])
    second = "GENERATION 2 cut 6 6 app\n"
    rest = lines(["GAP 6 ?", "GENERATION 3 growing 5 5 app", "DATA 0 5", "four", "END"])
    expect read("READ web app") == first + second + "DATA 0 6\nthree\n" + rest
    expect read("READ web app 2 2") == second + "DATA 2 4\nree\n" + rest
    expect read("READ web app 2 6") == second + rest
    expect read("READ web app 2 7") == "ERR ahead\n"
    expect read("READ web app 4 0") == "ERR missing\n"
    expect read("READ db app") == "ERR missing\n"
  })
}

test "a long copy is read in several frames" {
  with_sender(() => {
    full_frame = "abcdefg\n".repeat(8_192)
    store_first(closed("app", full_frame + "tail\n"))
    expect read("READ web app")
      == "GENERATION 1 complete 65541 65541 app\nDATA 0 65536\n{full_frame}DATA 65536 5\ntail\nEND\n"
  })
}

// ## Coming back

test "a file that grew is resumed where its copy ends, after a restart" {
  with_sender(() => {
    store_first(open("app", "first"))
    power_loss()
    start([])

    connect_sender("back")
    expect describe("back", [open("app", "first, second")]) == lines(["ASK 1", "1 0+5"])
    expect send("back", checksum("first") + "\n") == lines(["RESUME 1", "1 5 same"])
    expect write("back", 1, "first, second", start: 5) == "OK 13"
  })
}

test "a rotated file is finished under its new name, and later files follow it" {
  with_sender(() => {
    store_first(open("app", "one"))
    files = [closed("app.2", "one!"), closed("app.1", "two"), open("app", "three")]
    expect resume("web", files) == lines(["RESUME 3", "1 3 renamed", "2 0 new", "3 0 new"])
    expect write("web", 1, "one!", start: 3) == "OK 4"
    expect resume("web", files) == lines(["RESUME 3", "1 4 same", "2 0 same", "3 0 same"])
    expect read("LIST web app").starts_with("GENERATION 1 complete 4 4 app.2\nGENERATION 2 ")
  })
}

test "an emptied file begins a new generation, however far it has grown again" {
  with_sender(() => {
    store_first(open("app", "ab-cd"))

    // The last two have the same samples as the old file, or the same start.
    text = each("", "ab", "other, and longer", "ab+cd", "ab-cx and more")
    expect resume("web", [open("app", text)]) == lines(["RESUME 1", "2 0 new"])
    expect read("LIST web app").starts_with("GENERATION 1 cut 5 5 app\nGAP 5 ?\nGENERATION 2 ")
  })
}

test "a file that was copied before its last bytes, and then emptied, isn't stored twice" {
  with_sender(() => {
    store_first(open("app", "one two"))
    files = [closed("app.1", "one"), open("app", "three")]
    expect resume("web", files) == lines(["RESUME 2", "1 3 renamed", "2 0 new"])
    expect resume("web", files) == lines(["RESUME 2", "1 3 same", "2 0 same"])
    expect write("web", 1, "one two three", start: 7) == "ERR ended"
    expect read("READ web app")
      .starts_with("GENERATION 1 cut 7 7 app.1\nDATA 0 7\none twoGAP 7 ?\n")
  })
}

test "a file that's shorter than it was, but longer than its copy, is stored anew" {
  with_sender(() => {
    _ = describe("web", [open("app", "one two three")])
    expect write("web", 1, "one") == "OK 3"
    expect resume("web", [closed("app.1", "one two")]) == lines(["RESUME 1", "2 0 new"])
  })
}

test "a header-only file stays itself when the longer file after it is emptied" {
  with_sender(() => {
    store_first(closed("app.1", "header"))
    _ = resume("web", [closed("app.1", "header"), open("app", "header, row")])
    expect write("web", 2, "header, row") == "OK 11"
    expect resume("web", [closed("app.1", "header"), open("app", "")])
      == lines(["RESUME 2", "1 6 same", "3 0 new"])
  })
}

test "when a file's samples fit two copies, the server asks about both" {
  with_sender(() => {
    _ = describe("web", [open("app.1", "ab-one"), open("app", "ab-other")])
    expect write("web", 1, "ab-one") == "OK 6" and write("web", 2, "ab-other") == "OK 8"

    (text, expected) = each(
      ("ab-one, and more", "1 6 renamed"),
      ("ab-other, and more", "2 8 renamed"),
      ("ab-neither of them", "3 0 new"),
    )
    files = [open("moved", text)]
    asked = describe("web", files)
    expect asked == lines(["ASK 2", "1 0+6", "1 0+8"])
    expect answer("web", asked, files) == lines(["RESUME 1", expected])
  })
}

test "a file that was described but hardly sent isn't taken for a later one with the same start" {
  with_sender(() => {
    _ = describe("web", [open("app", "header, old")])
    sent = each("", "header")
    expect write("web", 1, sent) == "OK {sent.size}"
    expect resume("web", [open("app", "header, old, more")]) == "RESUME 1\n1 {sent.size} same\n"
    expect resume("web", [open("app", "header, new, and longer")]) == "RESUME 1\n2 0 new\n"
    expect read("LIST web app").contains("GAP {sent.size} 17\nGAP 17 ?\n")
  })
}

test "a finished file that holds only a header isn't continued by a later one" {
  with_sender(() => {
    store_first(closed("app.1", "header"))
    file = each(open("app", "header"), open("app", "header, row"), closed("app.1", "header, row"))
    expect resume("web", [file]) == lines(["RESUME 1", "2 0 new"])
  })
}

test "files that hold only a header keep their generations while none of them vanishes" {
  with_sender(() => {
    // The older one hasn't been given its header yet, or was cut back to it.
    (before, after) =
      each((open("a", ""), open("a", "")), (open("a", "header 1"), closed("a", "header")))
    store_first(before)
    expect resume("web", [after, open("b", "header")]).ends_with("2 0 new\n")
    expect write("web", 2, "header") == "OK 6"
    expect resume("web", [closed("a", "header"), open("b", "header")])
      == lines(["RESUME 2", "1 {after.text.size} same", "2 6 same"])
  })
}

test "a file's own rows count for more than any number of headers" {
  with_sender(() => {
    _ = describe("web", [closed("a", "header"), closed("b", "header"), open("c", "header 1")])
    expect write("web", 1, "header") == "OK 6" and write("web", 2, "header") == "OK 6"
    sent = each("", "header", "header 1")
    expect write("web", 3, sent) == "OK {sent.size}"

    // The first two files were deleted, and two more like them were made.
    files = [closed("c", "header 1"), closed("d", "header"), closed("e", "header")]
    expect resume("web", files) == lines(["RESUME 3", "3 {sent.size} same", "4 0 new", "5 0 new"])
  })
}

test "a file isn't appended to the header-only file that was deleted in front of it" {
  with_sender(() => {
    _ = describe("web", [open("a", "header"), open("b", "header 1")])
    expect write("web", 1, "header") == "OK 6"
    sent = each("", "header 1")
    expect write("web", 2, sent) == "OK {sent.size}"
    expect resume("web", [closed("b", "header 1"), closed("c", "header")])
      == lines(["RESUME 2", "2 {sent.size} same", "3 0 new"])
  })
}

test "a header is still a header when the log's oldest file doesn't have it" {
  with_sender(() => {
    archive = closed("old.gz", "compressed rows")
    _ = describe("web", [archive, open("a", "header"), open("b", "header 1")])
    expect write("web", 2, "header") == "OK 6" and write("web", 3, "header 1") == "OK 8"

    // "a" was deleted, and the log was rotated twice with no new rows.
    files = [archive, closed("b", "header 1"), closed("c", "header"), open("d", "header")]
    expect resume("web", files) == lines(["RESUME 4", "1 0 same", "3 8 same", "4 0 new", "5 0 new"])
  })
}

test "a file isn't appended to an older copy of its header, though no other file has that" {
  with_sender(() => {
    stored = [open("a", "header"), open("b", "HEADER"), open("c", "header 1")]
    _ = describe("web", stored)
    for index, file in stored {
      expect write("web", index + 1, file.text) == "OK {file.text.size}"
    }

    expect resume("web", [closed("c", "header 1"), open("d", "HEADER")])
      == lines(["RESUME 2", "3 8 same", "4 0 new"])
  })
}

test "nothing is decided if a file shrinks before it's asked about, or another visit begins" {
  with_sender(() => {
    store_first(open("app", "abc"))
    files = [open("renamed", "abcde")]
    _ = describe("web", files)
    expect send("web", "-\n") == "ERR changed\n"
    expect write("web", 1, "abcde", start: 3) == "ERR stale"

    asked = describe("web", files)
    connect_sender("again")
    _ = describe("again", files)
    expect answer("web", asked, files) == "ERR stale\n"
    expect read("LIST web app") == "GENERATION 1 growing 3 3 app\nEND\n"
  })
}

test "a sender may take minutes over its answers" {
  with_sender(() => {
    store_first(open("app", "abc"))
    asked = describe("web", [open("app", "abc")])
    scenarios.wait(4m)
    expect answer("web", asked, [open("app", "abc")]) == lines(["RESUME 1", "1 3 same"])
  })
}

test "it may even if its buffer has sent only part of one" {
  with_sender(() => {
    store_first(open("app", "abc"))
    _ = describe("web", [open("app", "abc")])
    expect send("web", checksum("abc")[..10]) == ""
    scenarios.wait(4m)
    expect send("web", checksum("abc")[10..] + "\n") == lines(["RESUME 1", "1 3 same"])
  })
}

test "it has 5 minutes wherever its answers pause, and then requests have 30 seconds again" {
  with_sender(() => {
    files = [closed("app.1", "ab"), open("app", "xyz")]
    _ = describe("web", files)
    expect write("web", 1, "ab") == "OK 2" and write("web", 2, "xyz") == "OK 3"
    expect describe("web", files) == lines(["ASK 2", "1 0+2", "2 0+3"])

    answers = lines([checksum("ab"), checksum("xyz")])
    pause = each(0..answers.size)
    expect send("web", answers[..pause]) == ""
    scenarios.wait(4m)
    expect send("web", answers[pause..]) == lines(["RESUME 2", "1 2 same", "2 3 same"])

    expect send("web", "FILES") == ""
    scenarios.wait(30s)
    expect_hang_up("web", "", "")
  })
}

// ## Files with ids

test "a file's line may have one id, just after its state, and the longest such line fits" {
  with_sender(() => {
    line = each(
      "a 0 open id=",
      "a 0 open id=1 id=2",
      "a 0 id=1 open",
      "a 0 open id={"i".repeat(65)}",
      "a 1 open 0+1={checksum("x")} id=1",
    )
    expect_hang_up("web", "FILES app 1\n{line}\n", "ERR bad\n")

    connect_sender("again")
    longest = "{"n".repeat(255)} 1125899906842624 closed id={"i".repeat(64)}"
      + " 1125899906838528+4096={checksum("x".repeat(4_096))}".repeat(8)
    expect send("again", "FILES app 1\n{longest}\n") == lines(["RESUME 1", "1 0 new"])
  })
}

// Monday's file is finished, and Tuesday's is still empty.
fn leave_on_tuesday() {
  expect catch_up([closed("a.1", "mon\n").with_id("1"), open("a", "").with_id("2")])
    == ["1 0 new", "2 0 new"]
}

test "an empty file that's filled and deleted while its sender is away leaves a gap" {
  with_sender(() => {
    leave_on_tuesday()
    match each(0..3) {
      0 => {}
      1 => {
        scenarios.kill()
        start([])
      }
      else => {
        power_loss()
        start([])
      }
    }

    connect_sender("back")
    expect catch_up([closed("a.1", "fri\n").with_id("6"), open("a", "sat\n").with_id("7")], "back")
      == ["3 0 new", "4 0 new"]
    expect read("LIST web app") == lines([
      "GENERATION 1 complete 4 4 a.1",
      "GENERATION 2 cut 0 0 a",
      "GAP 0 ?",
      "GENERATION 3 complete 4 4 a.1",
      "GENERATION 4 growing 4 4 a",
      "END",
    ])
  })
}

test "so does a file that held only a header" {
  with_sender(() => {
    _ = catch_up([open("a", "#h\n").with_id("1")])
    expect catch_up([open("a", "#h\nsat\n").with_id("5")]) == ["2 0 new"]
    expect read("LIST web app")
      == lines(["GENERATION 1 cut 3 3 a", "GAP 3 ?", "GENERATION 2 growing 7 7 a", "END"])
  })
}

test "an empty file that's filled and kept goes on in its generation, with no gap" {
  with_sender(() => {
    leave_on_tuesday()
    expect catch_up([closed("a.1", "tue\n").with_id("2"), open("a", "wed\n").with_id("3")])
      == ["2 0 renamed", "3 0 new"]
    expect read("LIST web app") == lines([
      "GENERATION 1 complete 4 4 a.1",
      "GENERATION 2 complete 4 4 a.1",
      "GENERATION 3 growing 4 4 a",
      "END",
    ])
  })
}

test "a file that's written again exactly is stored again if it has another id" {
  with_sender(() => {
    (first, second) = each(("1", "2"), ("1", "01"), ("a", "A"))
    _ = catch_up([closed("a", "ok\n").with_id(first)])
    expect catch_up([closed("a", "ok\n").with_id(second)]) == ["2 0 new"]
    expect read("LIST web app")
      == lines(["GENERATION 1 complete 3 3 a", "GENERATION 2 complete 3 3 a", "END"])
  })
}

test "a file that's emptied and refilled begins a new generation, though it has the same id" {
  with_sender(() => {
    _ = catch_up([open("a", "one\n").with_id("1")])
    expect catch_up([open("a", "two\nsix\n").with_id("1")]) == ["2 0 new"]
    expect read("READ web app")
      .starts_with("GENERATION 1 cut 4 4 a\nDATA 0 4\none\nGAP 4 ?\nGENERATION 2 ")
  })
}

test "a file with another id is still asked whether it shares a header" {
  with_sender(() => {
    store_first(open("a", "header").with_id("1"))
    files = [closed("a", "header 1").with_id("1"), open("b", "header").with_id("2")]
    asked = describe("web", files)
    expect asked == lines(["ASK 2", "1 0+6", "2 0+6"])
    expect answer("web", asked, files) == lines(["RESUME 2", "1 6 same", "2 0 new"])
  })
}

test "only the id in the latest description counts" {
  with_sender(() => {
    file = open("a", "one\n")
    expect catch_up([file]) == ["1 0 new"]
    expect catch_up([file.with_id("1")]) == ["1 4 same"]
    expect catch_up([file]) == ["1 4 same"]
    expect catch_up([file.with_id("2")]) == ["1 4 same"]
    expect catch_up([file.with_id("3")]) == ["2 0 new"]
  })
}

test "a rotated copy is stored again if it has an id, and isn't if it has none" {
  with_sender(() => {
    _ = catch_up([open("a", "one\n").with_id("1")])
    rotated = closed("a.1", "one\n")
    (file, expected) = each((rotated.with_id("2"), "2 0 new"), (rotated, "1 4 renamed"))
    expect catch_up([file, open("a", "").with_id("1")])[0] == expected
  })
}

test "a description that isn't recorded doesn't clear an id" {
  with_sender(() => {
    store_first(open("a", "one").with_id("1"))
    expect describe("web", [open("a", "one")]) == lines(["ASK 1", "1 0+3"])
    expect send("web", "-\n") == "ERR changed\n"
    expect describe("web", [open("a", "one").with_id("2")]) == lines(["RESUME 1", "2 0 new"])
  })
}

test "of two empty copies, a file continues the one that has no other id" {
  with_sender(() => {
    _ = catch_up([open("x", "").with_id("1"), open("y", "").with_id("2")])
    expect catch_up([open("x", "one\n").with_id("1")]) == ["1 0 same"]
    expect read("LIST web app")
      == lines(["GENERATION 1 growing 4 4 x", "GENERATION 2 cut 0 0 y", "GAP 0 ?", "END"])
  })
}

// ## Quotas

test "a bad QUOTAS stops the start" {
  with_server(() => {
    setting = each(
      "web:10",
      "web:0:9",
      "web:10:0",
      "web:10:x",
      "web:+10:9",
      "web:10:9:9",
      "web:10:9,",
      ":10:9",
      "web:1125899906842625:9",
      "web:10:1125899906842625",
      "web:10:9,web:20:9",
      "nobody:10:9",
      "ann:10:9",
    )
    scenarios.kill()
    since = checkpoint()
    start(["QUOTAS={setting}"])
    expect since.exit_codes() == [2] and since.was_logged("QUOTAS")
  })
}

test "only a reader sees usage, and only of a sender or of a name that has logs" {
  with_quotas("web:10:9,db:1125899906842624:1", () => {
    expect read("USAGE web") == lines(["BYTES 0 10", "GENERATIONS 0 9", "END"])
    expect read("USAGE db") == lines(["BYTES 0 1125899906842624", "GENERATIONS 0 1", "END"])
    expect read("USAGE nobody") == "ERR missing\n" and read("USAGE ann") == "ERR missing\n"
    _ = catch_up([closed("a.1", ""), open("a", "mon\n")])
    expect_hang_up("web", "USAGE web\n", "ERR bad\n")

    start(["SENDERS=db:token-of-the-db-host", "QUOTAS="])
    expect read("USAGE web") == lines(["BYTES 4 -", "GENERATIONS 2 -", "END"])
  })
}

test "every generation counts, in all of a sender's logs, even if it's empty or gone" {
  with_quotas("web:100:3", () => {
    expect send("web", "FILES audit 1\nx 0 closed\n") == "RESUME 1\n1 0 new\n"
    _ = catch_up([open("a", "mon\n")])
    expect catch_up([open("a", "tue\n")]) == ["2 0 new"]

    listing = read("LIST web app")
    expect resume("web", [closed("a.1", "tue\n"), open("a", "")]) == "ERR full\n"
    expect read("LIST web app") == listing
    expect read("USAGE web") == lines(["BYTES 8 100", "GENERATIONS 3 3", "END"])

    // A description that begins none passes, even over the quota.
    restart_with_quotas("web:100:1")
    expect catch_up([closed("a.1", "tue\n")]) == ["2 4 renamed"]
  })
}

test "the oldest finished copy makes room, and readers get a gap for it" {
  with_quotas("web:10:9", () => {
    _ = catch_up(three_files())
    if each(false, true) { restart_with_quotas("web:10:9") }

    first = "GENERATION 1 dropped 0 4 a.2\nGAP 0 4"
    (second, third) = ("GENERATION 2 complete 4 4 a.1", "GENERATION 3 growing 4 4 a")
    expect read("LIST web app") == lines([first, second, third, "END"])
    for position in ["", " 1 0", " 1 2", " 1 4"] {
      expect read("READ web app{position}")
        == lines([first, second, "DATA 0 4", "tue", third, "DATA 0 4", "wed", "END"])
    }

    expect read("READ web app 1 5") == "ERR ahead\n"
    expect read("USAGE web") == lines(["BYTES 8 10", "GENERATIONS 3 9", "END"])
  })
}

test "a dropped copy's file is still recognized by its checksum, and isn't sent again" {
  with_quotas("web:10:9", () => {
    var files = three_files()
    _ = catch_up(files)
    restart_with_quotas("")

    files[0].name = "old"
    asked = describe("web", files)
    expect asked.lines().has("1 0+4")
    expect answer("web", asked, files) == lines(["RESUME 3", "1 4 renamed", "2 4 same", "3 4 same"])
    expect read("LIST web app").starts_with("GENERATION 1 dropped 0 4 old\n")
    expect write("web", 1, "mon\n") == "ERR ended" and write("web", 1, "") == "ERR ended"

    files[0].text = "sun\n"
    expect catch_up(files) == ["4 0 new", "2 4 same", "3 4 same"]
  })
}

test "copies go from the log that holds the most, and no other sender is held back" {
  with_quotas("web:20:9", () => {
    _ = catch_up([closed("x", "one\n")], log: "audit")
    _ = catch_up([closed("a.2", "monday\n"), closed("a.1", "tuesday\n"), open("a", "wed\n")])
    expect dropped() == [1] and dropped("audit").is_empty() and held_line() == "BYTES 16 20"
    expect write("web", 3, "wed\nthu\nfri\n", start: 4) == "OK 12"
    expect dropped() == [1, 2] and held_line() == "BYTES 16 20"
    expect write("web", 3, "wed\nthu\nfri\nsat\nsun\n", start: 12) == "OK 20"
    expect dropped("audit") == [1] and held_line() == "BYTES 20 20"
    expect write("web", 3, "wed\nthu\nfri\nsat\nsun\nx", start: 20) == "ERR full"

    connect_sender("db", "db")
    _ = catch_up(three_files(), "db")
    expect read("USAGE db") == lines(["BYTES 12 -", "GENERATIONS 3 -", "END"])
  })
}

test "a refused write drops nothing, and only new bytes need room" {
  with_quotas("web:10:9", () => {
    files = [closed("a.1", "mon\n"), open("a", "tue\n")]
    _ = catch_up(files)
    expect write("web", 2, "tue\n1234567", start: 4) == "ERR full"
    expect write("web", 2, "tue\n12345678", start: 5) == "ERR ahead"
    expect write("web", 2, each("TUE\n123456", "TUE\n1234567"), start: 4) == "ERR changed"
    _ = catch_up(files)
    expect write("web", 2, "tue\nx\n") == "OK 6"
    expect dropped().is_empty() and held_line() == "BYTES 10 10"
  })
}

test "a write can't make room by dropping the copy that it finishes" {
  with_quotas("web:8:9", () => {
    _ = catch_up([open("x", "x\n")], log: "audit")
    _ = describe("web", [closed("a.1", "monday\n")])
    expect write("web", 1, "mon") == "OK 3"
    expect write("web", 1, "monday\n", start: 3) == "ERR full"
    expect write("web", 1, "monkeys", start: 3) == "ERR changed"
  })
}

test "nothing is dropped for a file that's larger than the whole quota" {
  with_quotas("web:10:9", () => {
    _ = catch_up([closed("a.1", "mon\n")])
    file = closed("b", "0123456789\n")
    expect describe("web", [file], "big") == "RESUME 1\n1 0 new\n"
    expect write("web", 1, file.text[..each(8, 4)], log: "big") == "ERR full"
    expect write("web", 1, file.text[..8], start: 4, log: "big") == "ERR ahead"
    expect write("web", 1, "wrong", log: "big") == "ERR changed"
    expect read("USAGE web") == lines(["BYTES 4 10", "GENERATIONS 2 9", "END"])
    expect read("LIST web app") == "GENERATION 1 complete 4 4 a.1\nEND\n"

    restart_with_quotas("web:11:9")
    expect resume("web", [file], "big") == "RESUME 1\n1 0 same\n"
    expect write("web", 1, file.text[..8], log: "big") == "OK 8" and dropped() == [1]
    expect write("web", 1, file.text, start: 8, log: "big") == "OK 11"
  })
}

test "an open file takes no more bytes once it's described as larger than the whole quota" {
  with_quotas("web:10:9", () => {
    _ = catch_up([open("a", "mon\n")])
    expect resume("web", [open("a", "mon\ntue\nwed\n")]) == "RESUME 1\n1 4 same\n"
    expect write("web", 1, "mon\n") == "OK 4"
    expect write("web", 1, "mon\ntue\n", start: 4) == "ERR full"
    expect read("LIST web app") == "GENERATION 1 growing 4 12 a\nEND\n"
  })
}

test "a copy that was cut short keeps its unknown end when it's dropped, and its shorter file" {
  with_quotas("web:8:9", () => {
    _ = catch_up([open("a", "mon\ntue\n")])
    files = [closed("a.1", "mon\n"), open("a", "wed\n")]
    expect catch_up(files) == ["1 4 renamed", "2 0 new"]
    expect read("LIST web app") == lines([
      "GENERATION 1 dropped 0 8 a.1",
      "GAP 0 8",
      "GAP 8 ?",
      "GENERATION 2 growing 4 4 a",
      "END",
    ])
    expect catch_up(files) == ["1 4 same", "2 4 same"]
  })
}

test "a lower quota drops nothing until a write adds bytes" {
  with_quotas("", () => {
    _ = catch_up(three_files())
    listing = read("LIST web app")
    restart_with_quotas("web:6:2")
    expect read("USAGE web") == lines(["BYTES 12 6", "GENERATIONS 3 2", "END"])
    expect resume("web", three_files() + [open("b", "")]) == "ERR full\n"
    expect catch_up(three_files()) == ["1 4 same", "2 4 same", "3 4 same"]
    expect write("web", 3, "wed\n") == "OK 4"
    expect read("LIST web app") == listing
    expect write("web", 3, "wed\nx", start: 4) == "OK 5" and dropped() == [1, 2]
  })
}

test "a copy that's dropped under a slow reader ends in a gap, even for what it gained meanwhile" {
  with_quotas("web:600000:9", () => {
    frame = "abcdefg\n".repeat(8_192)
    text = frame.repeat(8)
    _ = describe("web", [open("a", text), open("a", "")])
    expect write("web", 1, text) == "OK 524288"
    request = "READER token-of-ann-the-reader\nREAD web app\n"
    begun = write_bytes("slow", request, 0s)
    scenarios.wait(1s)

    expect write("web", 1, text + "more", start: text.size) == "OK 524292"
    expect resume("web", [open("a", "")]) == "RESUME 1\n2 0 same\n"
    expect write("web", 2, frame + frame) == "OK 131072" and dropped() == [1]

    reply = (begun.bytes().utf8_lossy() + send("slow", "")).replace(frame, "*")
    count = reply.count("*") - 2
    expect 0 < count < 8
    expect reply
      == "OK ann\nGENERATION 1 growing 524288 524288 a\n"
        + List.filled_by(count, i => "DATA {i * frame.size} 65536\n*").join("")
        + "GAP {count * frame.size} 524292\nGAP 524292 ?\n"
        + "GENERATION 2 growing 131072 131072 a\nDATA 0 65536\n*DATA 65536 65536\n*END\n"
  })
}

// ## A log's last lines

fn read_tail(count: Int) -> Text { read("TAIL web app {count}") }

test "TAIL counts back through as many generations as it takes, after a restart too" {
  with_sender(() => {
    _ = catch_up([closed("a.2", "mon\ntue\n"), closed("a.1", "wed\n"), open("a", "thu\nfri\n")])
    if each(false, true) {
      scenarios.kill()
      start([])
    }

    second = shown("2 complete 4 4 a.1", 0, "wed\n")
    third = shown("3 growing 8 8 a", 0, "thu\nfri\n")
    expect read_tail(1) == shown("3 growing 8 8 a", 4, "fri\n") + "END\n"
    expect read_tail(2) == third + "END\n"
    expect read_tail(4) == shown("1 complete 8 8 a.2", 4, "tue\n") + second + third + "END\n"
    for count in [5, 1_000_000] { expect read_tail(count) == read("READ web app") }
  })
}

test "a line in TAIL may be blank, and ends where its generation's bytes do" {
  with_sender(() => {
    text = "o\n\nx\r\nha"
    _ = catch_up([closed("a.1", "one\ntw"), open("a", text)])
    expect read_tail(1) == shown("2 growing 8 8 a", 6, "ha") + "END\n"
    expect read_tail(3) == shown("2 growing 8 8 a", 2, "\nx\r\nha") + "END\n"
    expect read_tail(5)
      == shown("1 complete 6 6 a.1", 4, "tw") + shown("2 growing 8 8 a", 0, text) + "END\n"

    expect write("web", 2, text + "lf\n", start: 8) == "OK 11"
    expect read_tail(1) == shown("2 growing 11 11 a", 6, "half\n") + "END\n"
  })
}

test "TAIL gives no heading to a generation with nothing to show" {
  with_sender(() => {
    _ = catch_up([closed("a.2", "mon\n"), closed("a.1", ""), open("a", "")])
    expect read_tail(each(1, 9)) == shown("1 complete 4 4 a.2", 0, "mon\n") + "END\n"

    _ = catch_up([open("b", "")], log: "quiet")
    _ = catch_up([], log: "bare")
    expect read("TAIL web quiet 9") == "END\n" and read("TAIL web bare 9") == "END\n"
  })
}

test "TAIL goes by the listing's order, and not by the generations' numbers" {
  with_sender(() => {
    _ = catch_up([closed("b", "tue\n"), open("c", "wed\n")])
    _ = catch_up([closed("a", "mon\n"), closed("b", "tue\n"), open("c", "wed\n")])
    one = shown("2 growing 4 4 c", 0, "wed\n") + "END\n"
    two = shown("1 complete 4 4 b", 0, "tue\n") + one
    expect read_tail(1) == one and read_tail(2) == two
    expect read_tail(3) == shown("3 complete 4 4 a", 0, "mon\n") + two
  })
}

test "TAIL counts only what has arrived" {
  with_sender(() => {
    _ = describe("web", [closed("a.1", "mon\ntue\n"), open("a", "wed\n")])
    expect read_tail(2) == "END\n"
    expect write("web", 1, "mon\ntu") == "OK 6" and write("web", 2, "wed\n") == "OK 4"
    expect read_tail(2)
      == shown("1 arriving 6 8 a.1", 4, "tu") + shown("2 growing 4 4 a", 0, "wed\n") + "END\n"
  })
}

test "TAIL needs a reader, a log that exists and a count in range" {
  with_sender(() => {
    _ = catch_up([open("a", "mon\n")])
    expect read("TAIL web other 1\nTAIL nobody app 1\nLOGS")
      == "ERR missing\nERR missing\nLOG web app\nEND\n"
    for count in ["", " ", " 0", " -1", " +1", " ten", " 1000001", " 1 1", " {"9".repeat(30)}"] {
      request = "READER token-of-ann-the-reader\nTAIL web app{count}\n"
      expect_hang_up("reader{count}", request, "OK ann\nERR bad\n")
    }

    expect_hang_up("web", "TAIL web app 1\n", "ERR bad\n")
  })
}

test "TAIL marks every loss after its first line, even in a generation that has no lines" {
  with_sender(() => {
    _ = describe("web", [
      closed("a.2", "mon\ntue\n"),
      closed("a.1", "wed\n"),
      open("a", "").with_id("1"),
    ])
    expect write("web", 1, "mon\ntu") == "OK 6"
    _ = catch_up([open("a", "fri\n").with_id("2")])

    last = shown("4 growing 4 4 a", 0, "fri\n") + "END\n"
    expect read_tail(1) == last
    expect read_tail(2)
      == shown("1 cut 6 8 a.2", 4, "tu")
        + lines(["GAP 6 8", "GENERATION 2 cut 0 4 a.1\nGAP 0 4", "GENERATION 3 cut 0 0 a\nGAP 0 ?"])
        + last
  })
}

test "TAIL marks a loss before its first line only if it runs out of lines" {
  with_quotas("web:10:9", () => {
    _ = catch_up(three_files())
    kept = shown("2 complete 4 4 a.1", 0, "tue\n") + shown("3 growing 4 4 a", 0, "wed\n") + "END\n"
    expect read_tail(2) == kept
    expect read_tail(3) == "GENERATION 1 dropped 0 4 a.2\nGAP 0 4\n" + kept
  })
}

test "TAIL counts back past a dropped copy, which has no lines" {
  with_quotas("web:12:9", () => {
    _ = catch_up([open("a.2", "mon\ntue\n"), closed("a.1", "wed\n"), open("a", "thu\n")])
    expect read_tail(2)
      == shown("1 growing 8 8 a.2", 4, "tue\n")
        + "GENERATION 2 dropped 0 4 a.1\nGAP 0 4\n"
        + shown("3 growing 4 4 a", 0, "thu\n")
        + "END\n"
  })
}

// Asks for a tail that's too long to be buffered, and reads it only after `meanwhile` has run.
fn read_tail_slowly(count: Int, meanwhile: fn()) -> Text {
  expect send("slow", "READER token-of-ann-the-reader\n") == "OK ann\n"
  begun = write_bytes("slow", "TAIL web app {count}\n", 0s)
  scenarios.wait(1s)
  meanwhile()
  begun.bytes().utf8_lossy() + send("slow", "")
}

test "a slow reader's TAIL holds up no write, and has none of what the log gains meanwhile" {
  with_sender(() => {
    long = "mon\n" + "x".repeat(300_000)
    files = [open("a.3", long), open("a.2", ""), open("a.1", "wed\nth")]
    _ = catch_up(files)
    expected = read_tail(3)
    expect expected.starts_with("GENERATION 1 growing 300004 300004 a.3\nDATA 4 ")
    expect expected.ends_with("x" + shown("3 growing 6 6 a.1", 0, "wed\nth") + "END\n")

    reply = read_tail_slowly(3, () => {
      rows = catch_up([
        open("a.3", long + "\nmore\n"),
        closed("a.2", "tue\n"),
        closed("late", "late\n"),
        closed("a.1", "wed\nthu\nfri\n"),
      ])
      expect rows == ["1 300004 same", "2 0 same", "4 0 new", "3 6 same"]
      expect catch_up([open("a", "sat\n")]) == ["5 0 new"]
    })

    expect reply == expected
  })
}

test "copies that are dropped under a slow reader's TAIL become gaps" {
  with_quotas("web:530000:9", () => {
    frame = "x".repeat(65_536)
    files = [closed("a.3", "mon\n" + frame.repeat(8))] + three_files()
    _ = catch_up(files)
    _ = catch_up(files[2..])
    reply = read_tail_slowly(4, () => {
      expect write("web", 4, "wed\n".repeat(132_500)) == "OK 530000" and dropped() == [1, 2, 3]
    })

    count = reply.count(frame)
    expect 0 < count < 8
    expect reply.replace(frame, "*")
      == "GENERATION 1 complete 524292 524292 a.3\n"
        + List.filled_by(count, i => "DATA {4 + i * frame.size} 65536\n*").join("")
        + "GAP {4 + count * frame.size} 524292\n"
        + "GENERATION 2 dropped 0 4 a.2\nGAP 0 4\n"
        + "GENERATION 3 complete 4 4 a.1\nGAP 0 4\n"
        + shown("4 growing 4 4 a", 0, "wed\n")
        + "END\n"
  })
}

test "a TAIL that races with writes gets the last lines of some moment" {
  with_sender(() => {
    text = "mon\ntue\nwed\nthu\n"
    _ = catch_up([open("a", text[..6])])
    for name in ["x", "y"] {
      expect send(name, "READER token-of-ann-the-reader\n") == "OK ann\n"
    }

    writes = write_request(1, text[..10], start: 6) + write_request(1, text, start: 10)
    (confirmed, replies) = simulate(
      only: [],
      () => tasks.all(
        () => send("web", writes),
        () => tasks.map(["x", "y"], name => send(name, "TAIL web app 2\n")),
      ),
    )

    moments = [
      shown("1 growing 6 6 a", 0, "mon\ntu") + "END\n",
      shown("1 growing 10 10 a", 4, "tue\nwe") + "END\n",
      shown("1 growing 16 16 a", 8, "wed\nthu\n") + "END\n",
    ]
    expect confirmed == "OK 10\nOK 16\n" and replies.all(reply => moments.has(reply))
  })
}

// ## Races and faults

test "when two connections come back at once, a new file still gets one generation" {
  with_sender(() => {
    store_first(open("app", "one"))
    for name in ["a", "b"] { connect_sender(name) }
    files = [closed("app.1", "one!"), open("app", "two")]
    replies = simulate(only: [], () => tasks.map(["a", "b"], name => {
      _ = resume(name, files)
      [write(name, 1, "one!", start: 3), write(name, 2, "two")]
    }))

    expect replies.has(["OK 4", "OK 3"])
    expect read("READ web app")
      == "GENERATION 1 complete 4 4 app.1\nDATA 0 4\none!GENERATION 2 growing 3 3 app\nDATA 0 3\ntwoEND\n"
  })
}

test "of an old connection's write and a new one's description, the later is stale" {
  with_sender(() => {
    store_first(open("app", "one"))
    connect_sender("new")
    files = [open("app", each("one", "one two"))]
    outcome = simulate(
      only: [],
      () => tasks.all(() => write("web", 1, "one two", start: 3), () => resume("new", files)),
    )

    expect outcome == ("OK 7", "ERR stale\n") or outcome == ("ERR stale", "RESUME 1\n1 3 same\n")

    // The description was taken up either way, even if it was saved together with the write.
    expect describe("web", files) == "ERR stale\n"
    stored = if outcome.0 == "OK 7" { 7 } else { 3 }
    expect resume("new", [open("app", "one two")]) == "RESUME 1\n1 {stored} same\n"
  })
}

test "a description that's held up on an abandoned connection doesn't undo a newer one" {
  with_sender(() => {
    store_first(open("app", "old"))

    // The file is emptied. The sender describes it, hears nothing, and connects again.
    connect_sender("new")
    expect resume("new", [open("app", "one")]) == lines(["RESUME 1", "2 0 new"])
    expect write("new", 2, "one") == "OK 3"

    expect describe("web", [open("app", "")]) == "ERR stale\n"
    expect write("new", 2, "one two", start: 3) == "OK 7"
  })
}

test "a connection that's still there can describe again, and minds only the log that it describes" {
  with_sender(() => {
    store_first(open("app", "one"))
    connect_sender("other")
    expect send("other", "FILES more 0\n") == "RESUME 0\n"
    files = [open("app", "one")]
    expect resume("web", files) == lines(["RESUME 1", "1 3 same"])

    expect resume("other", files) == "ERR stale\n"
    expect resume("other", files) == lines(["RESUME 1", "1 3 same"])
    expect write("other", 1, "one two", start: 3) == "OK 7"
  })
}

test "a description is late even if the greeting was held up with it" {
  with_server(() => {
    expect send("slow", "SENDER ") == ""
    connect_sender("web")
    store_first(open("app", "one"))
    expect send("slow", "token-of-the-web-host\nFILES app 0\n") == "OK web\nERR stale\n"
  })
}

test "each description on an abandoned connection is late, whichever log it's for" {
  with_sender(() => {
    connect_sender("new")
    _ = catch_up([open("a", "p1\np2\n")], "new", "p")
    _ = catch_up([open("a", "q1\nq2\n")], "new", "q")

    expect resume("web", [open("a", "p1\n")], "p") == "ERR stale\n"
    if each(false, true) { expect describe("web", [], "unvisited") == "RESUME 0\n" }
    expect resume("web", [open("a", "q1\n")], "q") == "ERR stale\n"
    expect write("new", 1, "q1\nq2\nq3\n", start: 6, log: "q") == "OK 9"
    expect read("LIST web q") == "GENERATION 1 growing 9 9 a\nEND\n"

    // That write overtook the next try.
    expect resume("web", [open("a", "q1\nq2\nq3\n")], "q") == "ERR stale\n"
    expect catch_up([open("a", "q1\nq2\nq3\n")], log: "q") == ["1 9 same"]
  })
}

test "a description that another connection's write overtakes is stale, and ends its writing" {
  with_quotas("web:20:9", () => {
    var files = [closed("a.1", "monday\n"), open("a", "one\n")]
    if each(true, false) { files = [files[0].with_id("1"), files[1].with_id("2")] }
    _ = catch_up(files)
    connect_sender("new")
    expect write("web", 2, "one\ntwo\n", start: 4) == "OK 8"
    expect describe("new", files) == "ERR stale\n"

    files[1].text = "one\ntwo\nx\n"
    expect write("web", 2, files[1].text, start: 8) == "ERR stale"
    expect write("new", 2, files[1].text, start: 8) == "ERR stale"
    expect catch_up(files, "new") == ["1 7 same", "2 8 same"]
    expect read("LIST web app")
      == lines(["GENERATION 1 complete 7 7 a.1", "GENERATION 2 growing 10 10 a", "END"])
  })
}

test "a write doesn't overtake if it's to another log, adds nothing or is the connection's own" {
  with_sender(() => {
    for log in ["app", "other"] { _ = catch_up([open("a", "one\n")], log: log) }
    connect_sender("new")
    expect write("web", 1, "one\ntwo\n", start: 4, log: "other") == "OK 8"
    expect write("web", 1, "one\n") == "OK 4"
    expect write("web", 1, "one\ntwo\n", start: 5) == "ERR ahead"
    expect catch_up([open("a", "one\n")], "new") == ["1 4 same"]

    expect write("new", 1, "one\ntwo\n", start: 4) == "OK 8"
    if each(false, true) { expect write("new", 1, "refilled") == "ERR changed" }
    expect catch_up([open("a", "")], "new") == ["2 0 new"]
  })
}

// This runs many times, each with a different fault inside `simulate`: a crash, a power loss, a
// full disk or a failed sync, at each write and sync in turn.
test "whatever fails in a rotation, confirmed bytes are kept and a retry ends with exact copies" {
  with_sender(() => {
    store_first(open("app", "one"))
    files = [closed("app.1", "one!"), open("app", "two")]
    confirmed = simulate(() => {
      if not resume("web", files).starts_with("RESUME") { return 3 }
      if write("web", 1, "one!", start: 2) == "OK 4" { 4 } else { 3 }
    })

    expect read("READ web app 1 {confirmed}").starts_with("GENERATION 1 ")
    connect_sender("back")

    // The lost connection's description may still have been on its way to the disk.
    var reply = resume("back", files)
    if reply == "ERR stale\n" { reply = resume("back", files) }
    expect reply.starts_with("RESUME 2\n1 ")
    expect write("back", 1, "one!", start: 2) == "OK 4" and write("back", 2, "two") == "OK 3"

    power_loss()
    start([])
    expect read("READ web app")
      == "GENERATION 1 complete 4 4 app.1\nDATA 0 4\none!GENERATION 2 growing 3 3 app\nDATA 0 3\ntwoEND\n"
  })
}

test "whatever fails, a write and its drops both happen, or neither does" {
  with_quotas("web:12:9", () => {
    _ = catch_up(three_files())
    neither = read("READ web app\nUSAGE web")
    both = lines([
      "GENERATION 1 dropped 0 4 a.2\nGAP 0 4",
      "GENERATION 2 dropped 0 4 a.1\nGAP 0 4",
      "GENERATION 3 growing 10 10 a\nDATA 0 10\nwed\nthurs\nEND",
      "BYTES 10 12\nGENERATIONS 3 9\nEND",
    ])

    reply = simulate(() => write("web", 3, "wed\nthurs\n", start: 4))
    power_loss()
    start([])
    found = read("READ web app\nUSAGE web")
    expect found == both or (found == neither and reply != "OK 10")
  })
}

test "writes to two logs at once can't both have the last of the room" {
  with_quotas("web:10:9", () => {
    _ = catch_up([closed("a", "mon\n")])
    for log in ["x", "y"] {
      connect_sender(log)
      _ = catch_up([open("a", "")], connection: log, log: log)
    }

    replies =
      simulate(only: [], () => tasks.map(["x", "y"], log => write(log, 1, "monday\n", 0, log)))
    expect replies.sorted() == ["ERR full", "OK 7"]
    expect dropped() == [1] and held_line() == "BYTES 7 10"
  })
}

test "a write is refused while the disk is full, and works afterward" {
  with_sender(() => {
    store_first(open("app", "one"))
    scenarios.set_disk_fault(:full)
    expect write("web", 1, "one two", start: 3) == "ERR full"
    expect read("READ web app") == "GENERATION 1 growing 3 3 app\nDATA 0 3\noneEND\n"

    scenarios.set_disk_fault(:ok)
    expect write("web", 1, "one two", start: 3) == "OK 7"
  })
}

test "a write that's cut off stores nothing" {
  with_sender(() => {
    store_first(open("app", "one"))
    expect send("web", write_request(1, "one two", start: 3).trim_suffix("wo")) == ""
    scenarios.close("web")
    expect read("LIST web app") == "GENERATION 1 growing 3 3 app\nEND\n"
  })
}
