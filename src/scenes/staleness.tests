// A sender's connections that race, and descriptions that arrive late.
import tasks
import server/scenarios
import ./helpers {
  answer, catch_up, closed, connect_sender, describe, expect_hang_up, lines, open, read, resume,
  send, store_first, with_quotas, with_sender, with_server, write,
}

with scenarios

test "when two connections come back at once, a new file still gets one generation" {
  with_sender(() => {
    store_first(open("app", "one"))
    for name in ["a", "b"] { connect_sender(name) }
    files = [closed("app.1", "one!"), open("app", "two")]
    replies = simulate(only: [], () => tasks.map(["a", "b"], name => {
      _ = resume(name, files)
      [write(name, 1, "one!", start: 3), write(name, 2, "two")]
    }))

    expect replies.has(["OK 4", "OK 3"])
    expect read("READ web app")
      == "GENERATION 1 complete 4 4 app.1\nDATA 0 4\none!GENERATION 2 growing 3 3 app\nDATA 0 3\ntwoEND\n"
  })
}

test "of an old connection's write and a new one's description, the later is stale" {
  with_sender(() => {
    store_first(open("app", "one"))
    connect_sender("new")
    files = [open("app", each("one", "one two"))]
    outcome = simulate(
      only: [],
      () => tasks.all(() => write("web", 1, "one two", start: 3), () => resume("new", files)),
    )

    expect outcome == ("OK 7", "ERR stale\n") or outcome == ("ERR stale", "RESUME 1\n1 3 same\n")

    // The description was taken up either way, even if it was saved together with the write.
    expect describe("web", files) == "ERR stale\n"
    stored = if outcome.0 == "OK 7" { 7 } else { 3 }
    expect resume("new", [open("app", "one two")]) == "RESUME 1\n1 {stored} same\n"
  })
}

test "a description that's held up on an abandoned connection doesn't undo a newer one" {
  with_sender(() => {
    store_first(open("app", "old"))

    // The file is emptied. The sender describes it, hears nothing, and connects again.
    connect_sender("new")
    expect resume("new", [open("app", "one")]) == lines(["RESUME 1", "2 0 new"])
    expect write("new", 2, "one") == "OK 3"

    expect describe("web", [open("app", "")]) == "ERR stale\n"
    expect write("new", 2, "one two", start: 3) == "OK 7"
  })
}

test "a connection that's still there can describe again, and minds only the log that it describes" {
  with_sender(() => {
    store_first(open("app", "one"))
    connect_sender("other")
    expect send("other", "FILES more 0\n") == "RESUME 0\n"
    files = [open("app", "one")]
    expect resume("web", files) == lines(["RESUME 1", "1 3 same"])

    expect resume("other", files) == "ERR stale\n"
    expect resume("other", files) == lines(["RESUME 1", "1 3 same"])
    expect write("other", 1, "one two", start: 3) == "OK 7"
  })
}

test "a description is late even if the greeting was held up with it" {
  with_server(() => {
    expect send("slow", "SENDER ") == ""
    connect_sender("web")
    store_first(open("app", "one"))
    expect send("slow", "token-of-the-web-host\nFILES app 0\n") == "OK web\nERR stale\n"
  })
}

test "each description on an abandoned connection is late, whichever log it's for" {
  with_sender(() => {
    connect_sender("new")
    _ = catch_up([open("a", "p1\np2\n")], "new", "p")
    _ = catch_up([open("a", "q1\nq2\n")], "new", "q")

    expect resume("web", [open("a", "p1\n")], "p") == "ERR stale\n"
    if each(false, true) { expect describe("web", [], "unvisited") == "RESUME 0\n" }
    expect resume("web", [open("a", "q1\n")], "q") == "ERR stale\n"
    expect write("new", 1, "q1\nq2\nq3\n", start: 6, log: "q") == "OK 9"
    expect read("LIST web q") == "GENERATION 1 growing 9 9 a\nEND\n"

    // That write overtook the next try.
    expect resume("web", [open("a", "q1\nq2\nq3\n")], "q") == "ERR stale\n"
    expect catch_up([open("a", "q1\nq2\nq3\n")], log: "q") == ["1 9 same"]
  })
}

test "a description that another connection's write overtakes is stale, and ends its writing" {
  with_quotas("web:20:9", () => {
    var files = [closed("a.1", "monday\n"), open("a", "one\n")]
    if each(true, false) { files = [files[0].with_id("1"), files[1].with_id("2")] }
    _ = catch_up(files)
    connect_sender("new")
    expect write("web", 2, "one\ntwo\n", start: 4) == "OK 8"
    expect describe("new", files) == "ERR stale\n"

    files[1].text = "one\ntwo\nx\n"
    expect write("web", 2, files[1].text, start: 8) == "ERR stale"
    expect write("new", 2, files[1].text, start: 8) == "ERR stale"
    expect catch_up(files, "new") == ["1 7 same", "2 8 same"]
    expect read("LIST web app")
      == lines(["GENERATION 1 complete 7 7 a.1", "GENERATION 2 growing 10 10 a", "END"])
  })
}

test "a write doesn't overtake if it's to another log, adds nothing or is the connection's own" {
  with_sender(() => {
    for log in ["app", "other"] { _ = catch_up([open("a", "one\n")], log: log) }
    connect_sender("new")
    expect write("web", 1, "one\ntwo\n", start: 4, log: "other") == "OK 8"
    expect write("web", 1, "one\n") == "OK 4"
    expect write("web", 1, "one\ntwo\n", start: 5) == "ERR ahead"
    expect catch_up([open("a", "one\n")], "new") == ["1 4 same"]

    expect write("new", 1, "one\ntwo\n", start: 4) == "OK 8"
    if each(false, true) { expect write("new", 1, "refilled") == "ERR changed" }
    expect catch_up([open("a", "")], "new") == ["2 0 new"]
  })
}

test "a description that's malformed or cut off ends no right to write" {
  with_sender(() => {
    _ = catch_up([open("a", "one\n")])
    for name in ["malformed", "cut off"] { connect_sender(name) }
    expect_hang_up("malformed", "FILES app 1\na 4 open\n", "ERR bad\n")
    expect send("cut off", "FILES app 2\na 0 open\n") == ""
    scenarios.close("cut off")
    expect write("web", 1, "one\ntwo\n", start: 4) == "OK 8"
    expect read("LIST web app") == "GENERATION 1 growing 8 8 a\nEND\n"
  })
}

test "after stale answers, a connection's last FILES counts from the refusal" {
  with_sender(() => {
    files = [open("a", "one\n")]
    _ = catch_up(files)
    asked = describe("web", files, sampling: :whole)
    expect asked == lines(["ASK 1", "1 0+4"])

    connect_sender("other")
    expect catch_up(files, "other") == ["1 4 same"]
    expect write("other", 1, "one\ntwo\n", start: 4) == "OK 8"
    expect answer("web", asked, files) == "ERR stale\n"
    expect catch_up([open("a", "one\ntwo\n")]) == ["1 8 same"]
  })
}
