// Which writes are accepted, and what they add.
import server/scenarios
import ./helpers {
  closed, connect_sender, describe, lines, open, read, resume, store_first, with_sender, write,
}

with scenarios

test "a copy grows with its file, and a resent stretch adds only what's new" {
  with_sender(() => {
    store_first(open("app", "abc"))
    expect write("web", 1, "abcde", start: 3) == "OK 5"
    expect write("web", 1, "abcde", start: 3) == "OK 5"
    expect write("web", 1, "ab", start: 1) == "OK 5"
    expect write("web", 1, "abcdefg", start: 2) == "OK 7"
    expect write("web", 1, "abcdefghi", start: 8) == "ERR ahead"
    expect write("web", 2, "abc") == "ERR missing"
    expect read("LIST web app") == "GENERATION 1 growing 7 7 app\nEND\n"
  })
}

test "a file that's emptied and refilled while it's being sent is refused" {
  with_sender(() => {
    store_first(open("app", "abc"))
    expect write("web", 1, "xyzzy", start: each(0, 2, 3)) == "ERR changed"
    expect write("web", 1, "abcde", start: 3) == "ERR stale"
    expect read("LIST web app") == "GENERATION 1 growing 3 3 app\nEND\n"
  })
}

test "bytes that contradict the file's own samples are refused" {
  with_sender(() => {
    _ = describe("web", [open("app", "abcdef")])
    expect write("web", 1, each("xycdef", "abcdxy")) == "ERR changed"
    expect read("READ web app") == "GENERATION 1 growing 0 6 app\nEND\n"
  })
}

test "a refill of an unsent file is refused by a write that covers only its first sample" {
  with_sender(() => {
    _ = describe("web", [open("app", "abcdef")])
    expect write("web", 1, "xy") == "ERR changed"
    expect resume("web", [open("app", "xyzdef")]) == lines(["RESUME 1", "2 0 new"])
  })
}

test "a closed file can't grow, and one that's gone takes no more" {
  with_sender(() => {
    store_first(closed("app.1", "abc"))
    expect write("web", 1, "abcd", start: 3) == "ERR ended"
    expect write("web", 1, "abc") == "OK 3"
    expect describe("web", []) == "RESUME 0\n"
    expect write("web", 1, "abc") == "ERR ended"
  })
}

test "only the connection that last described a log can write to it" {
  with_sender(() => {
    store_first(open("app", "abc"))
    connect_sender("again")
    connect_sender("db", "db")
    expect write("again", 1, "abcd") == "ERR stale"
    expect write("db", 1, "abcd") == "ERR stale"

    expect describe("db", []) == "RESUME 0\n"
    expect write("db", 1, "abcd") == "ERR missing"
    expect write("web", 1, "abcd") == "OK 4"

    expect describe("again", []) == "ERR stale\n"  // for that write
    expect describe("again", []) == "RESUME 0\n"
    expect write("web", 1, "abcde") == "ERR stale"
  })
}
