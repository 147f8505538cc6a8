// The generations, bytes and gaps that LIST and READ give.
import server/scenarios
import ./helpers { closed, describe, lines, open, read, resume, store_first, with_sender, write }

with scenarios

test "files become generations in order, and what vanished unsent is a gap" {
  with_sender(() => {
    expect read("LIST web app") == "ERR missing\n"
    expect describe("web", [closed("app.2", ""), closed("app.1", "one"), open("app", "three")])
      == lines(["RESUME 3", "1 0 new", "2 0 new", "3 0 new"])
    expect read("LIST web app") == lines([
      "GENERATION 1 complete 0 0 app.2",
      "GENERATION 2 arriving 0 3 app.1",
      "GENERATION 3 growing 0 5 app",
      "END",
    ])

    expect describe("web", [open("app", "x")]) == lines(["RESUME 1", "4 0 new"])
    expect read("LIST web app") == lines([
      "GENERATION 1 complete 0 0 app.2",
      "GENERATION 2 cut 0 3 app.1",
      "GAP 0 3",
      "GENERATION 3 cut 0 5 app",
      "GAP 0 5",
      "GAP 5 ?",
      "GENERATION 4 growing 0 1 app",
      "END",
    ])
  })
}

test "older files that turn up late are listed where they belong" {
  with_sender(() => {
    store_first(open("app", "now"))
    _ = resume("web", [closed("app.3", "a"), closed("app.1", "c"), open("app", "now")])
    _ = resume("web", [closed("app.2", "b"), closed("app.1", "c"), open("app", "now")])
    expect read("LIST web app") == lines([
      "GENERATION 2 cut 0 1 app.3",
      "GAP 0 1",
      "GENERATION 4 arriving 0 1 app.2",
      "GENERATION 3 arriving 0 1 app.1",
      "GENERATION 1 growing 3 3 app",
      "END",
    ])
  })
}

test "a file with nothing of its own doesn't put newer files in front of older ones" {
  with_sender(() => {
    header = each("", "header")
    store_first(closed("app.1", header))
    _ = resume("web", [closed("app.1", header), open("app", "{header}old")])
    expect write("web", 2, "{header}old") == "OK {header.size + 3}"

    // Both of those are gone. The second of these is like the first, and like the second's start.
    files = [closed("app.2", "{header}new"), closed("app.1", header), open("app", header)]
    expect resume("web", files) == lines(["RESUME 3", "3 0 new", "4 0 new", "5 0 new"])
    expect read("LIST web app").lines().filter_map(line => line.strip_prefix("GENERATION ")?.get(0))
      == copy "12345".bytes
  })
}

test "a reader gets each generation's bytes and gaps in order, from any position" {
  with_sender(() => {
    _ = describe("web", [closed("app.1", "one\ntwo\n"), open("app", "three\n")])
    expect write("web", 2, "three\n") == "OK 6"
    expect write("web", 1, "one\n") == "OK 4"
    _ = describe("web", [open("app", "four\n")])
    expect write("web", 3, "four\n") == "OK 5"

    first = lines(["GENERATION 1 cut 4 8 app.1", "DATA 0 4", "one", "GAP 4 8"])
    second = "GENERATION 2 cut 6 6 app\n"
    rest = lines(["GAP 6 ?", "GENERATION 3 growing 5 5 app", "DATA 0 5", "four", "END"])
    expect read("READ web app") == first + second + "DATA 0 6\nthree\n" + rest
    expect read("READ web app 2 2") == second + "DATA 2 4\nree\n" + rest
    expect read("READ web app 2 6") == second + rest
    expect read("READ web app 2 7") == "ERR ahead\n"
    expect read("READ web app 4 0") == "ERR missing\n"
    expect read("READ db app") == "ERR missing\n"
  })
}

test "a long copy is read in several frames" {
  with_sender(() => {
    full_frame = "abcdefg\n".repeat(8_192)
    store_first(closed("app", full_frame + "tail\n"))
    expect read("READ web app")
      == "GENERATION 1 complete 65541 65541 app\nDATA 0 65536\n{full_frame}DATA 65536 5\ntail\nEND\n"
  })
}

test "LOGS gives each of many logs once, in byte order" {
  with_sender(() => {
    logs = List.filled_by(250, i => "l{i}")
    for log in logs { expect describe("web", [], log) == "RESUME 0\n" }
    expect read("LOGS") == logs.sorted().map(log => "LOG web {log}\n").join("") + "END\n"
  })
}
