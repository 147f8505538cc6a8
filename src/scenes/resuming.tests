// A sender that comes back, and the copies that its files continue.
import server/scenarios { power_loss, start }
import ./helpers {
  answer, catch_up, checksum, closed, connect_sender, describe, expect_hang_up, lines, open, read,
  resume, send, store_first, with_sender, write,
}

with scenarios

test "a file that grew is resumed where its copy ends, after a restart" {
  with_sender(() => {
    store_first(open("app", "first"))
    power_loss()
    start([])

    connect_sender("back")
    expect describe("back", [open("app", "first, second")]) == lines(["ASK 1", "1 0+5"])
    expect send("back", checksum("first") + "\n") == lines(["RESUME 1", "1 5 same"])
    expect write("back", 1, "first, second", start: 5) == "OK 13"
  })
}

test "a rotated file is finished under its new name, and later files follow it" {
  with_sender(() => {
    store_first(open("app", "one"))
    files = [closed("app.2", "one!"), closed("app.1", "two"), open("app", "three")]
    expect resume("web", files) == lines(["RESUME 3", "1 3 renamed", "2 0 new", "3 0 new"])
    expect write("web", 1, "one!", start: 3) == "OK 4"
    expect resume("web", files) == lines(["RESUME 3", "1 4 same", "2 0 same", "3 0 same"])
    expect read("LIST web app").starts_with("GENERATION 1 complete 4 4 app.2\nGENERATION 2 ")
  })
}

test "an emptied file begins a new generation, however far it has grown again" {
  with_sender(() => {
    store_first(open("app", "ab-cd"))

    // The last two have the same samples as the old file, or the same start.
    text = each("", "ab", "other, and longer", "ab+cd", "ab-cx and more")
    expect resume("web", [open("app", text)]) == lines(["RESUME 1", "2 0 new"])
    expect read("LIST web app").starts_with("GENERATION 1 cut 5 5 app\nGAP 5 ?\nGENERATION 2 ")
  })
}

test "a file that was copied before its last bytes, and then emptied, isn't stored twice" {
  with_sender(() => {
    store_first(open("app", "one two"))
    files = [closed("app.1", "one"), open("app", "three")]
    expect resume("web", files) == lines(["RESUME 2", "1 3 renamed", "2 0 new"])
    expect resume("web", files) == lines(["RESUME 2", "1 3 same", "2 0 same"])
    expect write("web", 1, "one two three", start: 7) == "ERR ended"
    expect read("READ web app")
      .starts_with("GENERATION 1 cut 7 7 app.1\nDATA 0 7\none twoGAP 7 ?\n")
  })
}

test "a file that's shorter than it was, but longer than its copy, is stored anew" {
  with_sender(() => {
    _ = describe("web", [open("app", "one two three")])
    expect write("web", 1, "one") == "OK 3"
    expect resume("web", [closed("app.1", "one two")]) == lines(["RESUME 1", "2 0 new"])
  })
}

test "of two files that change places, the one with less evidence is stored again" {
  with_sender(() => {
    (x, y) = (closed("x", "monday\n"), closed("y", "tue\n"))
    _ = catch_up([x, y])
    expect catch_up([y, x]) == ["3 0 new", "1 7 same"]
    expect read("LIST web app") == lines([
      "GENERATION 3 complete 4 4 y",
      "GENERATION 1 complete 7 7 x",
      "GENERATION 2 complete 4 4 y",
      "END",
    ])
  })
}

test "a header-only file stays itself when the longer file after it is emptied" {
  with_sender(() => {
    store_first(closed("app.1", "header"))
    _ = resume("web", [closed("app.1", "header"), open("app", "header, row")])
    expect write("web", 2, "header, row") == "OK 11"
    expect resume("web", [closed("app.1", "header"), open("app", "")])
      == lines(["RESUME 2", "1 6 same", "3 0 new"])
  })
}

test "when a file's samples fit two copies, the server asks about both" {
  with_sender(() => {
    _ = describe("web", [open("app.1", "ab-one"), open("app", "ab-other")])
    expect write("web", 1, "ab-one") == "OK 6" and write("web", 2, "ab-other") == "OK 8"

    (text, expected) = each(
      ("ab-one, and more", "1 6 renamed"),
      ("ab-other, and more", "2 8 renamed"),
      ("ab-neither of them", "3 0 new"),
    )
    files = [open("moved", text)]
    asked = describe("web", files)
    expect asked == lines(["ASK 2", "1 0+6", "1 0+8"])
    expect answer("web", asked, files) == lines(["RESUME 1", expected])
  })
}

test "a file that was described but hardly sent isn't taken for a later one with the same start" {
  with_sender(() => {
    _ = describe("web", [open("app", "header, old")])
    sent = each("", "header")
    expect write("web", 1, sent) == "OK {sent.size}"
    expect resume("web", [open("app", "header, old, more")]) == "RESUME 1\n1 {sent.size} same\n"
    expect resume("web", [open("app", "header, new, and longer")]) == "RESUME 1\n2 0 new\n"
    expect read("LIST web app").contains("GAP {sent.size} 17\nGAP 17 ?\n")
  })
}

test "a finished file that holds only a header isn't continued by a later one" {
  with_sender(() => {
    store_first(closed("app.1", "header"))
    file = each(open("app", "header"), open("app", "header, row"), closed("app.1", "header, row"))
    expect resume("web", [file]) == lines(["RESUME 1", "2 0 new"])
  })
}

test "files that hold only a header keep their generations while none of them vanishes" {
  with_sender(() => {
    // The older one hasn't been given its header yet, or was cut back to it.
    (before, after) =
      each((open("a", ""), open("a", "")), (open("a", "header 1"), closed("a", "header")))
    store_first(before)
    expect resume("web", [after, open("b", "header")]).ends_with("2 0 new\n")
    expect write("web", 2, "header") == "OK 6"
    expect resume("web", [closed("a", "header"), open("b", "header")])
      == lines(["RESUME 2", "1 {after.text.size} same", "2 6 same"])
  })
}

test "a file's own rows count for more than any number of headers" {
  with_sender(() => {
    _ = describe("web", [closed("a", "header"), closed("b", "header"), open("c", "header 1")])
    expect write("web", 1, "header") == "OK 6" and write("web", 2, "header") == "OK 6"
    sent = each("", "header", "header 1")
    expect write("web", 3, sent) == "OK {sent.size}"

    // The first two files were deleted, and two more like them were made.
    files = [closed("c", "header 1"), closed("d", "header"), closed("e", "header")]
    expect resume("web", files) == lines(["RESUME 3", "3 {sent.size} same", "4 0 new", "5 0 new"])
  })
}

test "a file isn't appended to the header-only file that was deleted in front of it" {
  with_sender(() => {
    _ = describe("web", [open("a", "header"), open("b", "header 1")])
    expect write("web", 1, "header") == "OK 6"
    sent = each("", "header 1")
    expect write("web", 2, sent) == "OK {sent.size}"
    expect resume("web", [closed("b", "header 1"), closed("c", "header")])
      == lines(["RESUME 2", "2 {sent.size} same", "3 0 new"])
  })
}

test "a header is still a header when the log's oldest file doesn't have it" {
  with_sender(() => {
    archive = closed("old.gz", "compressed rows")
    _ = describe("web", [archive, open("a", "header"), open("b", "header 1")])
    expect write("web", 2, "header") == "OK 6" and write("web", 3, "header 1") == "OK 8"

    // "a" was deleted, and the log was rotated twice with no new rows.
    files = [archive, closed("b", "header 1"), closed("c", "header"), open("d", "header")]
    expect resume("web", files) == lines(["RESUME 4", "1 0 same", "3 8 same", "4 0 new", "5 0 new"])
  })
}

test "a file isn't appended to an older copy of its header, though no other file has that" {
  with_sender(() => {
    stored = [open("a", "header"), open("b", "HEADER"), open("c", "header 1")]
    _ = describe("web", stored)
    for index, file in stored {
      expect write("web", index + 1, file.text) == "OK {file.text.size}"
    }

    expect resume("web", [closed("c", "header 1"), open("d", "HEADER")])
      == lines(["RESUME 2", "3 8 same", "4 0 new"])
  })
}

test "nothing is decided if a file shrinks before it's asked about, or another visit begins" {
  with_sender(() => {
    store_first(open("app", "abc"))
    files = [open("renamed", "abcde")]
    _ = describe("web", files)
    expect send("web", "-\n") == "ERR changed\n"
    expect write("web", 1, "abcde", start: 3) == "ERR stale"

    asked = describe("web", files)
    connect_sender("again")
    _ = describe("again", files)
    expect answer("web", asked, files) == "ERR stale\n"
    expect read("LIST web app") == "GENERATION 1 growing 3 3 app\nEND\n"
  })
}

test "a sender may take minutes over its answers" {
  with_sender(() => {
    store_first(open("app", "abc"))
    asked = describe("web", [open("app", "abc")])
    scenarios.wait(4m)
    expect answer("web", asked, [open("app", "abc")]) == lines(["RESUME 1", "1 3 same"])
  })
}

test "a sender may take minutes over an answer that its buffer has sent only part of" {
  with_sender(() => {
    store_first(open("app", "abc"))
    _ = describe("web", [open("app", "abc")])
    expect send("web", checksum("abc")[..10]) == ""
    scenarios.wait(4m)
    expect send("web", checksum("abc")[10..] + "\n") == lines(["RESUME 1", "1 3 same"])
  })
}

test "a sender has 5 minutes wherever its answers pause, and then 30 seconds for a request again" {
  with_sender(() => {
    files = [closed("app.1", "ab"), open("app", "xyz")]
    _ = describe("web", files)
    expect write("web", 1, "ab") == "OK 2" and write("web", 2, "xyz") == "OK 3"
    expect describe("web", files) == lines(["ASK 2", "1 0+2", "2 0+3"])

    answers = lines([checksum("ab"), checksum("xyz")])
    pause = each(0..answers.size)
    expect send("web", answers[..pause]) == ""
    scenarios.wait(4m)
    expect send("web", answers[pause..]) == lines(["RESUME 2", "1 2 same", "2 3 same"])

    expect send("web", "FILES") == ""
    scenarios.wait(30s)
    expect_hang_up("web", "", "")
  })
}
