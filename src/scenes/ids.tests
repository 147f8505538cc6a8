// Files with ids.
import server/scenarios { power_loss, start }
import ./helpers {
  answer, catch_up, checksum, closed, connect_sender, describe, expect_hang_up, lines, open, read,
  send, store_first, with_sender,
}

with scenarios

test "a file's line may have one id, just after its state, and the longest such line fits" {
  with_sender(() => {
    line = each(
      "a 0 open id=",
      "a 0 open id=1 id=2",
      "a 0 id=1 open",
      "a 0 open id={"i".repeat(65)}",
      "a 1 open 0+1={checksum("x")} id=1",
    )
    expect_hang_up("web", "FILES app 1\n{line}\n", "ERR bad\n")

    connect_sender("again")
    longest = "{"n".repeat(255)} 1125899906842624 closed id={"i".repeat(64)}"
      + " 1125899906838528+4096={checksum("x".repeat(4_096))}".repeat(8)
    expect send("again", "FILES app 1\n{longest}\n") == lines(["RESUME 1", "1 0 new"])
  })
}

// Monday's file is finished, and Tuesday's is still empty.
fn leave_on_tuesday() {
  expect catch_up([closed("a.1", "mon\n").with_id("1"), open("a", "").with_id("2")])
    == ["1 0 new", "2 0 new"]
}

test "an empty file that's filled and deleted while its sender is away leaves a gap" {
  with_sender(() => {
    leave_on_tuesday()
    match each(0..3) {
      0 => {}
      1 => {
        scenarios.kill()
        start([])
      }
      else => {
        power_loss()
        start([])
      }
    }

    connect_sender("back")
    expect catch_up([closed("a.1", "fri\n").with_id("6"), open("a", "sat\n").with_id("7")], "back")
      == ["3 0 new", "4 0 new"]
    expect read("LIST web app") == lines([
      "GENERATION 1 complete 4 4 a.1",
      "GENERATION 2 cut 0 0 a",
      "GAP 0 ?",
      "GENERATION 3 complete 4 4 a.1",
      "GENERATION 4 growing 4 4 a",
      "END",
    ])
  })
}

test "a header-only file that's replaced by one with another id leaves a gap" {
  with_sender(() => {
    _ = catch_up([open("a", "#h\n").with_id("1")])
    expect catch_up([open("a", "#h\nsat\n").with_id("5")]) == ["2 0 new"]
    expect read("LIST web app")
      == lines(["GENERATION 1 cut 3 3 a", "GAP 3 ?", "GENERATION 2 growing 7 7 a", "END"])
  })
}

test "an empty file that's filled and kept goes on in its generation, with no gap" {
  with_sender(() => {
    leave_on_tuesday()
    expect catch_up([closed("a.1", "tue\n").with_id("2"), open("a", "wed\n").with_id("3")])
      == ["2 0 renamed", "3 0 new"]
    expect read("LIST web app") == lines([
      "GENERATION 1 complete 4 4 a.1",
      "GENERATION 2 complete 4 4 a.1",
      "GENERATION 3 growing 4 4 a",
      "END",
    ])
  })
}

test "a file that's written again exactly is stored again if it has another id" {
  with_sender(() => {
    (first, second) = each(("1", "2"), ("1", "01"), ("a", "A"))
    _ = catch_up([closed("a", "ok\n").with_id(first)])
    expect catch_up([closed("a", "ok\n").with_id(second)]) == ["2 0 new"]
    expect read("LIST web app")
      == lines(["GENERATION 1 complete 3 3 a", "GENERATION 2 complete 3 3 a", "END"])
  })
}

test "a file that's emptied and refilled begins a new generation, though it has the same id" {
  with_sender(() => {
    _ = catch_up([open("a", "one\n").with_id("1")])
    expect catch_up([open("a", "two\nsix\n").with_id("1")]) == ["2 0 new"]
    expect read("READ web app")
      .starts_with("GENERATION 1 cut 4 4 a\nDATA 0 4\none\nGAP 4 ?\nGENERATION 2 ")
  })
}

test "a file with another id is still asked whether it shares a header" {
  with_sender(() => {
    store_first(open("a", "header").with_id("1"))
    files = [closed("a", "header 1").with_id("1"), open("b", "header").with_id("2")]
    asked = describe("web", files)
    expect asked == lines(["ASK 2", "1 0+6", "2 0+6"])
    expect answer("web", asked, files) == lines(["RESUME 2", "1 6 same", "2 0 new"])
  })
}

test "only the id in the latest description counts" {
  with_sender(() => {
    file = open("a", "one\n")
    expect catch_up([file]) == ["1 0 new"]
    expect catch_up([file.with_id("1")]) == ["1 4 same"]
    expect catch_up([file]) == ["1 4 same"]
    expect catch_up([file.with_id("2")]) == ["1 4 same"]
    expect catch_up([file.with_id("3")]) == ["2 0 new"]
  })
}

test "a rotated copy is stored again if it has an id, and isn't if it has none" {
  with_sender(() => {
    _ = catch_up([open("a", "one\n").with_id("1")])
    rotated = closed("a.1", "one\n")
    (file, expected) = each((rotated.with_id("2"), "2 0 new"), (rotated, "1 4 renamed"))
    expect catch_up([file, open("a", "").with_id("1")])[0] == expected
  })
}

test "a description that isn't recorded doesn't clear an id" {
  with_sender(() => {
    store_first(open("a", "one").with_id("1"))
    expect describe("web", [open("a", "one")]) == lines(["ASK 1", "1 0+3"])
    expect send("web", "-\n") == "ERR changed\n"
    expect describe("web", [open("a", "one").with_id("2")]) == lines(["RESUME 1", "2 0 new"])
  })
}

test "of two empty copies, a file continues the one that has no other id" {
  with_sender(() => {
    _ = catch_up([open("x", "").with_id("1"), open("y", "").with_id("2")])
    expect catch_up([open("x", "one\n").with_id("1")]) == ["1 0 same"]
    expect read("LIST web app")
      == lines(["GENERATION 1 growing 4 4 x", "GENERATION 2 cut 0 0 y", "GAP 0 ?", "END"])
  })
}
