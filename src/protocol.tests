const zeros = "0".repeat(64)

test "a file's line has its name, length, state and samples" {
  file = parse_file("app.log 5000 closed 0+1={zeros} 904+4096={zeros}")
  expect file.name == "app.log" and file.length == 5000 and file.is_closed
  expect file.samples.map(sample => sample.stretch)
    == [Stretch { start: 0, end: 1 }, Stretch { start: 904, end: 5000 }]
  expect parse_file("app.log 0 open").samples.is_empty()
}

test "a file's line may have an id after its state, even one that looks like another field" {
  id = each("1", "Aa", "!~", "id=1", "0+5=00", "open", "i".repeat(64))
  (head, samples) = each(("app.log 0 open", ""), ("app.log 5 closed", " 0+5={zeros}"))
  plain = parse_file("{head}{samples}")
  expect plain.id is none
  expect parse_file("{head} id={id}{samples}") == File { ..plain, id }
}

test "a name that looks like an id is still a name" {
  file = parse_file("id=1 0 open")
  expect file.name == "id=1" and file.id is none
}

test "a malformed or misplaced id is rejected" {
  line = each(
    "a 0 open id=",
    "a 0 open id={"i".repeat(65)}",
    "a 0 open id=café",
    "a 0 open id=a\tb",
    "a 0 open ID=1",
    "a 0 open id=1 id=2",
    "a 5 open id=1 id=0+5={zeros}",
    "a 0 id=1 open",
    "a id=1 0 open",
    "a 5 open 0+5={zeros} id=1",
    "a 5 open id=1",
    "a 5 open id=1" + " 0+5={zeros}".repeat(9),
  )
  expect parse_file(line) fails :bad
}

test "a malformed file is rejected" {
  line = each(
    "",
    "app.log 0",
    "app.log 0 shut",
    "app.log -1 open",
    "app.log 1125899906842625 open 0+1={zeros}",
    "café 0 open",
    "app.log 5 open",
    "app.log 5 open 0+0={zeros}",
    "app.log 5 open 1+5={zeros}",
    "app.log 5000 open 0+4097={zeros}",
    "app.log 5 open 0+5=00",
    "app.log 5 open 0+5",
    "app.log 5 open" + " 0+5={zeros}".repeat(9),
  )
  expect parse_file(line) fails :bad
}

test "the longest valid line fits" {
  line = "{"n".repeat(255)} 1125899906842624 closed{each("", " id={"i".repeat(64)}")}"
    + " 1125899906838528+4096={zeros}".repeat(8)
  expect parse_file(line).samples.size == 8 and line.size <= max_line_size
}

expect parse_sender_request("FILES app 100") == :files("app", 100)
expect parse_sender_request("FILES app 101") fails :bad
expect parse_sender_request("WRITE app 1 0 1048576 {zeros}") is :write(_, 1, 0, 1_048_576, _)
expect parse_sender_request("WRITE app 1 0 1048577 {zeros}") fails :bad
expect parse_sender_request("WRITE app 0 0 1 {zeros}") fails :bad
expect parse_answer("{zeros} {zeros}") fails :bad
