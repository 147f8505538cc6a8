const zeros = "0".repeat(64)

test "a file's line has its name, length, state and samples" {
  file = parse_file("app.log 5000 closed 0+1={zeros} 904+4096={zeros}")
  expect file.name == "app.log" and file.length == 5000 and file.is_closed
  expect file.samples.map(sample => sample.stretch)
    == [Stretch { start: 0, end: 1 }, Stretch { start: 904, end: 5000 }]
  expect parse_file("app.log 0 open").samples.is_empty()
}

test "a malformed file is rejected" {
  line = each(
    "",
    "app.log 0",
    "app.log 0 shut",
    "app.log -1 open",
    "app.log 1125899906842625 open 0+1={zeros}",
    "café 0 open",
    "app.log 5 open",
    "app.log 5 open 0+0={zeros}",
    "app.log 5 open 1+5={zeros}",
    "app.log 5000 open 0+4097={zeros}",
    "app.log 5 open 0+5=00",
    "app.log 5 open 0+5",
    "app.log 5 open" + " 0+5={zeros}".repeat(9),
  )
  expect parse_file(line) fails :bad
}

test "the longest valid line fits" {
  line = "{"n".repeat(255)} 1125899906842624 closed" + " 1125899906838528+4096={zeros}".repeat(8)
  expect parse_file(line).samples.size == 8 and line.size <= max_line_size
}

expect parse_sender_request("FILES app 100") == :files("app", 100)
expect parse_sender_request("FILES app 101") fails :bad
expect parse_sender_request("WRITE app 1 0 1048576 {zeros}") is :write(_, 1, 0, 1_048_576, _)
expect parse_sender_request("WRITE app 1 0 1048577 {zeros}") fails :bad
expect parse_sender_request("WRITE app 0 0 1 {zeros}") fails :bad
expect parse_answer("{zeros} {zeros}") fails :bad
