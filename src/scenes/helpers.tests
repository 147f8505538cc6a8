// What the scenes share: ways to start the server, and a sender and a reader to talk to it.
import codec
import sha256
import server/scenarios { start, write_bytes }
import ../main { run_main }

// ## The server

const settings: List<Str> = [
  "--listen",
  "127.0.0.1:8090",
  "SENDERS=web:token-of-the-web-host,db:token-of-the-db-host",
  "READERS=ann:token-of-ann-the-reader",
]

pub fn with_server(scene: fn()) { run_main(settings, scene) }

// Starts the server, and signs in as "web" on a connection of that name.
pub fn with_sender(scene: fn()) {
  with_server(() => {
    connect_sender("web")
    scene()
  })
}

// Does the same, with these QUOTAS.
pub fn with_quotas(setting: Str, scene: fn()) {
  variable = "QUOTAS={setting}"
  run_main(settings + [variable[..]], () => {
    connect_sender("web")
    scene()
  })
}

pub fn restart_with_quotas(setting: Str) {
  scenarios.kill()
  scenarios.close("web")
  start(["QUOTAS={setting}"])
  connect_sender("web")
}

// ## Connections

// Sends text on the named connection, which stays open, and returns the reply.
pub fn send(connection: Str, text: Str) -> Text {
  write_bytes(connection, text, 10s).bytes().utf8_lossy()
}

pub fn expect_hang_up(connection: Str, text: Str, expected: Str) {
  reply = write_bytes(connection, text, 10s)
  expect reply.bytes().utf8_lossy() == expected
  expect reply.is_closed()
}

pub fn lines(texts: [Str]) -> Text { texts.join("\n") + "\n" }

// ## A sender's files

pub data LocalFile { name: Text, text: Text, is_closed: Bool, id: Text? = none }

pub fn open(name: Str, text: Str) -> LocalFile { LocalFile { name, text, is_closed: false } }
pub fn closed(name: Str, text: Str) -> LocalFile { LocalFile { name, text, is_closed: true } }

pub fn LocalFile.with_id(self, id: Str) -> LocalFile { LocalFile { ..self, id } }

pub fn three_files() -> List<LocalFile> {
  [closed("a.2", "mon\n"), closed("a.1", "tue\n"), open("a", "wed\n")]
}

pub fn checksum(text: Str) -> Text { codec.hex(sha256.sha256(text)) }

// Which samples a description gives of each file.
pub type Sampling =
  | ends   // Its first and last two bytes, so it's easy to make files that look alike.
  | whole  // As many of its first bytes as one sample may have.

fn file_line(file: LocalFile, sampling: Sampling) -> Text {
  length = file.text.size
  state = if file.is_closed { "closed" } else { "open" }
  var line = "{file.name} {length} {state}{file.id.map(id => " id={id}") else ""}"
  stretches: List<(Int, Int)> = match sampling {
    :ends => [(0, min(2, length)), (max(length - 2, 0), length)]
    :whole => [(0, min(4_096, length))]
  }

  for (from, to) in stretches {
    if from < to {
      line.add(" {from}+{to - from}={checksum(file.text[from..to])}")
    }
  }

  line + "\n"
}

// ## A sender

pub fn connect_sender(connection: Str, sender: Str = "web") {
  expect send(connection, "SENDER token-of-the-{sender}-host\n") == "OK {sender}\n"
}

// Describes a log, and returns the server's first reply.
pub fn describe(
  connection: Str,
  files: [LocalFile],
  log: Str = "app",
  sampling: Sampling = :ends,
) -> Text {
  file_lines = files.map(file => file_line(file, sampling))
  send(connection, "FILES {log} {files.size}\n{file_lines.join("")}")
}

// Answers the questions in an ASK, and returns the server's next reply.
pub fn answer(connection: Str, asked: Str, files: [LocalFile]) -> Text {
  var answers = ""
  for question in asked.lines()[1..] {
    numbers = question.replace("+", " ").words().filter_map(word => word.to_int())
    [file, start, size] = numbers else panic("a question has three numbers")
    answers.add(checksum(files[file - 1].text[start..start + size]) + "\n")
  }

  send(connection, answers)
}

// Describes the files, answers any questions, and returns the server's decision.
pub fn resume(
  connection: Str,
  files: [LocalFile],
  log: Str = "app",
  sampling: Sampling = :ends,
) -> Text {
  reply = describe(connection, files, log, sampling)
  if reply.starts_with("ASK") { answer(connection, reply, files) } else { reply }
}

// A request to write text[start..] to a generation, where `text` is the file from its beginning.
pub fn write_request(number: Int, text: Str, start: Int = 0, log: Str = "app") -> Text {
  seam = checksum(text[max(start - 1024, 0)..start])
  "WRITE {log} {number} {start} {text.size - start} {seam}\n{text[start..]}"
}

pub fn write(connection: Str, number: Int, text: Str, start: Int = 0, log: Str = "app") -> Text {
  send(connection, write_request(number, text, start, log)).trim_end()
}

// Has "web" store a file as generation 1 of a new log.
pub fn store_first(file: LocalFile) {
  expect describe("web", [file]) == "RESUME 1\n1 0 new\n"
  expect write("web", 1, file.text) == "OK {file.text.size}"
}

// Describes the files with whole samples, and sends all that's missing. Returns RESUME's rows.
pub fn catch_up(files: [LocalFile], connection: Str = "web", log: Str = "app") -> List<Text> {
  reply = resume(connection, files, log, :whole)
  expect reply.starts_with("RESUME {files.size}\n")

  rows = reply.lines()[1..].map(row => copy row)
  for index, file in files {
    numbers = rows[index].words().filter_map(word => word.to_int())
    [number, offset] = numbers else panic("a row has two numbers")
    if offset < file.text.size {
      expect write(connection, number, file.text, offset, log) == "OK {file.text.size}"
    }
  }

  rows
}

// ## A reader

// Makes one request as a reader, on a connection of its own.
pub fn read(request: Str) -> Text {
  reply = send("reader", "READER token-of-ann-the-reader\n{request}\n")
  scenarios.close("reader")
  reply.strip_prefix("OK ann\n") else panic("the reader wasn't let in")
}

// A generation's heading and one frame of its data.
pub fn shown(heading: Str, offset: Int, text: Str) -> Text {
  "GENERATION {heading}\nDATA {offset} {text.size}\n{text}"
}

pub fn held_line() -> Text { read("USAGE web").lines()[0] }

// Returns the numbers of a log's dropped generations.
pub fn dropped(log: Str = "app") -> List<Int> {
  read("LIST web {log}").lines().filter_map(line => match line.words().list() {
    ["GENERATION", number, "dropped", ..] => number.to_int()
    else => none
  })
}
