// Two models of a sender whose connections overlap. Each connection is truthful and waits as
// NOTES.md says that it has to.
import random
import server/scenarios
import ../scenes/helpers {
  LocalFile, answer, catch_up, connect_sender, describe, open, read, shown, with_server, write,
}

with scenarios

// ## Connections that are abandoned

// A sender's file only grows. In each step it connects, and may describe the file and send it. Then
// it describes it again, or for the first time, but the network holds that up. It's delivered once
// `delay` more steps have passed.
data Attempt { catches_up: Bool, delay: FewSteps }
type FewSteps = Int where 0 <= it <= 3
type Attempts = List<Attempt> where it.size <= 5

test "a file that only grows is stored once, however late its descriptions are" (
  attempts: Attempts,
) {
  set_time_limit(120s)
  with_server(() => {
    var text = "row;", held = List<(Int, Text, Text)>()
    for step, attempt in attempts {
      connection = "attempt {step}"
      connect_sender(connection)
      if attempt.catches_up {
        expect catch_up([open("app", text)], connection)[0].starts_with("1 ")
      }

      held.push((step + attempt.delay, connection, text))
      text.add("row;")
      for (due, abandoned, described) in held {
        if due == step { _ = describe(abandoned, [open("app", described)]) }
      }
    }

    connect_sender("last")
    expect catch_up([open("app", text)], "last")[0].starts_with("1 ")
    expect read("READ web app")
      == "GENERATION 1 growing {text.size} {text.size} app\nDATA 0 {text.size}\n{text}END\n"
  })
}

// ## Connections that all stay in use
// Any time may pass between a connection's look at a log's files, the arrival of their description,
// its answers and its writes.

// How one connection stands with one log.
data Standing {
  seen: List<LocalFile>? = none,  // the files in a description that's on its way
  has_missed_description: Bool = false,
  has_missed_write: Bool = false,
  writable: Size = 0,  // how many of the files it has the right to write
}

data Unanswered { log: Text, files: List<LocalFile>, asked: Text }

data Host {
  logs: Map<Text, List<LocalFile>> = Map(),
  standings: Map<(Text, Text), Standing> = Map(),  // by connection and log
  unanswered: Map<Text, Unanswered> = Map(),       // by connection
  sent: Set<Text> = Set(),                         // each text that has been written
  row_count: Int = 0,
}

const host_connections: List<Text> = ["a", "b", "c"]
const host_logs: List<Text> = ["p", "q"]

fn Host.grow(edit self, log: Text) {
  edit files = @logs[log]
  files[files.size - 1].text.add("{@row_count.zero_pad(3)}\n")
  @row_count += 1
}

fn Host.rotate(edit self, log: Text) {
  edit files = @logs.get_or_insert(log, [])
  for edit file in files { file.is_closed = true }
  files.push(open("{log}.{files.size + 1}", ""))
  @grow(log)
}

fn Host.connect(edit self, connection: Text) {
  connect_sender(connection)
  for log in host_logs { @standings[(connection, log)] = Standing {} }
}

fn Host.look(edit self, connection: Text, log: Text) {
  edit standing = @standings[(connection, log)]
  if standing.seen is none { standing.seen = @logs[log] }
}

fn Host.deliver(edit self, connection: Text, log: Text) {
  standing = replace(edit @standings[(connection, log)], Standing {})
  files = standing.seen else @logs[log]
  reply = describe(connection, files, log)
  if not standing.has_missed_description {
    for other in host_connections.filter(name => name != connection) {
      @standings[(other, log)].has_missed_description = true
      @standings[(other, log)].writable = 0
    }
  }

  if standing.has_missed_description or standing.has_missed_write {
    expect reply == "ERR stale\n"
  } else if reply.starts_with("ASK") {
    @unanswered[connection] = Unanswered { log, files, asked: reply }
  } else {
    @hear_decision(connection, log, files.size, reply)
  }
}

fn Host.hear_decision(edit self, connection: Text, log: Text, file_count: Size, reply: Str) {
  edit standing = @standings[(connection, log)]
  if standing.has_missed_description {
    expect reply == "ERR stale\n"
    standing = Standing {}
  } else {
    expect reply.starts_with("RESUME {file_count}\n")
    standing.writable = file_count
  }
}

// Sends all that a file has now, which may be more than its description gave.
fn Host.send_file(edit self, connection: Text, log: Text, edit rng: random.Rng) {
  if @standings[(connection, log)].seen is not none { return }  // Its description has to go first.
  writable = @standings[(connection, log)].writable
  number = max(writable - rng.below(2), 1)
  text = @logs[log][number - 1].text
  reply = write(connection, number, text, 0, log)
  expect reply == if writable == 0 { "ERR stale" } else { "OK {text.size}" }
  if writable > 0 and @sent.add(text) {
    for other in host_connections.filter(name => name != connection) {
      @standings[(other, log)].has_missed_write = true
    }
  }
}

fn Host.act(edit self, edit rng: random.Rng) {
  connection = host_connections[rng.below(host_connections.size)]
  if @unanswered.swap_remove(connection) is some(Unanswered { log, files, asked }) {
    @hear_decision(connection, log, files.size, answer(connection, asked, files))
    return
  }

  log = host_logs[rng.below(host_logs.size)]
  match rng.below(20) {
    0 => {
      scenarios.close(connection)
      @connect(connection)
    }
    1 => @rotate(log)
    2..=5 => @grow(log)
    6..=8 => @look(connection, log)
    9..=12 => @deliver(connection, log)
    else => @send_file(connection, log, edit rng)
  }
}

test "however connections overlap, just the late descriptions are stale, and files are stored once" {
  set_time_limit(120s)
  var rng = random.new(each(0..30)), host = Host {}
  with_server(() => {
    for log in host_logs { host.rotate(log) }
    for connection in host_connections { host.connect(connection) }
    for _ in 0..200 { host.act(edit rng) }

    connect_sender("last")
    for log, files in host.logs {
      _ = catch_up(files, "last", log)
      var expected = ""
      for index, LocalFile { name, text, is_closed, .. } in files {
        progress = if is_closed { "complete" } else { "growing" }
        expected.add(shown("{index + 1} {progress} {text.size} {text.size} {name}", 0, text))
      }

      expect read("READ web {log}") == expected + "END\n"
    }
  })
}
