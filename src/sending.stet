// Serves a sender's requests. A reply is sent only once what it confirms is on disk.
import server/listener { Connection }
import ./content { max_chunk_size }
import ./evidence { File, Piece }
import ./matching { Answers, Lookalike, Question }
import ./protocol { max_line_size }
import ./quotas { Quota }
import ./rejection { Rejection }
import ./state { FilesHistory, State, Visit, change, query }
import ./values { Name, Number, Offset }

// A sender has time to work out its answers at this pace, which is 10 MB a second.
const hashed_bytes_per_ms = 10_000

pub type Session {
  pub readonly sender: Name,
  quota: Quota?,
  visits: Map<Name, Visit> = Map(),  // the logs that this connection has described
  history: FilesHistory,
}
  claim every _, visit in @visits { visit.sender == @sender }

pub fn Session.new(sender: Name, quota: Quota?, take history: FilesHistory) -> Session {
  Session { sender, quota, history }
}

pub fn Session.respond(edit self, edit connection: Connection, line: [u8]) {
  claim @sender == old @sender

  // Each of these is proved to change only the logs of the sender that it's given.
  claim before State.count_old_logs(_, sender) { sender == old @sender }
  claim before State.begin_visit(_, sender, _, _) { sender == old @sender }
  claim before State.record_files(_, visit, _, _, _) { visit.sender == old @sender }
  claim before State.write(_, visit, _, _, _) { visit.sender == old @sender }

  match protocol.parse_sender_request(line) {
    :files(log, count) => {
      var files = List<File>()
      for _ in 0..count {
        files.push(protocol.parse_file(connection.read_line(max_line_size)))
      }

      @describe(edit connection, log, files) catch Rejection.stale {
        @history.note_refusal(log)
        fail Rejection.stale
      }
    }
    :write(log, number, start, size, seam) => {
      piece = Piece { start, bytes: connection.read_exact(size), seam }
      connection.send("OK {@write(log, number, piece)}\n")
    }
  }
}

fn Session.describe(edit self, edit connection: Connection, log: Name, files: [File]) {
  claim before State.record_files(_, recorded_visit, _, _, _) {
    recorded_visit.sender == old @sender
  }

  // Nothing is recorded unless the description missed nothing since this connection's last one.
  claim before State.record_files(_, recorded_visit, _, _, _) {
    any State.begin_visit(_, _, begun_log, last_files) returned some(begun) {
      begun == recorded_visit and begun_log == log and last_files == (old @history).last(log)
    }
  }

  // What's recorded is what was decided, about the lookalikes of these files in this visit.
  claim before State.record_files(_, recorded_visit, recorded_files, recorded_matches, _) {
    recorded_files == files
      and (any State.lookalikes(_, asked_visit, asked_files) returned pairs {
        asked_visit == recorded_visit
          and asked_files == files
          and any matching.decide(decided, _) returned :matched(chosen) {
            decided == pairs and chosen == recorded_matches
          }
      })
  }

  sender = @sender
  quota = @quota
  last = @history.last(log)
  visit = change(state => {
    state.count_old_logs(sender)
    state.begin_visit(sender, log, last)
  }) else fail Rejection.stale

  @history.note_visit(visit)
  matches = find_matches(edit connection, query(state => state.lookalikes(visit, files)))
  resumptions = change(state => state.record_files(visit, files, matches, quota))
  @visits[log] = visit
  lines = resumptions.map(each => "{each.number} {each.offset} {each.finding.name}\n")
  connection.send("RESUME {lines.size}\n{lines.join("")}")
}

fn find_matches(edit connection: Connection, lookalikes: [Lookalike]) -> List<Lookalike> {
  var answers = Answers()
  loop {
    match matching.decide(lookalikes, answers) {
      :ask(questions) => ask(edit connection, questions, edit answers)
      :matched(matches) => return matches
    }
  }
}

fn ask(edit connection: Connection, questions: [Question], edit answers: Answers) {
  lines = questions.map(each => "{each.file + 1} {each.stretch.start}+{each.stretch.size()}\n")
  connection.send("ASK {lines.size}\n{lines.join("")}")

  usual_idle_timeout = connection.idle_timeout
  usual_read_timeout = connection.read_timeout
  hashing_ms = questions.sum(question => question.stretch.size() / hashed_bytes_per_ms)
  connection.idle_timeout += Duration.from_ms(hashing_ms)
  connection.read_timeout = connection.idle_timeout  // A sender's buffer may end in mid-line.
  for question in questions {
    connection.mark_idle()
    answer = protocol.parse_answer(connection.read_line(max_line_size))
    if answer is some(checksum) { answers[question] = checksum }
  }

  connection.idle_timeout = usual_idle_timeout
  connection.read_timeout = usual_read_timeout
  if not questions.all(question => answers.has(question)) { fail Rejection.changed }
}

fn Session.write(edit self, log: Name, number: Number, piece: Piece) -> Offset {
  // The size that's confirmed is from a saved write of this piece to this generation.
  claim if succeeds {
    change returned _
      and any State.write(_, _, written_number, written_piece, _) returned stored {
        written_number == number and written_piece == piece and stored == result
      }
  }

  visit = @visits.get(log) else fail Rejection.stale
  quota = @quota
  change(state => {
    size = state.write(visit, number, piece, quota)

    // Many connections could outrun the background sweep, so each removes twice what it may add.
    if quota is not none { state.sweep(2 * piece.bytes.size.ceil_div(max_chunk_size)) }
    size
  }) catch :changed {
    // Any writes that are on their way come from the wrong file too, even if they seem to fit.
    @visits.swap_remove(log)
    fail Rejection.changed
  }
}
