// Compares a sender's replies on a server of its own with those that it gets beside another sender.
import server/scenarios
import ../scenes/helpers { LocalFile, answer, connect_sender, describe, read, with_server, write }

with scenarios

// There are few of these, so two senders' files are often the same, or begin alike.
table Wording | text: Str {
  empty       | ""
  short       | "ab"
  long        | "abcd"
  other       | "abxy"
}

type Request = describe(Sketches) | write(number: FewNumbers, wording: Wording, is_resumed: Bool)
type Sketches = List<(Wording, Bool)> where it.size <= 3
type FewNumbers = Int where 1 <= it <= 3

// Returns everything that the server says, including its questions.
fn reply_to(sender: Str, request: Request) -> Text {
  match request {
    :describe(sketches) => {
      files = sketches.map(((wording, is_closed)) => LocalFile {
        name: "app",
        text: wording.text,
        is_closed,
      })

      reply = describe(sender, files)
      if reply.starts_with("ASK") { reply + answer(sender, reply, files) } else { reply }
    }
    :write(number, wording, is_resumed) =>
      write(sender, number, wording.text, if is_resumed { wording.text.size / 2 } else { 0 })
  }
}

// "web" makes each turn's second request on an empty server. Then "db" makes the same ones, each
// after "web" has made that turn's first.
fn expect_no_interference(turns: [(Request, Request)]) {
  with_server(() => {
    for sender in ["web", "db"] { connect_sender(sender, sender) }
    replies_alone = turns.map(turn => reply_to("web", turn.1))
    log_alone = read("READ web app")
    for index, (noise, request) in turns {
      _ = reply_to("web", noise)
      web_log = read("READ web app")
      expect reply_to("db", request) == replies_alone[index]
      expect read("READ web app") == web_log
    }

    expect read("READ db app") == log_alone
  })
}

type Turns = List<(Request, Request)> where it.size <= 8

test "a sender's replies and logs are the same whatever another one does" (turns: Turns) {
  set_time_limit(120s)
  expect_no_interference([(:describe([]), :describe([(:short, false), (:long, false)]))] + turns)
}

test "a sender's replies and logs are the same beside another with its files, ahead or behind" {
  requests: List<Request> = [
    :write(1, :short, false),
    :describe([(:short, false)]),
    :write(1, :long, true),
    :write(1, :short, false),
    :write(2, :short, false),
    :describe([(:long, true), (:other, false)]),
    :write(1, :long, true),
    :write(2, :other, false),
    :write(2, :long, true),
    :describe([(:short, true), (:empty, false)]),
    :write(1, :long, false),
  ]
  lead = each(0..requests.size)
  expect_no_interference(
    List.filled_by(requests.size, i => (requests[(i + lead) % requests.size], requests[i]))
  )
}
