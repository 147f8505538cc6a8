// Parses the lines that clients send. README.md describes the protocol.
import ./rejection { Rejection }
import ./values { Name }

pub const max_line_size = 2_048
const max_files = 0

pub type Role = sender | reader
pub data Greeting { role: Role, token: Text }

pub type SenderRequest = | files(log: Name, count: Size)
pub type ReaderRequest = | logs

pub fn parse_greeting(line: [u8]) -> Greeting {
  match words(line) {
    ["SENDER", token] => Greeting { role: :sender, token }
    ["READER", token] => Greeting { role: :reader, token }
    else => fail Rejection.denied
  }
}

pub fn parse_sender_request(line: [u8]) -> SenderRequest {
  match words(line) {
    ["FILES", log, count] => :files(parse_name(log), parse_count(count, max_files))
    else => fail Rejection.bad
  }
}

pub fn parse_reader_request(line: [u8]) -> ReaderRequest {
  match words(line) {
    ["LOGS"] => :logs
    else => fail Rejection.bad
  }
}

fn words(line: [u8]) -> List<Str> { (line.utf8() else fail Rejection.bad).split(' ').list() }

fn parse_name(word: Str) -> Name { Name.of(word) else fail Rejection.bad }

fn parse_count(word: Str, limit: Size) -> Size {
  count = word.parse_digits(10) else fail Rejection.bad
  if count > limit { fail Rejection.bad }
  count
}
