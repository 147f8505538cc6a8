// Parses the lines that clients send. PROTOCOL.md describes the protocol.
import codec
import ./evidence { Checksum, File, Sample, Stretch }
import ./rejection { Rejection }
import ./values { FileId, Name, Number, Offset }

pub const max_line_size = 2_048
const max_write_size = 1 << 20
const max_files = 100
const max_samples = 8
const max_sample_size = 4_096
const max_tail_lines = 1_000_000

pub type Role = sender | reader
pub data Greeting { role: Role, token: Text }

pub type SenderRequest =
  | files(log: Name, count: Size)
  | write(log: Name, number: Number, start: Offset, size: Size, seam: Checksum)

pub type ReaderRequest =
  | logs
  | usage(sender: Name)
  | list(sender: Name, log: Name)
  | read(sender: Name, log: Name, from: Position?)
  | tail(sender: Name, log: Name, count: Size)

pub data Position { number: Number, offset: Offset }

pub fn parse_greeting(line: [u8]) -> Greeting {
  match words(line) {
    ["SENDER", token] => Greeting { role: :sender, token }
    ["READER", token] => Greeting { role: :reader, token }
    else => fail Rejection.denied
  }
}

pub fn parse_sender_request(line: [u8]) -> SenderRequest {
  match words(line) {
    ["FILES", log, count] => :files(parse_name(log), parse_count(count, max_files))
    ["WRITE", log, number, start, size, seam] => :write(
      parse_name(log),
      parse_number(number),
      parse_offset(start),
      parse_count(size, max_write_size),
      parse_checksum(seam),
    )
    else => fail Rejection.bad
  }
}

// Parses one of the lines that follow FILES.
pub fn parse_file(line: [u8]) -> File {
  fields = words(line)
  [name, length_word, state_word, ..] = fields else fail Rejection.bad
  length = parse_offset(length_word)
  id = parse_id(fields[3..])
  first_sample = if id is none { 3 } else { 4 }
  samples = fields[first_sample..].map(word => parse_sample(word, length))
  if samples.size > max_samples or (length > 0 and samples.is_empty()) { fail Rejection.bad }
  is_closed = match state_word {
    "open" => false
    "closed" => true
    else => fail Rejection.bad
  }

  File { name: parse_name(name), length, is_closed, id, samples }
}

// An id is written id=WORD, and may only be the first of the fields after a file's state.
fn parse_id(fields: [Str]) -> FileId? {
  word = try (try fields.first()).strip_prefix("id=")
  some(FileId.of(word) else fail Rejection.bad)
}

// A sample is written START+SIZE=CHECKSUM.
fn parse_sample(word: Str, file_length: Offset) -> Sample {
  (start_word, some(rest)) = word.cut('+') else fail Rejection.bad
  (size_word, some(checksum)) = rest.cut('=') else fail Rejection.bad
  start = parse_offset(start_word)
  end = start + parse_count(size_word, max_sample_size)
  if not start < end <= file_length { fail Rejection.bad }
  Sample { stretch: Stretch { start, end }, checksum: parse_checksum(checksum) }
}

// Parses one of the lines that answer ASK. It's none if the file no longer has the stretch.
pub fn parse_answer(line: [u8]) -> Checksum? {
  match words(line) {
    ["-"] => none
    [checksum] => parse_checksum(checksum)
    else => fail Rejection.bad
  }
}

pub fn parse_reader_request(line: [u8]) -> ReaderRequest {
  match words(line) {
    ["LOGS"] => :logs
    ["USAGE", sender] => :usage(parse_name(sender))
    ["LIST", sender, log] => :list(parse_name(sender), parse_name(log))
    ["READ", sender, log] => :read(parse_name(sender), parse_name(log), none)
    ["READ", sender, log, number, offset] => {
      from = Position { number: parse_number(number), offset: parse_offset(offset) }
      :read(parse_name(sender), parse_name(log), from)
    }
    ["TAIL", sender, log, count_word] => {
      count = parse_count(count_word, max_tail_lines)
      if count == 0 { fail Rejection.bad }
      :tail(parse_name(sender), parse_name(log), count)
    }
    else => fail Rejection.bad
  }
}

fn words(line: [u8]) -> List<Str> { (line.utf8() else fail Rejection.bad).split(' ').list() }

fn parse_name(word: Str) -> Name { Name.of(word) else fail Rejection.bad }

fn parse_checksum(word: Str) -> Checksum {
  bytes = codec.from_hex(word) else fail Rejection.bad
  var checksum: Checksum = [0; 32]
  if bytes.size != checksum.size { fail Rejection.bad }
  for index, byte in bytes { checksum[index] = byte }
  checksum
}

fn parse_number(word: Str) -> Number {
  Number.of(word.parse_digits(10) else fail Rejection.bad) else fail Rejection.bad
}

fn parse_offset(word: Str) -> Offset {
  Offset.of(word.parse_digits(10) else fail Rejection.bad) else fail Rejection.bad
}

fn parse_count(word: Str, limit: Size) -> Size {
  count = word.parse_digits(10) else fail Rejection.bad
  if count > limit { fail Rejection.bad }
  count
}
