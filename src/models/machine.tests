// A machine whose files can't always be told apart. Each one begins empty or with one of two
// headers, a renamed one may stay open, and any of them may be deleted. No row is written twice, so
// a file is known for certain once the server has been told of a row in it, and is *blank* until
// then. If its sender gives each file an id of its own, it's known for certain from the start.
//
// This drives the State directly, since the hard cases take thousands of runs to turn up.
import random
import sha256
import ../evidence { File, Stretch }
import ../fixtures { piece_of, plain_file, sample_of, visit_now }
import ../matching { Answers, Question }
import ../quotas { Quota }
import ../state { Resumption, State, Visit }
import ../values { FileId, Number }

// A number picks one of the files that the event could happen to.
type Event =
  | append(u8)
  | rename(stays_open: Bool)
  | close(u8)
  | truncate
  | copy_truncate(misses_row: Bool)
  | delete(u8)
  | switch_header  // Files get the other header from now on.
  | visit(Effort)  // The sender describes its files, and sends this much of each.

type Effort = all | half | nothing

// The ids that the sender gives.
type Ids =
  | absent
  | own     // Each file has its own.
  | patchy  // So it does, but a different third of them are left out each time.
  | reused  // They're patchy, and all the same.

// `id` counts the files in the order that they began.
data TrueFile { id: Int, text: Text, is_closed: Bool = false, number: Number? = none }

// What the server should have of a generation. `told` is the longest that its file was described
// as.
data TrueCopy { owner: Int, told: Text, sent: Size, is_open: Bool, file_id: FileId? = none }

data Machine {
  has_header_at_once: Bool,  // Otherwise a new file is empty.
  header: Text,
  other_header: Text,  // It's the same size.
  ids: Ids,
  drops_copies: Bool,  // whether the server drops one after each visit
  files: List<TrueFile> = [],
  row_count: Int = 0,
  visit_count: Int = 0,
  has_lost_file: Bool = false,  // whether a described file has vanished since the last visit
  copies: Map<Number, TrueCopy> = Map(),
  unplaced: Set<Number> = Set(),  // generations whose place in the order no evidence could show
  server: State = State(),
  replies: List<Reply> = [],  // to all of its descriptions
}

type Reply = ask(List<Question>) | resume(List<Resumption>)

const row_size = 3

fn Machine.begin_file(edit self) {
  id = if @files.last() is some(last) { last.id + 1 } else { 0 }
  @files.push(TrueFile { id, text: if @has_header_at_once { @header } else { "" } })
}

fn Machine.delete(edit self, index: Size) {
  if @files.remove(index).number is not none { @has_lost_file = true }
}

fn Machine.apply(edit self, event: Event) {
  live = @files.size - 1
  match event {
    :append(pick) => {
      open = List.filled_by(@files.size, i => live - i).filter(i => not @files[i].is_closed)
      edit text = @files[open[pick % open.size]].text
      text.add(if text.size < @header.size { @header } else { "r{@row_count.zero_pad(2)}" })
      @row_count += 1
    }
    :rename(stays_open) => {
      @files[live].is_closed = not stays_open
      @begin_file()
    }
    :close(pick) => if live > 0 { @files[pick % live].is_closed = true }
    :truncate => {
      @begin_file()
      @delete(live)
    }
    :copy_truncate(misses_row) => {
      if misses_row { @drop_last_row(live) }
      @apply(:rename(false))
    }
    :delete(pick) => if live > 0 { @delete(pick % live) }
    :switch_header => swap(edit @header, edit @other_header)
    :visit(effort) => @visit(effort)
  }
}

fn Machine.drop_last_row(edit self, index: Size) {
  edit file = @files[index]
  if file.text.size <= @header.size { return }
  file.text.truncate(file.text.size - row_size)

  // A file that's shorter than it was is only recognized by bytes that the server has (NOTES.md).
  if file.number is some(number) and file.text.size < @copies[number].told.size {
    if file.text.is_empty() or file.text.size > @copies[number].sent {
      file.number = none
      @has_lost_file = true
    }
  }
}

fn Machine.given_id(self, file: TrueFile) -> FileId? {
  is_left_out = (file.id + @visit_count) % 3 == 0
  match @ids {
    :absent => none
    :own => "{file.id}"
    :patchy => if is_left_out { none } else { "{file.id}" }
    :reused => if is_left_out { none } else { "7" }
  }
}

// The samples are the first and last two bytes, and a row's last two are its own.
fn described(file: TrueFile, id: FileId?) -> File {
  size = file.text.size
  starts: List<Size> = if size == 0 { [] } else { [0, size - 2] }
  samples = starts.map(start => sample_of(file.text, start, start + 2))
  File { ..plain_file(size, file.is_closed, id), samples }
}

fn Machine.describe(edit self, visit: Visit) -> List<Resumption> {
  files = @files.map(file => described(file, @given_id(file)))
  lookalikes = @server.lookalikes(visit, files)
  var answers = Answers()
  loop {
    match matching.decide(lookalikes, answers) {
      :ask(questions) => {
        @replies.push(:ask(questions))
        for question in questions {
          Stretch { start, end } = question.stretch
          answers[question] = sha256.sha256(@files[question.file].text[start..end])
        }
      }
      :matched(matches) => return @server.record_files(visit, files, matches, none)
    }
  }
}

fn Machine.visit(edit self, effort: Effort) {
  @visit_count += 1
  visit = visit_now(edit @server)
  resumptions = @describe(visit)
  @replies.push(:resume(resumptions))
  if @ids is :own { @check_vanished_files() }
  blanks = @files.map(file => @is_blank(file))
  for index, resumption in resumptions {
    @check_match(index, resumption, blanks[index])
    text = copy @files[index].text
    start = resumption.offset
    end = match effort {
      :all => text.size
      :half => (start + text.size) / 2
      :nothing => start
    }

    if end == start { continue }
    expect @server.write(visit, resumption.number, piece_of(text[..end], start), none) == end
    @copies[resumption.number].sent = end
  }

  // A header that only one file has yet looks like that file's own bytes, so it may be taken for a
  // file that vanished. The new files in front of it then go in front of that one.
  for header in [@header, @other_header] {
    holders = @files.filter(file => file.text.starts_with(header))
    if @ids is not :own and @has_lost_file and not header.is_empty() and holders is [only] {
      for index, file in @files {
        if file.id < only.id { @unplaced.add(resumptions[index].number) }
      }
    }
  }

  @has_lost_file = false
  @check_listing(resumptions.map(resumption => resumption.number))
  if @drops_copies { @force_a_drop() }
}

// Writes a byte to another log, under a quota that's already full.
fn Machine.force_a_drop(edit self) {
  usage = @server.ledger.usage("web")
  if usage.droppable == 0 { return }
  visit = visit_now(edit @server, log: "other-{@visit_count}")
  _ = @server.record_files(visit, [plain_file()], [], none)
  _ = @server.write(visit, 1, piece_of("x"), Quota { bytes: usage.held, generations: 1 })
  expect @server.ledger.usage("web").droppable < usage.droppable
  @server.sweep(1_000)
}

// A reader is warned of each file that was last seen open, and that the machine no longer has.
fn Machine.check_vanished_files(self) {
  for id in @server.generation_order("web", "app") {
    held = @copies.get(id.number) else continue
    if held.is_open and not @files.any(file => file.id == held.owner) {
      expect @server.generation(id).gaps().has(:unknown(held.told.size))
    }
  }
}

fn Machine.is_blank(self, file: TrueFile) -> Bool {
  if @ids is :own { return false }
  number = file.number else return true
  min(file.text.size, @copies[number].told.size) <= @header.size
}

fn Machine.check_match(edit self, index: Size, resumption: Resumption, is_blank: Bool) {
  file_id = @given_id(@files[index])
  edit file = @files[index]
  number = resumption.number

  // A file keeps its generation, unless it's blank and could be mistaken for one that vanished.
  if file.number is some(earlier) { expect number == earlier or (is_blank and @has_lost_file) }

  if file.number is none and not @has_lost_file { expect resumption.finding is :new }
  expect (resumption.finding is :new) == not @copies.has(number)
  edit held =
    @copies.get_or_insert(number, TrueCopy { owner: file.id, told: "", sent: 0, is_open: true })

  // A file is never taken for another that had a different id.
  expect held.file_id is none or file_id is none or held.file_id == file_id
  held.file_id = file_id

  // A file is taken for another only if that's blank, or if it's blank for good itself.
  if held.owner != file.id and not (file.is_closed and file.text.size <= @header.size) {
    expect held.told.size <= @header.size and held.is_open
    held.owner = file.id
    @unplaced.add(number)
  }

  expect resumption.offset == min(held.sent, file.text.size)
  if file.text.size >= held.told.size { held.told = file.text }
  held.is_open = not file.is_closed
  file.number = number
}

fn Machine.check_listing(self, present: [Number]) {
  ids = @server.generation_order("web", "app")
  listed = ids.map(id => id.number)
  expect listed.sorted() == @copies.keys().sorted()
  expect listed.filter(number => present.has(number)) == present

  // Rows are read in the order that their files began.
  with_rows =
    listed.filter(number => @copies[number].told.size > @header.size and not @unplaced.has(number))
  expect with_rows.map(number => @copies[number].owner).is_sorted()

  for id in ids {
    held = @copies[id.number]
    generation = @server.generation(id)
    kept = if @drops_copies and generation.is_dropped() { 0 } else { held.sent }
    expect @server.content.bytes(id, 0, generation.held()) == held.told.bytes[..kept]
    if not present.has(id.number) {
      gaps = generation.gaps()
      expect gaps.has(:exact(kept, held.told.size)) == (kept < held.told.size)
      expect gaps.has(:unknown(held.told.size)) or not held.is_open
    }
  }
}

// The samples tell the second header from the first in one style, and don't in the others.
table Style      | has_header_at_once: Bool | header: Str   | other_header: Str {
  plain          | false                    | ""            | ""
  header_at_once | true                     | "# a header;" | "# b header;"
  header_later   | false                    | "# a header;" | "# b header;"
  unlike_headers | true                     | "# a header;" | "% a header;"
}

fn run(style: Style, ids: Ids, events: [Event], drops_copies: Bool = false) -> List<Reply> {
  var machine = Machine {
    has_header_at_once: style.has_header_at_once,
    header: style.header,
    other_header: style.other_header,
    ids,
    drops_copies,
  }

  machine.begin_file()
  for event in events { machine.apply(event) }
  machine.visit(:all)
  machine.replies
}

type Events = List<Event> where it.size <= 40

test "files that begin alike keep their own rows, in order" (style: Style, events: Events) {
  _ = run(style, :absent, events)
}

test "with ids, no file takes another's place or hides its gap" (style: Style, events: Events) {
  _ = run(style, each(:own, :patchy), events)
}

test "ids that never differ change no question and no decision" (style: Style, events: Events) {
  expect run(style, :reused, events) == run(style, :absent, events)
}

fn draw_event(edit rng: random.Rng) -> Event {
  pick = u8(rng.below(6))
  match rng.below(16) {
    0..=2 => :append(if pick < 3 { 0 } else { pick })
    3..=6 => :rename(pick < 2)
    7 => :close(pick)
    8 => :truncate
    9 => :copy_truncate(pick < 4)
    10..=13 => :delete(if pick < 3 { 0 } else { pick })
    else => :visit(if pick < 4 { :all } else if pick == 4 { :half } else { :nothing })
  }
}

fn draw_events(edit rng: random.Rng, switches_header: Bool) -> List<Event> {
  var events = List<Event>()
  for _ in 0..30 {
    if switches_header and rng.below(8) == 0 { events.push(:switch_header) }
    events.push(draw_event(edit rng))
  }

  events
}

fn run_with_long_absences(ids: Ids, runs: Int) {
  var rng = random.new(1)
  for count in 0..runs {
    // Half of each style's runs keep to one header.
    events = draw_events(edit rng, switches_header: count % 8 >= 4)
    _ = run(Style.all[count % 4], ids, events)
  }
}

test "files keep their rows in thousands of runs with long absences" {
  set_time_limit(120s)
  run_with_long_absences(:absent, 16_000)
}

test "files with ids keep their rows in thousands of runs with long absences" {
  set_time_limit(120s)
  run_with_long_absences(each(:own, :patchy), 4_000)
}

test "dropping copies changes no RESUME" {
  set_time_limit(120s)
  ids: Ids = each(:absent, :own)
  var rng = random.new(2)
  for count in 0..2_000 {
    style = Style.all[count % 4]
    events = draw_events(edit rng, switches_header: count % 8 >= 4)
    expect run(style, ids, events, drops_copies: true).filter(reply => reply is :resume(_))
      == run(style, ids, events).filter(reply => reply is :resume(_))
  }
}
