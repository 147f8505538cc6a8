// Finds where a log's last lines begin, by walking back from its end. A line may be of any length,
// so the walk is made in short turns, and other clients are served between them.
import tasks
import ./generations { Generation }
import ./rejection { Rejection }
import ./state { State, database, query }
import ./values { GenerationId, Name, Number, Offset }

const bytes_per_turn = 64 << 10

// A step counts as at least this, so empty generations end a turn too.
const min_bytes_per_step = 32

// How far a log went at one moment, so that the lines that are sent are the ones that were counted.
// A snapshot of the State wouldn't do, since the store lets one be read for only a minute.
pub type View {
  pub readonly ids: List<GenerationId>,  // the listing
  present: Map<Number, Generation>,      // the generations that might grow
}

pub fn View.new(state: State, sender: Name, log: Name) -> View {
  View { ids: state.generation_order(sender, log), present: state.present_generations(sender, log) }
}

// Returns a generation without any bytes that it has gained since the view was taken.
fn View.generation(self, state: State, id: GenerationId) -> Generation {
  @present.get(id.number) else state.generation(id)
}

// Returns the same as `generation`, to a caller that has no State and mustn't hold one while it
// waits for its reader. It doesn't use a `query`, which would wait for a turn.
pub fn View.look_up(self, id: GenerationId) -> Generation { @generation(database.state(), id) }

// Returns a position in the listing, and an offset. Both are 0 if the log has too few lines.
pub fn find_start(view: View, count: Size) -> (Size, Offset) {
  var search = Search(view, count)
  while not search.is_done() {
    // A turn is already a whole batch of work, so this gives way after every one. `yield_now` would
    // do so only once a millisecond, and writes would wait longer.
    if tasks.sleep(0s) is not :woke { fail Rejection.down }
    search = query(state => search.take_turn(state, view, bytes_per_turn))
  }

  (search.first, search.start)
}

// How far back a walk has come.
data Search {
  first: Size,    // the position in the listing of the generation that it has reached
  start: Offset,  // the offset that it has reached in that generation
  wanted: Size,   // how many more starts of lines it has to pass
}

fn Search.new(view: View, count: Size) -> Search {
  Search { first: view.ids.size, start: 0, wanted: count }
}

fn Search.is_done(self) -> Bool { @wanted == 0 or (@first == 0 and @start == 0) }

// Goes back by up to `limit` bytes, through as many generations as that takes. Busy clients can
// make the wait for a turn far longer than a step, so there mustn't be one for each short
// generation.
fn Search.take_turn(self, state: State, view: View, limit: Size) -> Search {
  var search = self, allowed: Int = limit
  while allowed > 0 and not search.is_done() {
    // A step reads at most what's left of the generation that it's in, which is `start`. That has
    // to be taken first, since the step may move to the end of another generation and read nothing.
    cost = max(search.start, min_bytes_per_step)
    search = search.step(state, view, allowed)
    allowed -= cost
  }

  search
}

spec fn begins_line(text: [u8], offset: Int) -> Bool {
  0 <= offset < text.size and (offset == 0 or text[offset - 1] == '\n')
}

spec fn lines_begun(text: [u8], start: Int, end: Int) -> Int {
  decreases max(end - start, 0)

  if start >= end {
    0
  } else {
    Int(begins_line(text, start)) + lines_begun(text, start + 1, end)
  }
}

proof fn no_line_begins_without_a_newline(text: [u8], from: Int, to: Int, end: Int) {
  require 0 <= from <= to < end <= text.size, every offset in from..to { text[offset] != '\n' }
  claim lines_begun(text, from + 1, end) == lines_begun(text, to + 1, end)
  decreases to - from

  if from < to { no_line_begins_without_a_newline(text, from + 1, to, end) }
}

// Goes back by up to `limit` bytes, or from a generation's start to the end of the one before it.
// If the copy has been dropped meanwhile, it skips the rest of that.
fn Search.step(self, state: State, view: View, limit: Size) -> Search {
  require not @is_done(), limit > 0

  // It enters each generation at the end of what the view has of it, and counts no line for that.
  claim if @start == 0 {
    result.first == @first - 1
      and result.start == view.generation(state, view.ids[result.first]).held()
      and result.wanted == @wanted
  } else {
    result.first == @first
  }

  // It counts just the lines that begin in the stretch that it passes, and so never passes more
  // than are wanted. If it has enough, it isn't in the middle of one.
  claim if @start > 0
      and state.has_whole_copies()
      and state.row(view.ids[@first]) is some(generation)
      and @start <= generation.stored {
    text = state.content.text(view.ids[@first])
    if generation.is_dropped() {
      result.start == 0 and result.wanted == @wanted
    } else {
      result.start < @start
        and @wanted - result.wanted == lines_begun(text, result.start, @start)
        and (result.wanted > 0 or begins_line(text, result.start))
    }
  }

  if @start == 0 {
    previous = view.generation(state, view.ids[@first - 1])
    return Search { ..self, first: @first - 1, start: previous.held() }
  }

  // A line begins after each newline, and at 0. The byte before `start` isn't read, since a line
  // that begins at `start` has been counted already, or is past the end.
  from = max(@start - 1 - limit, 0)
  bytes = state.bytes(view.ids[@first], from, @start - 1) else return Search { ..self, start: 0 }
  spec text = state.content.text(view.ids[@first])
  spec is_from_text = @start <= text.size and bytes == text[from..@start - 1]
  var wanted = @wanted, end = bytes.size
  while bytes[..end].find_last('\n') is some(newline) {
    invariant if is_from_text {
      @wanted - wanted == lines_begun(text, from + end + 1, @start)
    }

    proof {
      if is_from_text {
        no_line_begins_without_a_newline(text, from + newline + 1, from + end, @start)
      }
    }

    wanted -= 1
    if wanted == 0 { return Search { ..self, start: from + newline + 1, wanted } }
    end = newline
  }

  proof {
    if is_from_text {
      no_line_begins_without_a_newline(text, from, from + end, @start)
    }
  }

  if from == 0 { return Search { ..self, start: 0, wanted: wanted - 1 } }
  Search { ..self, start: from + 1, wanted }
}
