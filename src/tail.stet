// Finds where a log's last lines begin, by walking back from its end. A line may be of any length,
// so the walk is made in short steps, and other clients can be served between them.
import tasks
import ./generations { Generation }
import ./rejection { Rejection }
import ./state { State, database, query_snapshot }
import ./values { GenerationId, Name, Number, Offset }

const bytes_per_step = 64 << 10

// A log's last lines at one moment. A slow reader may keep this for long, so it has no snapshot of
// the State, which would keep dropped copies on disk.
pub data Tail {
  ids: List<GenerationId>,           // the end of the listing
  start: Offset,                     // where to begin in the first of those
  present: Map<Number, Generation>,  // the generations that might grow, as they were then
}

pub fn find(sender: Name, log: Name, count: Size) -> Tail {
  snapshot = database.state()
  listing = snapshot.generation_order(sender, log)
  var search = Search(listing, count)
  while not search.is_done() {
    if not tasks.yield_now() { fail Rejection.down }
    search = query_snapshot(snapshot, state => search.step(state, listing, bytes_per_step))
  }

  present = snapshot.present_generations(sender, log)
  Tail { ids: listing[search.first..], start: search.start, present }
}

// How far back a walk has come. Every step has to be given the same State and listing.
data Search {
  first: Size,    // the position in the listing of the generation that it has reached
  start: Offset,  // the offset that it has reached in that generation
  wanted: Size,   // how many more starts of lines it has to pass
}

fn Search.new(listing: [GenerationId], count: Size) -> Search {
  Search { first: listing.size, start: 0, wanted: count }
}

fn Search.is_done(self) -> Bool { @wanted == 0 or (@first == 0 and @start == 0) }

// Goes back by up to `limit` bytes, or from a generation's start to the end of the one before it.
fn Search.step(self, state: State, listing: [GenerationId], limit: Size) -> Search {
  require not @is_done(), limit > 0

  if @start == 0 {
    return Search { ..self, first: @first - 1, start: state.generation(listing[@first - 1]).held() }
  }

  from = max(@start - limit, 0)
  var wanted = @wanted
  for index, byte in reverse preceding_bytes(state, listing[@first], from, @start) {
    if byte != '\n' { continue }
    wanted -= 1
    if wanted == 0 { return Search { ..self, start: from + index, wanted } }
  }

  Search { ..self, start: from, wanted }
}

// Returns the byte before each one in a stretch. A copy's first byte begins a line, so it's taken
// to have a newline before it.
fn preceding_bytes(state: State, id: GenerationId, start: Offset, end: Offset) -> List<u8> {
  require start < end

  bytes = state.content.bytes(id, max(start - 1, 0), end - 1)
  if start == 0 { concat(["\n", bytes]) } else { bytes }
}
