// Finds where a log's last lines begin, by walking back from its end. A line may be of any length,
// so the walk is made in short steps, and other clients can be served between them.
import ./state { State }
import ./values { GenerationId, Offset }

// How far back a walk has come. Every step has to be given the same State and listing.
pub data Search {
  first: Size,    // the position in the listing of the generation that it has reached
  start: Offset,  // the offset that it has reached in that generation
  wanted: Size,   // how many more starts of lines it has to pass
}

pub fn Search.new(listing: [GenerationId], count: Size) -> Search {
  Search { first: listing.size, start: 0, wanted: count }
}

pub fn Search.is_done(self) -> Bool { @wanted == 0 or (@first == 0 and @start == 0) }

// Goes back by up to `limit` bytes, or from a generation's start to the end of the one before it.
pub fn Search.step(self, state: State, listing: [GenerationId], limit: Size) -> Search {
  require not @is_done(), limit > 0

  if @start == 0 {
    return Search { ..self, first: @first - 1, start: state.generation(listing[@first - 1]).held() }
  }

  from = max(@start - limit, 0)
  var wanted = @wanted
  for index, byte in reverse preceding_bytes(state, listing[@first], from, @start) {
    if byte != '\n' { continue }
    wanted -= 1
    if wanted == 0 { return Search { ..self, start: from + index, wanted } }
  }

  Search { ..self, start: from, wanted }
}

// Returns the byte before each one in a stretch. A copy's first byte begins a line, so it's taken
// to have a newline before it.
fn preceding_bytes(state: State, id: GenerationId, start: Offset, end: Offset) -> List<u8> {
  require start < end

  bytes = state.content.bytes(id, max(start - 1, 0), end - 1)
  if start == 0 { concat(["\n", bytes]) } else { bytes }
}
