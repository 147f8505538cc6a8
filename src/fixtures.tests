// Builds visits, files and pieces, for the tests that use a State or the matcher with no server.
import sha256
import ./evidence { File, Piece, Sample, Stretch }
import ./state { LastFiles, State, Visit }
import ./values { FileId, Name, Offset }

// Begins the visit of a connection that has just opened, so it's never stale.
pub fn visit_now(edit state: State, sender: Name = "web", log: Name = "app") -> Visit {
  state.begin_visit(sender, log, LastFiles { at: state.clock }) else panic("it missed nothing")
}

// A file with no samples, which only its length, state or id can rule out.
pub fn plain_file(length: Offset = 0, is_closed: Bool = false, id: FileId? = none) -> File {
  File { name: "app", length, is_closed, id, samples: [] }
}

// Describes the log "app" of "web", whose files are all taken to be new.
pub fn record_new_files(edit state: State, files: [File]) -> Visit {
  visit = visit_now(edit state)
  _ = state.record_files(visit, files, [], none)
  visit
}

pub fn sample_of(text: Str, start: Offset, end: Offset) -> Sample {
  Sample { stretch: Stretch { start, end }, checksum: sha256.sha256(text[start..end]) }
}

// The piece text[start..], where `text` is a file from its beginning.
pub fn piece_of(text: Str, start: Offset = 0) -> Piece {
  seam = sha256.sha256(text[max(start - 1_024, 0)..start])
  Piece { start, bytes: text.bytes[start..], seam }
}
