// One generation of a log: the life of one file, from its first byte until it's emptied or deleted.
// The server's copy of it is always the file's first `stored` bytes.
import server/store
import ./evidence { Checksum, File, Sample, Stretch }
import ./rejection { Rejection }
import ./values { Name, Offset }

// What the sender has of a generation.
pub type Source =
  | open                       // It has the file, which may grow.
  | closed                     // It has the file, which won't grow.
  | shortened(length: Offset)  // It has a closed file with only the start of what's stored.
  | gone                       // It no longer has the file.

pub type Generation {
  pub readonly name: Name,  // the file's latest name
  pub readonly source: Source,
  pub readonly stored: Offset = 0,
  pub readonly length: Offset,         // the most that the file is known to have held
  pub readonly has_known_end: Bool,    // whether it's known never to have held more
  pub readonly awaited: List<Sample>,  // the sender's samples that go past the copy's end
} where stored <= length

pub Generation is store.Row, Equal

pub fn Generation.new(file: File) -> Generation {
  Generation {
    name: file.name,
    source: if file.is_closed { :closed } else { :open },
    length: file.length,
    has_known_end: file.is_closed,
    awaited: file.samples,
  }
}

// ## Recognizing its file

// Returns false if a file's length or state shows that it's another generation.
pub fn Generation.could_be(self, file: File) -> Bool {
  match @source {
    :open => file.length >= @length or (file.is_closed and 0 < file.length <= @stored)
    :closed => file.is_closed and file.length == @length
    :shortened(length) => file.is_closed and file.length == length
    :gone => false
  }
}

// A log that's rotated by copying and then emptying it loses what was written in between. If those
// bytes were sent, the rotated file is shorter than the server's copy, and has nothing to add to
// it.
pub fn Generation.is_cut_short_in(self, file: File) -> Bool { file.length < @length }

// How many of the copy's bytes a file would have.
pub fn Generation.shared_size(self, file: File) -> Offset { min(@stored, file.length) }

// Returns what a file has to contain to be this one, given the checksum of their shared bytes.
// That's all of those bytes, since two files can agree at every sample and differ between them.
// It's also the awaited samples, since a copy that has little or nothing in it yet would fit many
// files.
pub fn Generation.checks(self, file: File, shared_checksum: Checksum) -> List<Sample> {
  end = @shared_size(file)
  if end == 0 { return @awaited }
  shared = Sample { stretch: Stretch { start: 0, end }, checksum: shared_checksum }
  if @is_cut_short_in(file) { [shared] } else { [shared] + @awaited }
}

// ## Changes

// Takes in a new description of its file, which has passed the checks.
pub fn Generation.resume(edit self, file: File) {
  require @could_be(file)

  if @is_cut_short_in(file) {
    @name = file.name
    @source = :shortened(file.length)
    return
  }

  awaited = file.samples.filter(sample => sample.stretch.end > @stored)
  self = Generation { ..Generation(file), stored: @stored, awaited }
}

pub fn Generation.mark_gone(edit self) { @source = :gone }

// Counts the file's bytes from `start` on as stored, and returns those that weren't already.
pub fn Generation.receive(edit self, start: Offset, bytes: [u8]) -> [u8] fails Rejection {
  end = Offset.of(start + bytes.size) else fail Rejection.bad
  if @source is :gone | :shortened(_) or (@source is :closed and end > @length) {
    fail Rejection.ended
  }

  if start > @stored { fail Rejection.ahead }

  known = min(@stored - start, bytes.size)
  @length = max(@length, end)
  @stored = max(@stored, end)
  @awaited.retain(sample => sample.stretch.end > end)
  bytes[known..]
}

// ## What a reader is told

pub type Progress = growing | arriving | complete | cut

pub type Gap =
  | exact(start: Offset, end: Offset)  // These bytes were written, and will never arrive.
  | unknown(start: Offset)             // Anything that was written from here on is lost.

// Bytes that may still arrive aren't a gap.
pub fn Generation.gaps(self) -> List<Gap> {
  var gaps = List<Gap>()
  if @source is :open | :closed { return gaps }
  if @stored < @length { gaps.push(:exact(@stored, @length)) }
  if not @has_known_end { gaps.push(:unknown(@length)) }
  gaps
}

pub fn Generation.progress(self) -> Progress {
  if @has_known_end and @stored == @length { return :complete }
  match @source {
    :open => :growing
    :closed => :arriving
    :shortened(_) | :gone => :cut
  }
}
