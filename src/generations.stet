// One generation of a log: the life of one file, from its first byte until it's emptied or deleted.
// The server's copy of it is always the file's first `stored` bytes, until that's dropped.
import server/store
import ./evidence { Checksum, File, Sample, Stretch }
import ./rejection { Rejection }
import ./values { FileId, Name, Offset, max_length }

// What the sender has of a generation.
pub type Source =
  | open                       // It has the file, which may grow.
  | closed                     // It has the file, which won't grow.
  | shortened(length: Offset)  // It has a closed file with only the start of what's stored.
  | gone                       // It no longer has the file.

pub type Generation {
  pub readonly name: Name,               // the file's latest name
  pub readonly file_id: FileId? = none,  // its id in the latest description that had the file
  pub readonly source: Source,
  pub readonly stored: Offset = 0,
  pub readonly length: Offset,         // the most that the file is known to have held
  pub readonly has_known_end: Bool,    // whether it's known never to have held more
  pub readonly awaited: List<Sample>,  // the sender's samples that go past the copy's end
  // All that's left of a copy that has been dropped: the checksum of what its sender still had.
  pub readonly remnant: Checksum? = none,
}
  where stored <= length,
    remnant is none or source is :gone | :shortened(_) or (has_known_end and stored == length),
    match source {
      :open => not has_known_end
      :closed => has_known_end
      :shortened(kept) => not has_known_end and 0 < kept <= stored and kept < length
      :gone => true
    }

pub Generation is store.Row, Equal

pub fn Generation.new(file: File) -> Generation {
  claim result.stored == 0 and result.length == file.length and result.could_be(file)
  claim result.has_known_end == file.is_closed and result.awaited == file.samples
  claim result.file_id == file.id and not result.is_dropped()

  Generation {
    name: file.name,
    file_id: file.id,
    source: if file.is_closed { :closed } else { :open },
    length: file.length,
    has_known_end: file.is_closed,
    awaited: file.samples,
  }
}

// ## Recognizing its file

// Returns false if a file's id, length or state shows that it's another generation.
pub fn Generation.could_be(self, file: File) -> Bool {
  spec ids_fit = @file_id is none or file.id is none or @file_id == file.id
  claim if result { ids_fit }

  // A file that was emptied isn't taken for the longer one that it used to be.
  claim if result and not file.is_closed { @source is :open and file.length >= @length }

  // A file that has only grown is never ruled out.
  claim if ids_fit and @source is :open and file.length >= @length { result }

  // A file that's said to be finished is never taken for one of another length, nor one that's
  // gone.
  claim if @source is :closed {
    result == (ids_fit and file.is_closed and file.length == @length)
  }

  claim if @source is :gone { not result }

  // A shorter file could be it, but only if it's closed and the copy has all of it already.
  claim if ids_fit and @source is :open and file.is_closed and 0 < file.length <= @stored { result }
  claim if result and file.length < @length { file.is_closed and file.length <= @stored }

  // An equal id is no evidence, since inodes are reused and a file can be emptied in place.
  if @file_id is some(known) and file.id is some(given) and known != given { return false }

  match @source {
    :open => file.length >= @length or (file.is_closed and 0 < file.length <= @stored)
    :closed => file.is_closed and file.length == @length
    :shortened(length) => file.is_closed and file.length == length
    :gone => false
  }
}

// An id can only rule a file out. Unless it does, the file has to pass what it would with no ids.
pub proof fn an_id_is_no_evidence(generation: Generation, file: File, shared_checksum: Checksum) {
  require generation.file_id is none or file.id is none or generation.file_id == file.id

  spec plain = Generation { ..generation, file_id: none }
  spec plain_file = File { ..file, id: none }
  claim generation.could_be(file) == plain.could_be(plain_file)
  claim generation.checks(file, shared_checksum) == plain.checks(plain_file, shared_checksum)
}

// A log that's rotated by copying and then emptying it loses what was written in between. If those
// bytes were sent, the rotated file is shorter than the server's copy, and has nothing to add to
// it.
pub fn Generation.is_cut_short_in(self, file: File) -> Bool { file.length < @length }

// How many of the copy's bytes a file would have.
pub fn Generation.shared_size(self, file: File) -> Offset { min(@stored, file.length) }

// Returns what a file has to contain to be this one, given the checksum of their shared bytes.
// That's all of those bytes, since two files can agree at every sample and differ between them.
// It's also the awaited samples, since a copy that has little or nothing in it yet would fit many
// files.
pub fn Generation.checks(self, file: File, shared_checksum: Checksum) -> List<Sample> {
  // A file is checked against every byte that it shares with the copy. If it could ever add to the
  // copy, that's all of the copy's bytes, and it's checked against the awaited samples too.
  spec shared_end = min(@stored, file.length)
  claim if shared_end > 0 {
    result.has(Sample { stretch: Stretch { start: 0, end: shared_end }, checksum: shared_checksum })
  }

  claim if @could_be(file) and (not file.is_closed or file.length > @stored) {
    every sample in @awaited { result.has(sample) }
  }

  // Nothing else is required, so the right file can always pass.
  claim every check in result {
    is_shared = check.stretch.start == 0 and check.stretch.end == shared_end
    (is_shared and check.checksum == shared_checksum)
      or (@awaited.has(check) and (file.length >= @length or not @could_be(file)))
  }

  end = @shared_size(file)
  if end == 0 { return @awaited }
  shared = Sample { stretch: Stretch { start: 0, end }, checksum: shared_checksum }
  if @is_cut_short_in(file) { [shared] } else { [shared] + @awaited }
}

// Whether it has taken in all that a description says of its file.
pub spec fn Generation.is_up_to_date(self, file: File) -> Bool {
  @name == file.name
    and @file_id == file.id
    and @could_be(file)
    and @length >= file.length
    and (@source is :open) == not file.is_closed
    and every sample in file.samples {
      if @length == file.length and sample.stretch.end > @stored { @awaited.has(sample) }
    }
}

// ## Changes

// Whether a generation may go from this to `later`, by any number of changes.
pub fn Generation.may_become(self, later: Generation) -> Bool {
  is_over = @progress() is :complete | :cut | :dropped
  kept = Generation { ..later, remnant: none }
  later.stored >= @stored
    and later.length >= @length
    and (@source is not :gone or later == self or kept == self)
    and (not @is_dropped() or later.remnant == @remnant)
    and (not is_over
      or (later.stored == @stored
        and later.length == @length
        and later.has_known_end == @has_known_end
        and (later.is_dropped() or later.progress() == @progress())))
}

// Takes in a new description of its file, which has passed the checks.
pub fn Generation.resume(edit self, file: File) {
  require @could_be(file)
  claim @stored == old @stored and @length == max(old @length, file.length)
  claim if old @is_over() { @is_over() }
  claim @file_id == file.id and @remnant == old @remnant

  // Its end is known only from a closed file that has everything that it ever held.
  claim @has_known_end == (file.is_closed and file.length >= old @length)
  claim every sample in file.samples {
    if file.length >= old @length and sample.stretch.end > @stored { @awaited.has(sample) }
  }

  // A sender that repeats itself, as after a lost reply, isn't ruled out the second time.
  claim @name == file.name and @could_be(file)

  if @is_cut_short_in(file) {
    @name = file.name
    @file_id = file.id
    @source = :shortened(file.length)
    return
  }

  awaited = file.samples.filter(sample => sample.stretch.end > @stored)
  self = Generation { ..Generation(file), stored: @stored, awaited, remnant: @remnant }
}

pub fn Generation.mark_gone(edit self) {
  claim @source is :gone and @stored == old @stored and @remnant == old @remnant
  claim @length == old @length and @has_known_end == old @has_known_end

  @source = :gone
}

// Counts the file's bytes from `start` on as stored, and returns those that weren't already.
pub fn Generation.receive(edit self, start: Offset, bytes: [u8]) -> [u8] fails Rejection {
  // Each returned byte is the one that belongs at the copy's end, whatever was resent before it.
  claim if succeeds {
    @stored == max(old @stored, start + bytes.size) and result.size == @stored - old @stored
  }

  claim if succeeds {
    every i in 0..result.size { result[i] == bytes[old @stored + i - start] }
  }

  claim @length == max(old @length, @stored) and @has_known_end == old @has_known_end
  claim every sample in old @awaited {
    if sample.stretch.end > @stored { @awaited.has(sample) }
  }

  claim if old @is_over() { @stored == old @stored and @is_over() }
  claim if old @source is :open and start <= old @stored and start + bytes.size <= max_length {
    succeeds
  }

  claim @remnant == old @remnant
  claim if old @source is :closed
      and not @is_dropped()
      and start <= old @stored
      and start + bytes.size <= old @length {
    succeeds
  }

  end = Offset.of(start + bytes.size) else fail Rejection.bad
  if @is_dropped() or @source is :gone | :shortened(_) or (@source is :closed and end > @length) {
    fail Rejection.ended
  }

  if start > @stored { fail Rejection.ahead }

  known = min(@stored - start, bytes.size)
  @length = max(@length, end)
  @stored = max(@stored, end)
  @awaited.retain(sample => sample.stretch.end > end)
  bytes[known..]
}

// Once a reader has been told any of these, it needn't look at the generation again.
pub spec fn Generation.is_over(self) -> Bool { @progress() is :complete | :cut | :dropped }

// ## Dropping its copy

pub fn Generation.is_dropped(self) -> Bool { @remnant is not none }

// How many bytes the server has now.
pub fn Generation.held(self) -> Offset {
  if @is_dropped() { 0 } else { @stored }
}

// How many bytes dropping its copy would free. A copy is *droppable* if this isn't 0, which takes
// one that's complete or cut.
pub fn Generation.droppable(self) -> Offset {
  if @progress() is :complete | :cut { @stored } else { 0 }
}

// How long a file has to be to continue this generation, once that's finished.
pub fn Generation.remaining_length(self) -> Offset {
  claim if @is_over() {
    result <= @stored and every file: File {
      if @could_be(file) { file.length == result }
    }
  }

  match @source {
    :open | :closed => @length
    :shortened(length) => length
    :gone => 0
  }
}

// `remnant` is the checksum of the copy's first `remaining_length` bytes.
pub fn Generation.drop(edit self, remnant: Checksum) {
  require @droppable() > 0
  claim @remnant == some(remnant) and @is_drop_of(old self)
  claim (old self).may_become(self)

  @remnant = remnant
}

pub spec fn Generation.is_drop_of(self, earlier: Generation) -> Bool {
  earlier.progress() is :complete | :cut
    and earlier.stored > 0
    and @is_dropped()
    and Generation { ..self, remnant: none } == earlier
}

// A file fits a dropped generation just when it would have, with the same checks and offset.
pub proof fn dropping_changes_no_check(
  kept: Generation,
  dropped: Generation,
  file: File,
  shared_checksum: Checksum,
) {
  require dropped.is_drop_of(kept)
  claim dropped.could_be(file) == kept.could_be(file)
  claim dropped.checks(file, shared_checksum) == kept.checks(file, shared_checksum)
  claim dropped.shared_size(file) == kept.shared_size(file)
  claim if kept.could_be(file) { kept.shared_size(file) == kept.remaining_length() }
}

// ## What a reader is told

pub type Progress = growing | arriving | complete | cut | dropped

pub type Gap =
  | exact(start: Offset, end: Offset)  // These bytes were written, and will never arrive.
  | unknown(start: Offset)             // Anything that was written from here on is lost.

spec fn Gap.covers(self, offset: Int) -> Bool {
  match self {
    :exact(start, end) => start <= offset < end
    :unknown(start) => start <= offset
  }
}

// Bytes that may still arrive aren't a gap.
pub fn Generation.gaps(self) -> List<Gap> {
  // Every byte that was written and won't arrive is marked, and no byte that's held is.
  claim every offset in @held()..@length {
    if @is_over() {
      any gap in result { gap.covers(offset) }
    }
  }

  claim every offset in 0..@held() {
    every gap in result { not gap.covers(offset) }
  }

  // If its end was never seen, so is all that may have followed, whatever other gap it has.
  claim if @source is :gone | :shortened(_) and not @has_known_end { result.has(:unknown(@length)) }

  // No gap says that more was lost than may have been.
  claim every gap in result {
    match gap {
      :exact(start, end) => start == @held() and end == @length
      :unknown(start) => start == @length and not @has_known_end
    }
  }

  claim if not @is_dropped() { result.is_empty() == (@progress() is not :cut) }

  var gaps = List<Gap>()
  if @progress() is :growing | :arriving { return gaps }
  if @held() < @length { gaps.push(:exact(@held(), @length)) }
  if not @has_known_end { gaps.push(:unknown(@length)) }
  gaps
}

pub fn Generation.progress(self) -> Progress {
  claim (result is :complete) == (@stored == @length and @has_known_end and not @is_dropped())
  claim (result is :dropped) == @is_dropped()
  claim if @source is :open { result is :growing }
  claim if @source is :closed { result is :arriving | :complete | :dropped }

  // Nobody is left waiting for bytes that the sender no longer has.
  claim if @source is :gone | :shortened(_) { result is :complete | :cut | :dropped }

  if @is_dropped() { return :dropped }
  if @has_known_end and @stored == @length { return :complete }
  match @source {
    :open => :growing
    :closed => :arriving
    :shortened(_) | :gone => :cut
  }
}
