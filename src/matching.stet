// Decides which stored copy each of a sender's files continues. Files and copies are given by their
// positions in two lists, both oldest first. A file's name is never evidence.
part proofs/matching

import ./evidence { Checksum, File, Sample, Stretch }
import ./values { Offset }

// Bytes past this are taken to be a file's own, so a sender never has to read much for a witness.
const max_header_size = 64 << 10

// A file and a copy that its description doesn't tell apart. The file can continue the copy only if
// it has every one of `checks`. `is_cut_short` means that the file has only the start of the copy.
pub data Lookalike {
  file: Size,
  generation: Size,
  checks: List<Sample>,
  is_cut_short: Bool = false,
  witnesses: List<Size> = [],  // other files that are asked the same questions
}

// A log's files may begin with the same header, which says little about which is which. This
// returns every other file that might have the checks too. If one does, they cover only a header.
pub fn witnesses_for(file: Size, checks: [Sample], files: [File]) -> List<Size> {
  var witnesses = List<Size>()
  end = reach(checks)
  if end > max_header_size { return witnesses }

  // There's no need to ask a file whose samples already differ from these.
  checked = files[file].samples.filter(sample => {
    checks.any(check => check.stretch.contains(sample.stretch))
  })

  for other, described in files {
    if other != file and described.length >= end and not disagree(checked, described.samples) {
      witnesses.push(other)
    }
  }

  witnesses
}

fn disagree(samples: [Sample], others: [Sample]) -> Bool {
  samples.any(one => {
    others.any(other => one.stretch == other.stretch and one.checksum != other.checksum)
  })
}

// How far into a file the checks go.
fn reach(checks: [Sample]) -> Offset {
  claim result == furthest_end(checks)

  checks.map(sample => sample.stretch.end).max() else 0
}

// Asks for the checksum of a stretch of a file.
pub data Question { file: Size, stretch: Stretch }
pub type Answers = Map<Question, Checksum>

// All that's known once the sender has answered.
data Inquiry { lookalikes: [Lookalike], answers: read Answers }

pub type Verdict = ask(List<Question>) | matched(List<Lookalike>)

pub fn decide(lookalikes: [Lookalike], answers: Answers) -> Verdict {
  spec known = Inquiry { lookalikes, answers }

  // Nothing is chosen while a check of any lookalike is unanswered, so a tie in the samples is
  // never settled by a guess. Once all are answered, there's a decision.
  claim (result is :matched(_)) == every pair in lookalikes { is_answered(pair, answers) }

  // A file continues a copy only if its sender gave the right checksum for every check.
  claim if result is :matched(chosen) {
    every pair in chosen {
      lookalikes.has(pair) and passes(pair.file, pair.checks, answers)
    }
  }

  // No two files go into one copy, no file goes into two, and their order is kept.
  claim if result is :matched(chosen) { is_in_order(chosen) }

  // No other way of pairing the confirmed files has better evidence, so none is stored again for
  // nothing.
  claim if result is :matched(chosen) and has_no_repeats(lookalikes) {
    every other: List<Lookalike> {
      if is_in_order(other) and every pair in other {
        lookalikes.has(pair) and passes(pair.file, pair.checks, answers)
      } {
        is_at_least(total(chosen, known), total(other, known))
      }
    }
  }

  // In particular, a file whose own bytes are confirmed is only passed over for other matches.
  claim if result is :matched(chosen) and has_no_repeats(lookalikes) {
    every pair in lookalikes {
      if passes(pair.file, pair.checks, answers) and own_bytes(pair, known) > 0 {
        chosen.sum(each => own_bytes(each, known)) >= own_bytes(pair, known)
      }
    }
  }

  questions = open_questions(lookalikes, answers)
  if not questions.is_empty() { return :ask(questions) }
  confirmed = lookalikes.filter(pair => has_checks(pair.file, pair.checks, answers))
  inquiry = Inquiry { lookalikes, answers }
  matches = best_in_order(confirmed, inquiry)
  prove every pair in confirmed {
    if has_no_repeats(lookalikes) { is_at_least(total(matches, inquiry), total([pair], inquiry)) }
  }

  :matched(matches)
}

pub spec fn is_answered(pair: Lookalike, answers: Answers) -> Bool {
  has_answered(pair.file, pair.checks, answers)
    and every witness in pair.witnesses { has_answered(witness, pair.checks, answers) }
}

spec fn has_answered(file: Size, checks: [Sample], answers: Answers) -> Bool {
  every sample in checks { answers.has(Question { file, stretch: sample.stretch }) }
}

spec fn passes(file: Size, checks: [Sample], answers: Answers) -> Bool {
  every sample in checks {
    answers.get(Question { file, stretch: sample.stretch }) == some(sample.checksum)
  }
}

pub fn keeps_order(pairs: [Lookalike]) -> Bool {
  claim result == is_in_order(pairs)

  for at in 1..pairs.size {
    if pairs[at - 1].file >= pairs[at].file or pairs[at - 1].generation >= pairs[at].generation {
      return false
    }
  }

  true
}

pub spec fn is_in_order(pairs: [Lookalike]) -> Bool {
  every later in 0..pairs.size {
    every earlier in 0..later {
      pairs[earlier].file < pairs[later].file
        and pairs[earlier].generation < pairs[later].generation
    }
  }
}

// Whether each file is paired with each copy only once.
pub spec fn has_no_repeats(pairs: [Lookalike]) -> Bool {
  every one in pairs {
    every other in pairs {
      if one.file == other.file and one.generation == other.generation { identical(one, other) }
    }
  }
}

// A Score, as the claims work it out.
spec data Total { own: Int, order: Int, common: Int }

spec fn total(pairs: [Lookalike], inquiry: Inquiry) -> Total {
  late_files = if pairs.last() is some(last) { last.file + 1 - pairs.size } else { 0 }
  Total {
    own: pairs.sum(pair => own_bytes(pair, inquiry)),
    order: -late_files,
    common: pairs.sum(pair => common_half_bytes(pair, inquiry)),
  }
}

spec fn own_bytes(pair: Lookalike, inquiry: Inquiry) -> Int {
  if is_header(pair, inquiry) { 0 } else { furthest_end(pair.checks) }
}

spec fn common_half_bytes(pair: Lookalike, inquiry: Inquiry) -> Int {
  2 * (furthest_end(pair.checks) - own_bytes(pair, inquiry)) + if pair.is_cut_short { 0 } else { 1 }
}

spec fn is_header(pair: Lookalike, inquiry: Inquiry) -> Bool {
  (any other in pair.witnesses { passes(other, pair.checks, inquiry.answers) })
    or any rival in inquiry.lookalikes {
      rival.file == pair.file
        and rival.generation != pair.generation
        and passes(rival.file, rival.checks, inquiry.answers)
        and furthest_end(rival.checks) >= furthest_end(pair.checks)
    }
}

spec fn furthest_end(checks: [Sample]) -> Int {
  claim result >= 0
  claim every sample in checks { sample.stretch.end <= result }
  claim result == 0 or any sample in checks { sample.stretch.end == result }

  last = checks.last() else return 0
  max(furthest_end(checks[..checks.size - 1]), last.stretch.end)
}

spec fn is_at_least(one: Total, other: Total) -> Bool {
  if one.own != other.own { return one.own > other.own }
  if one.order != other.order { return one.order > other.order }
  one.common >= other.common
}

fn open_questions(lookalikes: [Lookalike], answers: Answers) -> List<Question> {
  claim result.is_empty() == every pair in lookalikes { is_answered(pair, answers) }

  var questions = Set<Question>()
  for pair in lookalikes {
    add_unanswered(edit questions, pair.file, pair.checks, answers)
    spec was_empty = questions.is_empty()
    for index, witness in pair.witnesses {
      invariant questions.is_empty()
        == (was_empty
          and every done in 0..index { has_answered(pair.witnesses[done], pair.checks, answers) })

      add_unanswered(edit questions, witness, pair.checks, answers)
    }
  }

  questions.keys()
}

fn add_unanswered(edit questions: Set<Question>, file: Size, checks: [Sample], answers: Answers) {
  claim questions.is_empty() == ((old questions).is_empty() and has_answered(file, checks, answers))

  for sample in checks {
    question = Question { file, stretch: sample.stretch }
    if not answers.has(question) { questions.add(question) }
  }
}

fn has_checks(file: Size, checks: [Sample], answers: Answers) -> Bool {
  claim result == passes(file, checks, answers)

  checks.all(sample => {
    answers.get(Question { file, stretch: sample.stretch }) == some(sample.checksum)
  })
}

// How well some pairs explain a description. The fields are compared in this order, so no number of
// headers outweighs one file's own bytes, or puts a new file in front of a stored one.
data Score {
  own: Int = 0,     // the bytes of evidence that set a file apart
  order: Int = 0,   // minus the number of files that are new, yet older than a matched one
  common: Int = 0,  // the rest of the evidence, in half bytes
}

const late_file = Score { order: -1 }

Score is Ordered

fn Score.plus(self, other: Score) -> Score {
  Score { own: @own + other.own, order: @order + other.order, common: @common + other.common }
}

// A whole copy counts for half a byte of header more than the start of a longer one, so even an
// empty copy is better matched than not.
fn Lookalike.score(self, inquiry: Inquiry) -> Score {
  claim result.own == own_bytes(self, inquiry) and result.order == 0
  claim result.common == common_half_bytes(self, inquiry)

  bonus = if @is_cut_short { 0 } else { 1 }
  if @covers_only_header(inquiry) {
    Score { common: 2 * reach(@checks) + bonus }
  } else {
    Score { own: reach(@checks), common: bonus }
  }
}

// Bytes don't set a file apart if another file has them, or if they're the start of another copy
// that this file is confirmed for.
fn Lookalike.covers_only_header(self, inquiry: Inquiry) -> Bool {
  claim result == is_header(self, inquiry)

  end = reach(@checks)
  @witnesses.any(other => has_checks(other, @checks, inquiry.answers))
    or inquiry.lookalikes.any(rival => {
      rival.file == @file
        and rival.generation != @generation
        and has_checks(rival.file, rival.checks, inquiry.answers)
        and reach(rival.checks) >= end
    })
}

// A file can be confirmed for several copies, or a copy for several files, if they're identical or
// one is the start of another. This picks the pairs with the best score in all that keep both
// lists in order, much as a diff does. Files move down the list and drop off its old end, so a tie
// goes to the newer copy and the older file.
fn best_in_order(pairs: [Lookalike], inquiry: Inquiry) -> List<Lookalike> {
  claim is_in_order(result)
  claim every pair in result { pairs.has(pair) }
  claim every other: List<Lookalike> {
    if has_no_repeats(pairs) and is_in_order(other) and every pair in other { pairs.has(pair) } {
      is_at_least(total(result, inquiry), total(other, inquiry))
    }
  }

  file_count = (pairs.map(pair => pair.file).max() else return []) + 1
  copy_count = (pairs.map(pair => pair.generation).max() else return []) + 1
  grid = Map.of(pairs, pair => ((pair.file, pair.generation), pair))
  best = best_scores(grid, file_count, copy_count, inquiry)
  prove every other: List<Lookalike> {
    if has_no_repeats(pairs) and is_in_order(other) and every pair in other { pairs.has(pair) } {
      is_at_least(as_total(best[0][0]), total(other, inquiry))
    }
  } by {
    prove every pair in other {
      identical(grid.get((pair.file, pair.generation)), some(pair))
    }

    nothing_beats_the_table(best, grid, file_count, copy_count, inquiry, other, 0, 0)
  }

  var chosen = List<Lookalike>(), file = 0, generation = 0
  while file < file_count and generation < copy_count {
    invariant every pair in chosen {
      pairs.has(pair) and pair.file < file and pair.generation < generation
    }

    invariant file <= file_count and generation <= copy_count
    invariant chosen.sum(pair => own_bytes(pair, inquiry)) + best[file][generation].own
      == best[0][0].own
    invariant chosen.size - file + best[file][generation].order == best[0][0].order
    invariant chosen.sum(pair => common_half_bytes(pair, inquiry)) + best[file][generation].common
      == best[0][0].common

    prove is_worked_out(best, grid, inquiry, file, generation)
    goal = best[file][generation]
    if best[file][generation + 1] == goal {
      generation += 1
    } else if grid.get((file, generation)) is some(pair)
        and pair.score(inquiry).plus(best[file + 1][generation + 1]) == goal {
      chosen.push(pair)
      file += 1
      generation += 1
    } else {
      file += 1
    }
  }

  chosen
}

type Grid = Map<(Size, Size), Lookalike>  // by file and copy

// result[f][c] is the best score that the files from f on and the copies from c on can have.
fn best_scores(
  grid: Grid,
  file_count: Size,
  copy_count: Size,
  inquiry: Inquiry,
) -> List<List<Score>> {
  claim is_table(result, grid, file_count, copy_count, inquiry)

  var best = List.filled(file_count + 1, List.filled(copy_count + 1, Score {}))
  for f in reverse 0..file_count {
    invariant every i in f..file_count {
      every j in 0..copy_count { is_worked_out(best, grid, inquiry, i, j) }
    }

    for c in reverse 0..copy_count {
      invariant has_edges(best, file_count, copy_count)
      invariant every j in c..copy_count { is_worked_out(best, grid, inquiry, f, j) }

      var score = max(late_file.plus(best[f + 1][c]), best[f][c + 1])
      if grid.get((f, c)) is some(pair) {
        score = max(score, pair.score(inquiry).plus(best[f + 1][c + 1]))
      }

      best[f][c] = score
    }
  }

  best
}
