import sha256
import ./fixtures { plain_file, sample_of }

// Pairs each file with each copy that isn't longer, as if all of their samples agreed.
fn lookalikes_of(copies: [Str], files: [Str]) -> List<Lookalike> {
  var pairs = List<Lookalike>()
  for generation, text in copies {
    var checks = List<Sample>()
    if not text.is_empty() { checks.push(sample_of(text, 0, text.size)) }
    for file in 0..files.size {
      witnesses = witnesses_for(file, checks, files.map(each => plain_file(each.size)))
      if files[file].size >= text.size {
        pairs.push(Lookalike { file, generation, checks, witnesses })
      }
    }
  }

  pairs
}

// Answers whatever is asked, and returns the matches as (copy, file).
fn matches(copies: [Str], files: [Str]) -> List<(Int, Int)> {
  var answers = Answers()
  loop {
    match decide(lookalikes_of(copies, files), answers) {
      :ask(questions) => for question in questions {
        answers[question] = sha256.sha256(files[question.file][..question.stretch.end])
      }
      :matched(pairs) => return pairs.map(pair => (pair.generation, pair.file))
    }
  }
}

test "of two copies that look alike, neither is chosen until both have been asked about" {
  pairs = lookalikes_of(["abc", "abxy"], ["abcde"])
  first = Question { file: 0, stretch: Stretch { start: 0, end: 3 } }
  second = Question { file: 0, stretch: Stretch { start: 0, end: 4 } }
  var answers = Answers()
  expect decide(pairs, answers) == :ask([first, second])
  answers[first] = sha256.sha256("abc")
  expect decide(pairs, answers) == :ask([second])
  answers[second] = sha256.sha256("abcd")
  expect decide(pairs, answers) == :matched([pairs[0]])
}

expect matches(["old"], ["new"]) == []
expect matches(["one", "two"], ["two, grown", "three"]) == [(1, 0)]

// The longer copy is the better evidence, whichever is newer.
expect matches(["head", "head 1"], ["head 1 2"]) == [(1, 0)]
expect matches(["head 1", "head"], ["head 1 2"]) == [(0, 0)]

// Identical copies go by order.
expect matches(["head", "head"], ["head", "head 1"]) == [(0, 0), (1, 1)]
expect matches(["head", "head"], ["head 1"]) == [(1, 0)]
expect matches(["head"], ["head 1", "head 2"]) == [(0, 0)]
expect matches(["", "data"], ["data", "", "more"]) == [(1, 0)]

// A header counts once, however many files have it.
expect matches(["head", "head", "head 1"], ["head 1", "head", "head"]) == [(2, 0)]

test "every other file that's long enough is a witness, but only for a header" {
  files = [3, max_header_size, max_header_size + 1].map(length => plain_file(length))
  cases: List<(Int, List<Size>)> = [(3, [0, 1]), (4, [1]), (65_536, [1]), (65_537, [])]
  (end, expected) = each(cases)
  checks = [Sample { stretch: Stretch { start: 2, end }, checksum: [0; 32] }]
  expect witnesses_for(2, checks, files) == expected
  expect witnesses_for(0, checks, files[2..]).is_empty()
}

test "a file isn't asked if its samples already differ within what's checked" {
  files = ["head 1", "head 2", "HEAD 1", "heAD 1"].map(text => File {
    ..plain_file(6),
    samples: [sample_of(text, 0, 2), sample_of(text, 3, 6)],
  })

  expect witnesses_for(0, [sample_of("head", 0, 4)], files) == [1, 3]
  expect witnesses_for(0, [sample_of("head 1", 0, 6)], files).is_empty()
}

// The evidence for some matches: their own bytes, then how few files they make late, then headers.
fn evidence_for(pairs: [(Int, Int)], copies: [Str], files: [Str]) -> (Int, Int, Int) {
  var own = 0, common = 0
  for (generation, file) in pairs {
    text = copies[generation]
    is_header = (files[..file] + files[file + 1..]).any(other => other.starts_with(text))
      or (copies[..generation] + copies[generation + 1..]).any(
        other => other.starts_with(text) and files[file].starts_with(other)
      )
    if is_header { common += 2 * text.size } else { own += text.size }
    common += 1
  }

  late = if pairs.last() is some((_, last_file)) { last_file + 1 - pairs.size } else { 0 }
  (own, -late, common)
}

// Lists every way of pairing them in order, from a copy and a file on.
fn pairings(copies: [Str], files: [Str], from_copy: Int, from_file: Int) -> List<List<(Int, Int)>> {
  var all: List<List<(Int, Int)>> = [[]]
  for generation in from_copy..copies.size {
    for file in from_file..files.size {
      if not files[file].starts_with(copies[generation]) { continue }
      for rest in pairings(copies, files, generation + 1, file + 1) {
        all.push([(generation, file)] + rest)
      }
    }
  }

  all
}

table Content | text: Str {
  empty       | ""
  a           | "a"
  b           | "b"
  ab          | "ab"
  aa          | "aa"
  abb         | "abb"
}

type Contents = List<Content> where it.size <= 5

test "no other pairing has more evidence" (stored: Contents, described: Contents) {
  copies = stored.map(content => content.text)
  files = described.map(content => content.text)
  pairs = matches(copies, files)
  expect pairs.all(((generation, file)) => files[file].starts_with(copies[generation]))
  expect evidence_for(pairs, copies, files)
    == pairings(copies, files, 0, 0).map(other => evidence_for(other, copies, files)).max()
}

// Each Bool is a file that holds only a header, and says which of the two.
type Blanks = List<Bool> where it.size <= 4

// The older files have vanished, and the newer ones look just like them.
fn expect_rows_to_win(headers: [Str], older: Blanks, newer: Blanks) {
  with_rows = "{headers[0]} row"
  copies = older.map(is_other => copy headers[if is_other { 1 } else { 0 }]) + [with_rows]
  files = [with_rows] + newer.map(is_other => copy headers[if is_other { 1 } else { 0 }])
  expect matches(copies.map(text => text[..]), files.map(text => text[..])) == [(older.size, 0)]
}

test "a file with rows keeps its copy among any header-only files" (older: Blanks, newer: Blanks) {
  expect_rows_to_win(["head", "HEAD"], older, newer)
}

test "a file with rows keeps its copy among files whose header is too large to ask about" {
  header = "#".repeat(max_header_size + 1)
  expect_rows_to_win(
    [header, header],
    List.filled(each(0..=3), false),
    List.filled(each(0..=3), false),
  )
}
