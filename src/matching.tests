import sha256

// Pairs each file with each copy that isn't longer, as if all of their samples agreed.
fn lookalikes_of(copies: [Str], files: [Str]) -> List<Lookalike> {
  var pairs = List<Lookalike>()
  for generation, text in copies {
    var checks = List<Sample>()
    if not text.is_empty() {
      checks.push(Sample {
        stretch: Stretch { start: 0, end: text.size },
        checksum: sha256.sha256(text),
      })
    }

    for file in 0..files.size {
      if files[file].size >= text.size { pairs.push(Lookalike { file, generation, checks }) }
    }
  }

  pairs
}

// Answers whatever is asked, and returns the matches as (copy, file).
fn matches(copies: [Str], files: [Str]) -> List<(Int, Int)> {
  var answers = Answers()
  loop {
    match decide(lookalikes_of(copies, files), answers) {
      :ask(questions) => for question in questions {
        answers[question] = sha256.sha256(files[question.file][..question.stretch.end])
      }
      :matched(pairs) => return pairs.map(pair => (pair.generation, pair.file))
    }
  }
}

test "of two copies that look alike, neither is chosen until both have been asked about" {
  pairs = lookalikes_of(["abc", "abxy"], ["abcde"])
  first = Question { file: 0, stretch: Stretch { start: 0, end: 3 } }
  second = Question { file: 0, stretch: Stretch { start: 0, end: 4 } }
  var answers = Answers()
  expect decide(pairs, answers) == :ask([first, second])
  answers[first] = sha256.sha256("abc")
  expect decide(pairs, answers) == :ask([second])
  answers[second] = sha256.sha256("abcd")
  expect decide(pairs, answers) == :matched([pairs[0]])
}

expect matches(["old"], ["new"]) == []
expect matches(["one", "two"], ["two, grown", "three"]) == [(1, 0)]

// The longer copy is the better evidence, whichever is newer.
expect matches(["head", "head 1"], ["head 1 2"]) == [(1, 0)]
expect matches(["head 1", "head"], ["head 1 2"]) == [(0, 0)]

// Identical copies go by order.
expect matches(["head", "head"], ["head", "head 1"]) == [(0, 0), (1, 1)]
expect matches(["head", "head"], ["head 1"]) == [(1, 0)]
expect matches(["head"], ["head 1", "head 2"]) == [(0, 0)]
expect matches(["", "data"], ["data", "", "more"]) == [(1, 0)]

// Tries every way of pairing them in order.
fn most_evidence(copies: [Str], files: [Str]) -> Int {
  if copies.is_empty() or files.is_empty() { return 0 }
  most = max(most_evidence(copies[1..], files), most_evidence(copies, files[1..]))
  if not files[0].starts_with(copies[0]) { return most }
  max(most, 1 + 2 * copies[0].size + most_evidence(copies[1..], files[1..]))
}

table Content | text: Str {
  empty       | ""
  a           | "a"
  b           | "b"
  ab          | "ab"
  aa          | "aa"
  abb         | "abb"
}

type Contents = List<Content> where it.size <= 5

test "no other pairing has more evidence" (stored: Contents, described: Contents) {
  copies = stored.map(content => content.text)
  files = described.map(content => content.text)
  pairs = matches(copies, files)
  expect pairs.all(((generation, file)) => files[file].starts_with(copies[generation]))
  expect pairs.sum(((generation, _)) => 1 + 2 * copies[generation].size)
    == most_evidence(copies, files)
}
