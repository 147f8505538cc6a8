// Compares the search with a slow model, which lists every line of the log from its beginning.
import ./fixtures { piece_of, plain_file, record_new_files }
import ./quotas { Quota }

// Returns a State whose one log has a generation for each text.
fn state_with(texts: [Str]) -> State {
  var server = State()
  visit = record_new_files(edit server, texts.map(_ => plain_file()))
  for index, text in texts { _ = server.write(visit, index + 1, piece_of(text), none) }
  server
}

// Returns where each line begins, as its text's position and an offset.
fn list_lines(texts: [Str]) -> List<(Int, Int)> {
  var starts = List<(Int, Int)>()
  for position, text in texts {
    var offset = 0
    for line in text.split('\n') {
      if offset < text.size { starts.push((position, offset)) }
      offset += line.size + 1
    }
  }

  starts
}

fn Search.finish(self, server: State, view: View, limit: Size) -> (Int, Int) {
  var search = self
  while not search.is_done() { search = search.take_turn(server, view, limit) }
  (search.first, search.start)
}

fn expect_models_answers(texts: [Str]) {
  server = state_with(texts)
  view = View(server, "web", "app")
  starts = list_lines(texts)
  for count in 1..=starts.size + 1 {
    for limit in [1, 2, 3, 34, 99, 999] {
      expect Search(view, count).finish(server, view, limit)
        == (starts.get(starts.size - count) else (0, 0))
    }
  }
}

test "a search finds the model's line in every short text, wherever its steps end" {
  for size in 0..=7 {
    for bits in 0..1 << size {
      text = List.filled_by(size, i => if ((bits >> i) & 1) == 1 { "\n" } else { "x" }).join("")
      expect_models_answers([text])
    }
  }
}

test "a search counts back through generations that are empty, blank or end in mid-line" {
  texts = ["", "\n", "a", "a\r\n\rb\n", "\n\nab"]
  expect_models_answers([])
  expect_models_answers([texts[each(0..5)], texts[each(0..5)], texts[each(0..5)]])
}

test "lines that are written during a search aren't counted" {
  view = View(state_with(["a\nb", "", "c\nd"]), "web", "app")
  later = state_with(["a\nb\nmore\n", "more\n", "c\nd\nmore\n", "more\n"])
  expect Search(view, 1).finish(later, view, 2) == (2, 2)
  expect Search(view, 3).finish(later, view, 2) == (0, 2)
}

test "a search doesn't stop in a copy that's dropped under it" {
  var server = State()
  visit = record_new_files(edit server, [plain_file(), plain_file(6, is_closed: true)])
  _ = server.write(visit, 1, piece_of("a\nb\n"), none)
  _ = server.write(visit, 2, piece_of("c\nlong"), none)
  view = View(server, "web", "app")
  search = Search(view, 1).step(server, view, 2).step(server, view, 2)
  expect (search.first, search.start) == (1, 4)

  _ = server.write(visit, 1, piece_of("a\nb\nmore"), Quota { bytes: 10, generations: 2 })
  server.sweep(9)
  expect search.finish(server, view, 2) == (0, 2)
}
