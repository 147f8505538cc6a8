// Compares the search with a slow model, which lists every line of the log from its beginning.
import sha256
import ./evidence { File, Piece }

// Returns a State whose one log has a generation for each text.
fn state_with(texts: [Str]) -> State {
  var server = State()
  visit = server.begin_visit("web", "app", server.visit_count)
  files = texts.map(_ => File { name: "a", length: 0, is_closed: false, samples: [] })
  for index, resumption in server.record_files(visit, files, [], none) {
    piece = Piece { start: 0, bytes: copy texts[index].bytes, seam: sha256.sha256("") }
    _ = server.write(visit, resumption.number, piece, none)
  }

  server
}

// Returns where each line begins, as its text's position and an offset.
fn list_lines(texts: [Str]) -> List<(Int, Int)> {
  var starts = List<(Int, Int)>()
  for position, text in texts {
    var offset = 0
    for line in text.split('\n') {
      if offset < text.size { starts.push((position, offset)) }
      offset += line.size + 1
    }
  }

  starts
}

fn expect_models_answers(texts: [Str]) {
  server = state_with(texts)
  listing = server.generation_order("web", "app")
  starts = list_lines(texts)
  for count in 1..=starts.size + 1 {
    for limit in [1, 2, 3, 99] {
      var search = Search(listing, count)
      while not search.is_done() { search = search.step(server, listing, limit) }
      expect (search.first, search.start) == (starts.get(starts.size - count) else (0, 0))
    }
  }
}

test "finds the model's line in every short text, wherever the steps end" {
  for size in 0..=7 {
    for bits in 0..1 << size {
      text = List.filled_by(size, i => if ((bits >> i) & 1) == 1 { "\n" } else { "x" }).join("")
      expect_models_answers([text])
    }
  }
}

test "counts back through generations that are empty, blank or end in the middle of a line" {
  texts = ["", "\n", "a", "a\r\n\rb\n", "\n\nab"]
  expect_models_answers([])
  expect_models_answers([texts[each(0..5)], texts[each(0..5)], texts[each(0..5)]])
}
