// Why the table in best_scores holds the best evidence that any pairing can have.
part of matching

spec fn as_total(score: Score) -> Total {
  Total { own: score.own, order: score.order, common: score.common }
}

spec fn is_table(
  best: [List<Score>],
  grid: Grid,
  file_count: Int,
  copy_count: Int,
  inquiry: Inquiry,
) -> Bool {
  has_edges(best, file_count, copy_count) and every f in 0..file_count {
    every c in 0..copy_count { is_worked_out(best, grid, inquiry, f, c) }
  }
}

// With no files or no copies left, there's nothing to score.
spec fn has_edges(best: [List<Score>], file_count: Int, copy_count: Int) -> Bool {
  0 <= file_count
    and 0 <= copy_count
    and best.size == file_count + 1
    and every f in 0..=file_count {
      best[f].size == copy_count + 1 and best[f][copy_count] == Score {}
    }
    and every c in 0..=copy_count { best[file_count][c] == Score {} }
}

// A cell has the best of skipping its file, skipping its copy and pairing the two.
spec fn is_worked_out(best: [List<Score>], grid: Grid, inquiry: Inquiry, f: Size, c: Size) -> Bool {
  if not (f + 1 < best.size and c + 1 < best[f].size and c + 1 < best[f + 1].size) { return false }
  cell = as_total(best[f][c])
  skip_file = Total { ..as_total(best[f + 1][c]), order: best[f + 1][c].order - 1 }
  skip_copy = as_total(best[f][c + 1])
  rest = best[f + 1][c + 1]
  paired = match grid.get((f, c)) {
    some(pair) => Total {
      own: rest.own + own_bytes(pair, inquiry),
      order: rest.order,
      common: rest.common + common_half_bytes(pair, inquiry),
    }
    none => skip_copy
  }

  is_at_least(cell, skip_file)
    and is_at_least(cell, skip_copy)
    and is_at_least(cell, paired)
    and (cell == skip_file or cell == skip_copy or cell == paired)
}

proof fn nothing_beats_the_table(
  best: [List<Score>],
  grid: Grid,
  file_count: Size,
  copy_count: Size,
  inquiry: Inquiry,
  pairs: [Lookalike],
  f: Size,
  c: Size,
) {
  require is_table(best, grid, file_count, copy_count, inquiry), f <= file_count, c <= copy_count
  require is_in_order(pairs)
  require every pair in pairs {
    f <= pair.file < file_count
      and c <= pair.generation < copy_count
      and identical(grid.get((pair.file, pair.generation)), some(pair))
  }

  // The files before f don't count as late.
  spec whole = total(pairs, inquiry)
  claim is_at_least(as_total(best[f][c]), Total {
    ..whole,
    order: if pairs.is_empty() { 0 } else { whole.order + f },
  })

  decreases file_count - f + copy_count - c

  if f == file_count or c == copy_count { return }

  prove is_worked_out(best, grid, inquiry, f, c)
  if pairs.is_empty() or pairs[0].generation > c {
    nothing_beats_the_table(best, grid, file_count, copy_count, inquiry, pairs, f, c + 1)
  } else if pairs[0].file > f {
    nothing_beats_the_table(best, grid, file_count, copy_count, inquiry, pairs, f + 1, c)
  } else {
    nothing_beats_the_table(best, grid, file_count, copy_count, inquiry, pairs[1..], f + 1, c + 1)
  }
}
