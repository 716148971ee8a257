// A slow solver, written from the spec's words. It shares no code with the search, so keep it so.
import ./puzzle { Puzzle }

// Counts the placements of the stated number of swaps that produce the final order.
pub fn count_answers(puzzle: Puzzle) -> Int {
  count_from(puzzle, 0, List.filled_by(puzzle.lines, line => line), puzzle.hidden_swaps)
}

fn count_from(puzzle: Puzzle, at: Int, row: [Int], swaps_left: Int) -> Int {
  level = puzzle.levels.get(at) else {
    is_delivered = row == puzzle.final_order[..puzzle.lines].map(line => Int(line))
    return if is_delivered and swaps_left == 0 { 1 } else { 0 }
  }

  var answers = 0
  for bits in 0..(1 << (row.size - 1)) {
    if level is :visible(shown) and bits != shown { continue }
    (next, count) = trade(row, bits) else continue
    answers += count_from(
      puzzle,
      at + 1,
      next,
      swaps_left - if level is :cloud { count } else { 0 },
    )
  }

  answers
}

// Returns the new row and how many swaps made it, or none if a line would be in two of them.
fn trade(row: [Int], bits: Int) -> (List<Int>, Int)? {
  var next = copy row, moved = Set<Int>()
  for gap in 0..row.size - 1 {
    if (bits >> gap) % 2 == 0 { continue }
    for line in next[gap..gap + 2] {
      if moved.has(line) { return none }
      moved.add(line)
    }

    next.swap(gap, gap + 1)
  }

  (next, moved.size / 2)
}
