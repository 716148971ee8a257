// Why a level that was refused a cloud needn't be tried again: more clouds take no answer away.
part of checked

// On a level that was visible, any answer has as many swaps as the key.
proof fn new_clouds_add_the_same(
  puzzle: Puzzle,
  cloudier: Puzzle,
  key: [Swaps],
  other: [Swaps],
  depth: Int,
) {
  require keeps_clouds(puzzle, cloudier), solves(puzzle, key), solves(puzzle, other)
  require 0 <= depth <= key.size
  claim hidden_above(cloudier.levels, other, depth) - hidden_above(puzzle.levels, other, depth)
    == hidden_above(cloudier.levels, key, depth) - hidden_above(puzzle.levels, key, depth)

  if depth > 0 {
    new_clouds_add_the_same(puzzle, cloudier, key, other, depth - 1)
  }
}

proof fn more_clouds_keep_answers(puzzle: Puzzle, cloudier: Puzzle, key: [Swaps]) {
  require keeps_clouds(puzzle, cloudier), solves(puzzle, key), solves(cloudier, key)
  claim every other: List<Swaps> {
    if solves(puzzle, other) { solves(cloudier, other) }
  } by {
    new_clouds_add_the_same(puzzle, cloudier, key, other, key.size)
  }
}

proof fn one_more_cloud_decides(puzzle: Puzzle, next: Puzzle, key: [Swaps], at: Int) {
  require 0 <= at < puzzle.levels.size, next.levels == puzzle.levels.with_item_at(at, :cloud)
  require next.lines == puzzle.lines, solves(next, key)
  claim must_stay_visible(puzzle, key, at) == not is_only_answer(next, key)

  prove keeps_clouds(puzzle, next)
  prove every cloudier: Puzzle {
    if keeps_clouds(puzzle, cloudier)
        and cloudier.levels.get(at) is some(:cloud)
        and solves(cloudier, key) {
      is_only_answer(next, key) or not is_only_answer(cloudier, key)
    }
  } by {
    more_clouds_keep_answers(next, cloudier, key)
  }
}
