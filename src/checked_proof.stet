// Which levels can be hidden: more clouds take no answer away, and a single cloud adds none.
part of checked

// On a level that was visible, any answer has as many swaps as the key.
proof fn new_clouds_add_the_same(
  puzzle: Puzzle,
  cloudier: Puzzle,
  key: [Swaps],
  other: [Swaps],
  depth: Int,
) {
  require keeps_clouds(puzzle, cloudier), solves(puzzle, key), solves(puzzle, other)
  require 0 <= depth <= key.size
  claim hidden_above(cloudier.levels, other, depth) - hidden_above(puzzle.levels, other, depth)
    == hidden_above(cloudier.levels, key, depth) - hidden_above(puzzle.levels, key, depth)

  if depth > 0 {
    new_clouds_add_the_same(puzzle, cloudier, key, other, depth - 1)
  }
}

proof fn more_clouds_keep_answers(puzzle: Puzzle, cloudier: Puzzle, key: [Swaps]) {
  require keeps_clouds(puzzle, cloudier), solves(puzzle, key), solves(cloudier, key)
  claim every other: List<Swaps> {
    if solves(puzzle, other) { solves(cloudier, other) }
  } by {
    new_clouds_add_the_same(puzzle, cloudier, key, other, key.size)
  }
}

proof fn one_more_cloud_decides(puzzle: Puzzle, next: Puzzle, key: [Swaps], at: Int) {
  require 0 <= at < puzzle.levels.size, next.levels == puzzle.levels.with_item_at(at, :cloud)
  require next.lines == puzzle.lines, solves(next, key)
  claim must_stay_visible(puzzle, key, at) == not is_only_answer(next, key)

  prove every cloudier: Puzzle {
    if keeps_clouds(puzzle, cloudier)
        and cloudier.levels.get(at) is some(:cloud)
        and solves(cloudier, key) {
      is_only_answer(next, key) or not is_only_answer(cloudier, key)
    }
  } by {
    more_clouds_keep_answers(next, cloudier, key)
  }
}

spec fn has_no_line_twice(order: Order) -> Bool {
  every place in 0..braid.max_lines {
    every other in 0..braid.max_lines { place == other or order[place] != order[other] }
  }
}

proof fn no_line_is_doubled(placement: [Swaps], depth: Int) {
  claim has_no_line_twice(order_above(placement, depth))

  if depth > 0 { no_line_is_doubled(placement, depth - 1) }
}

// The orders on the two sides of a level show what its swaps are.
proof fn orders_show_swaps(order: Order, one: Swaps, other: Swaps) {
  require has_no_line_twice(order)
  claim if braid.swapped(order, one) == braid.swapped(order, other) { one == other }
}

// Two placements that differ on just one level keep the same order down to it, and never after it.
proof fn one_difference_lasts(key: [Swaps], other: [Swaps], at: Int, depth: Int) {
  require key.size == other.size, 0 <= at < key.size, 0 <= depth <= key.size
  require every level in 0..key.size { level == at or key[level] == other[level] }
  claim (order_above(key, depth) == order_above(other, depth))
    == (depth <= at or key[at] == other[at])

  if depth > 0 {
    one_difference_lasts(key, other, at, depth - 1)
    no_line_is_doubled(key, at)
    orders_show_swaps(order_above(key, at), key[at], other[at])
    braid.crossing_twice_undoes(order_above(key, depth - 1), key[depth - 1])
  }
}
