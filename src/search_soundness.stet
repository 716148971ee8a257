// Why the search invents no answer: every trail on either side is left by some real placement.
part of search

// Whether these swaps take `trail` across the level to `next`.
spec fn is_step(trail: Trail, next: Trail, level: Level, key_swaps: Swaps, swaps: Swaps) -> Bool {
  hidden_here = if level is :cloud { braid.swap_count(swaps) } else { 0 }
  next.order == braid.swapped(trail.order, swaps)
    and next.hidden_swaps == trail.hidden_swaps + hidden_here
    and next.has_strayed == (trail.has_strayed or swaps != key_swaps)
}

spec fn comes_from(
  next: Trail,
  trails: Set<Trail>,
  puzzle: Puzzle,
  level: Level,
  key_swaps: Swaps,
) -> Bool {
  any trail in trails {
    any swaps: Swaps {
      allows(level, puzzle.lines, swaps) and is_step(trail, next, level, key_swaps, swaps)
    }
  }
}

// Whether every level allows the placement, though it may end in the wrong order or total.
spec fn is_allowed(puzzle: Puzzle, placement: [Swaps]) -> Bool {
  placement.size == puzzle.levels.size
    and every at in 0..placement.size { allows(puzzle.levels[at], puzzle.lines, placement[at]) }
}

// Whether the placement leaves this trail on its way down to this depth.
spec fn leaves(placement: [Swaps], trail: Trail, puzzle: Puzzle, key: [Swaps], depth: Int) -> Bool {
  is_allowed(puzzle, placement)
    and order_above(placement, depth) == trail.order
    and hidden_above(puzzle.levels, placement, depth) == trail.hidden_swaps
    and (differs(key, placement, 0, depth) or not trail.has_strayed)
}

// Whether the placement's way down to this depth joins a trail from below, and either has strayed.
spec fn meets(placement: [Swaps], lower: Trail, puzzle: Puzzle, key: [Swaps], depth: Int) -> Bool {
  is_allowed(puzzle, placement)
    and order_above(placement, depth) == lower.order
    and hidden_above(puzzle.levels, placement, depth) + lower.hidden_swaps == puzzle.hidden_swaps
    and (differs(key, placement, 0, depth) or lower.has_strayed)
}

spec fn is_real_above(trail: Trail, puzzle: Puzzle, key: [Swaps], depth: Int) -> Bool {
  any placement: List<Swaps> { leaves(placement, trail, puzzle, key, depth) }
}

// A placement that meets this trail can be carried on down it, to a second answer.
spec fn is_real_below(trail: Trail, puzzle: Puzzle, key: [Swaps], depth: Int) -> Bool {
  every placement: List<Swaps> {
    if meets(placement, trail, puzzle, key, depth) { not is_only_answer(puzzle, key) }
  }
}

// This is why a placement can be built up a level at a time.
proof fn lower_levels_are_ignored(levels: [Level], one: [Swaps], other: [Swaps], depth: Int) {
  require one.size == other.size, 0 <= depth <= one.size
  require every at in 0..depth { one[at] == other[at] }
  claim order_above(one, depth) == order_above(other, depth)
  claim hidden_above(levels, one, depth) == hidden_above(levels, other, depth)

  if depth > 0 { lower_levels_are_ignored(levels, one, other, depth - 1) }
}

proof fn starts_are_real(
  from_top: Set<Trail>,
  from_bottom: Set<Trail>,
  puzzle: Puzzle,
  key: [Swaps],
) {
  require solves(puzzle, key)
  require from_top == start_at(braid.first_order), from_bottom == start_at(puzzle.final_order)
  claim every trail in from_top { leaves(key, trail, puzzle, key, 0) }
  claim every trail in from_bottom { is_real_below(trail, puzzle, key, key.size) }
}

proof fn top_stays_real(
  trails: Set<Trail>,
  crossed: Set<Trail>,
  puzzle: Puzzle,
  key: [Swaps],
  at: Int,
) {
  require key.size == puzzle.levels.size, 0 <= at < key.size
  require every trail in trails { is_real_above(trail, puzzle, key, at) }
  require every next in crossed { comes_from(next, trails, puzzle, puzzle.levels[at], key[at]) }
  claim every next in crossed { is_real_above(next, puzzle, key, at + 1) }

  prove every trail: Trail, next: Trail, swaps: Swaps, placement: List<Swaps> {
    if allows(puzzle.levels[at], puzzle.lines, swaps)
        and is_step(trail, next, puzzle.levels[at], key[at], swaps)
        and leaves(placement, trail, puzzle, key, at) {
      is_real_above(next, puzzle, key, at + 1)
    }
  } by {
    spec longer = placement.with_item_at(at, swaps)

    // It still leaves `trail` above this level, and so it leaves `next` below it.
    lower_levels_are_ignored(puzzle.levels, placement, longer, at)
    prove leaves(longer, next, puzzle, key, at + 1)
  }
}

proof fn bottom_stays_real(
  trails: Set<Trail>,
  crossed: Set<Trail>,
  puzzle: Puzzle,
  key: [Swaps],
  at: Int,
) {
  require key.size == puzzle.levels.size, 0 <= at < key.size
  require every trail in trails { is_real_below(trail, puzzle, key, at + 1) }
  require every next in crossed { comes_from(next, trails, puzzle, puzzle.levels[at], key[at]) }
  claim every next in crossed { is_real_below(next, puzzle, key, at) }

  prove every trail: Trail, next: Trail, swaps: Swaps, placement: List<Swaps> {
    if allows(puzzle.levels[at], puzzle.lines, swaps)
        and is_step(trail, next, puzzle.levels[at], key[at], swaps)
        and is_real_below(trail, puzzle, key, at + 1)
        and meets(placement, next, puzzle, key, at) {
      not is_only_answer(puzzle, key)
    }
  } by {
    spec longer = placement.with_item_at(at, swaps)

    // It still meets `next` above this level.
    lower_levels_are_ignored(puzzle.levels, placement, longer, at)

    // The swaps that led up from `trail` also lead back down to it.
    braid.crossing_twice_undoes(trail.order, swaps)
    prove meets(longer, trail, puzzle, key, at + 1)
  }
}

proof fn joins_are_second_answers(
  from_top: Set<Trail>,
  from_bottom: Set<Trail>,
  puzzle: Puzzle,
  key: [Swaps],
  depth: Int,
) {
  require every trail in from_top { is_real_above(trail, puzzle, key, depth) }
  require every trail in from_bottom { is_real_below(trail, puzzle, key, depth) }
  claim every upper in from_top {
    if joins(upper, from_bottom, puzzle.hidden_swaps) { not is_only_answer(puzzle, key) }
  }
}
