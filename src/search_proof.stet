// Why the search misses no answer: each side always holds the trail that any answer would leave.
part of search

spec fn has_trail(trails: Set<Trail>, order: Order, hidden_swaps: Int, has_strayed: Bool) -> Bool {
  Int.min_value() <= hidden_swaps <= Int.max_value()
    and trails.has(Trail { order, hidden_swaps, has_strayed })
}

spec fn differs(key: [Swaps], other: [Swaps], from: Int, to: Int) -> Bool {
  any at in from..to { key.get(at) != other.get(at) }
}

// Every answer's way down to this depth is among the trails.
spec fn covers_top(trails: Set<Trail>, puzzle: Puzzle, key: [Swaps], depth: Int) -> Bool {
  every other: List<Swaps> {
    if solves(puzzle, other) {
      has_trail(
        trails,
        order_above(other, depth),
        hidden_above(puzzle.levels, other, depth),
        differs(key, other, 0, depth),
      )
    }
  }
}

// Every answer's way up to this depth is among the trails.
spec fn covers_bottom(trails: Set<Trail>, puzzle: Puzzle, key: [Swaps], depth: Int) -> Bool {
  every other: List<Swaps> {
    if solves(puzzle, other) {
      has_trail(
        trails,
        order_above(other, depth),
        puzzle.hidden_swaps - hidden_above(puzzle.levels, other, depth),
        differs(key, other, depth, key.size),
      )
    }
  }
}

// The trail has been taken across the level by these swaps, unless they'd exceed the total.
spec fn has_step(
  crossed: Set<Trail>,
  trail: Trail,
  puzzle: Puzzle,
  level: Level,
  key_swaps: Swaps,
  swaps: Swaps,
) -> Bool {
  hidden_swaps = trail.hidden_swaps + if level is :cloud { braid.swap_count(swaps) } else { 0 }
  hidden_swaps > puzzle.hidden_swaps
    or has_trail(
      crossed,
      braid.swapped(trail.order, swaps),
      hidden_swaps,
      trail.has_strayed or swaps != key_swaps,
    )
}

spec fn has_all_steps(
  crossed: Set<Trail>,
  trail: Trail,
  puzzle: Puzzle,
  level: Level,
  key_swaps: Swaps,
) -> Bool {
  every swaps: Swaps {
    if allows(level, puzzle.lines, swaps) {
      has_step(crossed, trail, puzzle, level, key_swaps, swaps)
    }
  }
}

spec fn joins(upper: Trail, from_bottom: Set<Trail>, total: Int) -> Bool {
  has_trail(from_bottom, upper.order, total - upper.hidden_swaps, true)
    or (upper.has_strayed
      and has_trail(from_bottom, upper.order, total - upper.hidden_swaps, false))
}

// This is why a trail that exceeds the total can be dropped.
proof fn hidden_only_grows(levels: [Level], placement: [Swaps], depth: Int, deeper: Int) {
  require 0 <= depth <= deeper <= placement.size, placement.size == levels.size
  claim hidden_above(levels, placement, depth) <= hidden_above(levels, placement, deeper)
}

proof fn top_advances(
  trails: Set<Trail>,
  crossed: Set<Trail>,
  puzzle: Puzzle,
  key: [Swaps],
  at: Int,
) {
  require key.size == puzzle.levels.size, 0 <= at < key.size, covers_top(trails, puzzle, key, at)
  require every trail in trails {
    has_all_steps(crossed, trail, puzzle, puzzle.levels[at], key[at])
  }

  claim covers_top(crossed, puzzle, key, at + 1)

  prove every other: List<Swaps> {
    if solves(puzzle, other) {
      has_trail(
        crossed,
        order_above(other, at + 1),
        hidden_above(puzzle.levels, other, at + 1),
        differs(key, other, 0, at + 1),
      )
    }
  } by {
    hidden_only_grows(puzzle.levels, other, at + 1, other.size)
    spec trail = Trail {
      order: order_above(other, at),
      hidden_swaps: hidden_above(puzzle.levels, other, at),
      has_strayed: differs(key, other, 0, at),
    }

    prove has_step(crossed, trail, puzzle, puzzle.levels[at], key[at], other[at])
  }
}

proof fn bottom_advances(
  trails: Set<Trail>,
  crossed: Set<Trail>,
  puzzle: Puzzle,
  key: [Swaps],
  at: Int,
) {
  require key.size == puzzle.levels.size,
    0 <= at < key.size,
    covers_bottom(trails, puzzle, key, at + 1)
  require every trail in trails {
    has_all_steps(crossed, trail, puzzle, puzzle.levels[at], key[at])
  }

  claim covers_bottom(crossed, puzzle, key, at)

  prove every other: List<Swaps> {
    if solves(puzzle, other) {
      has_trail(
        crossed,
        order_above(other, at),
        puzzle.hidden_swaps - hidden_above(puzzle.levels, other, at),
        differs(key, other, at, key.size),
      )
    }
  } by {
    braid.crossing_twice_undoes(order_above(other, at), other[at])
    spec trail = Trail {
      order: order_above(other, at + 1),
      hidden_swaps: puzzle.hidden_swaps - hidden_above(puzzle.levels, other, at + 1),
      has_strayed: differs(key, other, at + 1, key.size),
    }

    prove has_step(crossed, trail, puzzle, puzzle.levels[at], key[at], other[at])
  }
}

// A second answer differs from the key above or below this depth, so one of its halves has strayed.
proof fn second_answers_join(
  from_top: Set<Trail>,
  from_bottom: Set<Trail>,
  puzzle: Puzzle,
  key: [Swaps],
  depth: Int,
) {
  require key.size == puzzle.levels.size, 0 <= depth <= key.size
  require covers_top(from_top, puzzle, key, depth), covers_bottom(from_bottom, puzzle, key, depth)
  claim is_only_answer(puzzle, key)
    or any upper in from_top { joins(upper, from_bottom, puzzle.hidden_swaps) }
}
