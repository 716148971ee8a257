// What the solver is told, and what counts as an answer.
//
// A placement lists the swaps on every level from the top, whether the level is visible or not.
import ./braid { LineCount, Order, Swaps }

// A cloud holds nothing, so code that only has a Puzzle can't give the answer away.
pub type Level = visible(Swaps) | cloud

pub data Puzzle {
  lines: LineCount,
  levels: List<Level>,
  hidden_swaps: Int,  // the total behind all the clouds
  final_order: Order,
}

// Whether a placement is an answer to the puzzle.
pub spec fn solves(puzzle: Puzzle, placement: [Swaps]) -> Bool {
  placement.size == puzzle.levels.size
    and (every at in 0..placement.size { allows(puzzle.levels[at], puzzle.lines, placement[at]) })
    and hidden_above(puzzle.levels, placement, placement.size) == puzzle.hidden_swaps
    and order_above(placement, placement.size) == puzzle.final_order
}

pub spec fn allows(level: Level, lines: LineCount, swaps: Swaps) -> Bool {
  match level {
    :visible(shown) => swaps == shown
    :cloud => braid.fits(swaps, lines)
  }
}

// The order of the lines once they've crossed the first `depth` levels.
pub spec fn order_above(placement: [Swaps], depth: Int) -> Order {
  if not 0 < depth <= placement.size { return braid.first_order }
  braid.swapped(order_above(placement, depth - 1), placement[depth - 1])
}

// How many swaps a placement puts behind the clouds of the first `depth` levels.
pub spec fn hidden_above(levels: [Level], placement: [Swaps], depth: Int) -> Int {
  claim result >= 0

  if not 0 < depth <= min(levels.size, placement.size) { return 0 }
  here = if levels[depth - 1] is :cloud { braid.swap_count(placement[depth - 1]) } else { 0 }
  hidden_above(levels, placement, depth - 1) + here
}

// Returns the puzzle that's left when clouds cover these levels of a braid, counting from 0.
pub fn hide(lines: LineCount, key: [Swaps], clouds: [Int]) -> Puzzle {
  require every swaps in key { braid.fits(swaps, lines) }
  claim solves(result, key) and result.lines == lines
  claim every at, level in result.levels { (level is :cloud) == clouds.has(at) }

  levels =
    List.filled_by(key.size, at => if clouds.has(at) { Level.cloud } else { :visible(key[at]) })
  var hidden_swaps = 0, order = braid.first_order
  for at, swaps in key {
    invariant hidden_swaps == hidden_above(levels, key, at) and order == order_above(key, at)

    if levels[at] is :cloud { hidden_swaps += braid.swap_count(swaps) }
    order = braid.swapped(order, swaps)
  }

  Puzzle { lines, levels, hidden_swaps, final_order: order }
}

pub fn Puzzle.cloud_count(self) -> Int {
  // The maker and its claims both count with this, so a slip here wouldn't show in them.
  claim result == @levels.size - @levels.count(level => level is :visible(_))

  @levels.count(level => level is :cloud)
}
