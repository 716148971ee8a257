// Looks for a second answer to a puzzle, by working from both ends.
//
// One search goes down from the kites, and the other up from the owners, each trying all that a
// cloud could hide. Where they meet, two halves make an answer if they put the lines in the same
// order and their swaps add up to the total. So each search only has to cross half of the clouds.
import ./braid { Order, Swaps }
import ./puzzle { Level, Puzzle, allows, hidden_above, order_above, solves }

part search_proof, search_soundness

// All that matters about one way of getting from an end of the puzzle to some level.
data Trail {
  order: Order,
  hidden_swaps: Int,  // how many it has put behind clouds
  has_strayed: Bool,  // whether it has differed from the key
}

// Whether any placement but `key` solves the puzzle.
pub fn has_second_answer(puzzle: Puzzle, key: [Swaps]) -> Bool {
  proved require solves(puzzle, key)
  claim result == not is_only_answer(puzzle, key)

  var from_top = start_at(braid.first_order), top = 0
  var from_bottom = start_at(puzzle.final_order), bottom = key.size
  proof starts_are_real(from_top, from_bottom, puzzle, key)
  while top < bottom {
    invariant 0 <= top <= bottom <= key.size
    invariant covers_top(from_top, puzzle, key, top)
    invariant covers_bottom(from_bottom, puzzle, key, bottom)
    invariant every trail in from_top { is_real_above(trail, puzzle, key, top) }
    invariant every trail in from_bottom { is_real_below(trail, puzzle, key, bottom) }

    // Advancing the smaller side keeps the two about equal, wherever the clouds are.
    if from_top.size <= from_bottom.size {
      spec before = from_top
      from_top = cross(from_top, puzzle, top, key[top])
      proof top_advances(before, from_top, puzzle, key, top)
      proof top_stays_real(before, from_top, puzzle, key, top)
      top += 1
    } else {
      bottom -= 1
      spec before = from_bottom
      from_bottom = cross(from_bottom, puzzle, bottom, key[bottom])
      proof bottom_advances(before, from_bottom, puzzle, key, bottom)
      proof bottom_stays_real(before, from_bottom, puzzle, key, bottom)
    }
  }

  proof second_answers_join(from_top, from_bottom, puzzle, key, top)
  proof joins_are_second_answers(from_top, from_bottom, puzzle, key, top)
  can_join(from_top, from_bottom, puzzle.hidden_swaps)
}

pub spec fn is_only_answer(puzzle: Puzzle, key: [Swaps]) -> Bool {
  every other: List<Swaps> {
    if solves(puzzle, other) { other == key }
  }
}

fn start_at(order: Order) -> Set<Trail> {
  Set.of([Trail { order, hidden_swaps: 0, has_strayed: false }])
}

// Takes each trail across a level in every way that the level allows. This works in either
// direction, since a level undoes itself.
fn cross(trails: Set<Trail>, puzzle: Puzzle, at: Int, key_swaps: Swaps) -> Set<Trail> {
  require 0 <= at < puzzle.levels.size
  claim every trail in trails {
    has_all_steps(result, trail, puzzle, puzzle.levels[at], key_swaps)
  }

  claim every next in result {
    comes_from(next, trails, puzzle, puzzle.levels[at], key_swaps)
  }

  level = puzzle.levels[at]
  choices: List<Swaps> = match level {
    :visible(swaps) => [swaps]
    :cloud => braid.all_swaps(puzzle.lines)
  }

  var crossed = Set<Trail>()
  for trail in trails {
    invariant every done in trails {
      _rest.has(done) or has_all_steps(crossed, done, puzzle, level, key_swaps)
    }

    invariant every next in crossed { comes_from(next, trails, puzzle, level, key_swaps) }

    spec before = crossed
    for tried, swaps in choices {
      invariant every next in crossed { comes_from(next, trails, puzzle, level, key_swaps) }
      invariant every kept in before { crossed.has(kept) }
      invariant every done in choices[..tried] {
        has_step(crossed, trail, puzzle, level, key_swaps, done)
      }

      hidden_swaps = trail.hidden_swaps + if level is :cloud { braid.swap_count(swaps) } else { 0 }
      if hidden_swaps > puzzle.hidden_swaps { continue }
      has_strayed = trail.has_strayed or swaps != key_swaps
      onward = Trail { order: braid.swapped(trail.order, swaps), hidden_swaps, has_strayed }
      prove allows(level, puzzle.lines, swaps) and is_step(trail, onward, level, key_swaps, swaps)
      prove comes_from(onward, trails, puzzle, level, key_swaps)
      crossed.add(onward)
    }
  }

  crossed
}

// Whether a trail from each end can be joined into an answer that isn't the key.
fn can_join(from_top: Set<Trail>, from_bottom: Set<Trail>, total: Int) -> Bool {
  claim result == any upper in from_top { joins(upper, from_bottom, total) }

  for upper in from_top {
    rest = Trail { order: upper.order, hidden_swaps: total - upper.hidden_swaps, has_strayed: true }
    if from_bottom.has(rest) { return true }
    if upper.has_strayed and from_bottom.has(Trail { ..rest, has_strayed: false }) { return true }
  }

  false
}
