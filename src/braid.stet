// Lines that trade places with their neighbors, level by level.
//
// Places are numbered from 0 at the left. Gap n lies between places n and n + 1.

// More lines than this wouldn't have colors that can be told apart, or room across a page.
pub const max_lines = 8

pub type LineCount = Int where 3 <= it <= max_lines

// A line is known by the place of its kite, at the top.
pub type Line = u8 where it < max_lines

// The line in each place. In a braid with fewer lines, the spare ones on the right never move.
pub type Order = [Line; max_lines]

pub const first_order: Order = [0, 1, 2, 3, 4, 5, 6, 7]

// The swaps of one level, as a bit for each gap. Two gaps side by side would share a line.
pub type Swaps = u8 where it < 128 and (it & (it >> 1)) == 0

pub fn has_swap(swaps: Swaps, gap: Int) -> Bool {
  0 <= gap < max_lines - 1 and ((swaps >> gap) & 1) == 1
}

// A line takes part in at most one swap per level.
claim every swaps: Swaps {
  every place in 0..max_lines { not (has_swap(swaps, place - 1) and has_swap(swaps, place)) }
}

pub fn swap_count(swaps: Swaps) -> Int {
  claim 0 <= result <= max_lines / 2
  claim result == [0, 1, 2, 3, 4, 5, 6].count(gap => has_swap(swaps, gap))

  Int(swaps.count_ones())
}

// Whether these swaps move only the first `lines` lines.
pub fn fits(swaps: Swaps, lines: LineCount) -> Bool {
  claim result == every gap in lines - 1..max_lines { not has_swap(swaps, gap) }

  (swaps >> (lines - 1)) == 0
}

// Lists all that can happen on one level, including nothing.
pub fn all_swaps(lines: LineCount) -> List<Swaps> {
  claim every swaps: Swaps { result.has(swaps) == fits(swaps, lines) }

  var found = List<Swaps>()
  for bits in 0..128 {
    if Swaps.of(bits) is some(swaps) and fits(swaps, lines) { found.push(swaps) }
  }

  found
}

// Returns the place that a line moves to as it crosses a level, whether downward or upward.
pub fn next_place(place: Int, swaps: Swaps) -> Int {
  require 0 <= place < max_lines
  claim 0 <= result < max_lines

  if has_swap(swaps, place) {
    place + 1
  } else if has_swap(swaps, place - 1) {
    place - 1
  } else {
    place
  }
}

// Returns the order on the other side of a level.
pub fn swapped(order: Order, swaps: Swaps) -> Order {
  claim every place in 0..max_lines { result[place] == order[next_place(place, swaps)] }

  // The two lines beside a swap trade places, and no other line moves.
  claim every gap in 0..max_lines - 1 {
    if has_swap(swaps, gap) {
      result[gap] == order[gap + 1] and result[gap + 1] == order[gap]
    }
  }

  claim every place in 0..max_lines {
    has_swap(swaps, place - 1) or has_swap(swaps, place) or result[place] == order[place]
  }

  var next = order
  for place in 0..max_lines { next[place] = order[next_place(place, swaps)] }
  next
}

// Crossing a level twice undoes it, which is what lets a search climb up from the final order.
pub proof fn crossing_twice_undoes(order: Order, swaps: Swaps) {
  claim swapped(swapped(order, swaps), swaps) == order
}
