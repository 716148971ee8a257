// Invents a braid that's tangled enough to make a good puzzle.
//
// Careful: a printed code depends on each random draw here, on the order of the choices, and on
// which braids are thrown away. Changing any of those would break codes that teachers hold.
import random { Rng }
import ./braid { LineCount, Swaps }
import ./puzzle { order_above }
import ./recipes { LevelCount }

// How often a dull level is drawn again. Printed codes depend on this number.
const max_redraws = 3

// Whether every line is in a swap, and at most one ends up below its own kite. A line stays in its
// place until its first swap, so it's enough that each place is beside one.
pub spec fn tangles(lines: LineCount, key: [Swaps]) -> Bool {
  final_order = order_above(key, key.size)
  every line in 0..lines {
    (any swaps in key {
      braid.has_swap(swaps, line - 1) or braid.has_swap(swaps, line)
    }) and every other in 0..line { final_order[line] != line or final_order[other] != other }
  }
}

// Every size has such braids, and enough of them that a few draws find one.
pub fn tangled_braid(lines: LineCount, levels: LevelCount, edit rng: Rng) -> List<Swaps> {
  claim result.size == levels and tangles(lines, result)
  claim every swaps in result { braid.fits(swaps, lines) and braid.swap_count(swaps) >= 1 }

  choices = braid.all_swaps(lines).filter(swaps => swaps != 0)
  loop {
    var key = List<Swaps>()
    for _ in 0..levels { key.push(next_level(choices, key.last() else 0, edit rng)) }
    if is_tangled(lines, key) { return key }
  }
}

// A swap that undoes the one above it is dull, so it's drawn again. It isn't ruled out, or three
// lines would have only two braids of each length.
fn next_level(choices: [Swaps], above: Swaps, edit rng: Rng) -> Swaps {
  claim choices.has(result)

  for _ in 0..max_redraws {
    swaps = choices[rng.below(choices.size)]
    if (swaps & above) == 0 { return swaps }
  }

  choices[rng.below(choices.size)]
}

// One line may end up below its own kite, since three lines always leave one there after an odd
// number of swaps.
fn is_tangled(lines: LineCount, key: [Swaps]) -> Bool {
  claim if result { tangles(lines, key) }

  var order = braid.first_order
  for at, swaps in key {
    invariant order == order_above(key, at)

    order = braid.swapped(order, swaps)
  }

  places = List.filled_by(lines, place => place)
  places.all(place => key.any(swaps => braid.next_place(place, swaps) != place))
    and places.count(place => order[place] == place) <= 1
}
