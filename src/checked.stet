// A puzzle with its only answer. The sheets are made from one of these, and only this module can
// make or change one.
import ./braid { LineCount, Order, Swaps }
import ./puzzle { Puzzle, hidden_above, hide, order_above, solves }
import ./search { is_only_answer }

part checked_proof

pub type Checked { pub readonly puzzle: Puzzle, pub readonly key: List<Swaps> }
  // The key is right.
  claim solves(@puzzle, @key)
  // It swaps no line that isn't drawn, even on a visible level.
  claim every swaps in @key { braid.fits(swaps, @puzzle.lines) }
  // A pupil who finds an answer has found the key's.
  claim every other: List<Swaps> {
    if solves(@puzzle, other) { other == @key }
  }

// Starts with every level visible.
pub fn Checked.new(lines: LineCount, key: [Swaps]) -> Checked {
  require every swaps in key { braid.fits(swaps, lines) }
  claim result.key == key and result.puzzle.lines == lines
  claim result.puzzle.cloud_count() == 0

  Checked { puzzle: hide(lines, key, []), key }
}

// Whether `cloudier` has the same lines and levels, and a cloud wherever `puzzle` has one.
pub spec fn keeps_clouds(puzzle: Puzzle, cloudier: Puzzle) -> Bool {
  cloudier.lines == puzzle.lines
    and cloudier.levels.size == puzzle.levels.size
    and every at, level in puzzle.levels { level is not :cloud or cloudier.levels[at] is :cloud }
}

// Whether hiding this level too would allow a second answer, whatever else was hidden with it.
pub spec fn must_stay_visible(puzzle: Puzzle, key: [Swaps], at: Int) -> Bool {
  every cloudier: Puzzle {
    if keeps_clouds(puzzle, cloudier)
        and cloudier.levels.get(at) is some(:cloud)
        and solves(cloudier, key) {
      not is_only_answer(cloudier, key)
    }
  }
}

// Puts a cloud over a level, unless that would allow a second answer.
pub fn Checked.try_to_hide(edit self, at: Int) {
  require 0 <= at < @key.size
  claim @key == old @key and @puzzle.lines == old @puzzle.lines
  claim if must_stay_visible(old @puzzle, @key, at) {
    @puzzle == old @puzzle
  } else {
    @puzzle.levels == (old @puzzle.levels).with_item_at(at, :cloud)
  }

  var clouds: List<Int> = [at]
  for other, level in @puzzle.levels {
    invariant every one in 0..@key.size {
      clouds.has(one) == (one == at or (one < other and @puzzle.levels[one] is :cloud))
    }

    if level is :cloud { clouds.push(other) }
  }

  cloudier = hide(@puzzle.lines, @key, clouds)
  proof one_more_cloud_decides(@puzzle, cloudier, @key, at)
  if not search.has_second_answer(cloudier, @key) { @puzzle = cloudier }
}

// The orders above and below a lone cloud are both known, and they show what it hides.
pub proof fn first_cloud_always_fits(checked: Checked, at: Int) {
  require 0 <= at < checked.key.size
  claim if checked.puzzle.cloud_count() == 0 {
    not must_stay_visible(checked.puzzle, checked.key, at)
  }

  spec next = hide(checked.puzzle.lines, checked.key, [at])
  prove every other: List<Swaps> {
    if solves(next, other) { other == checked.key }
  } by {
    one_difference_lasts(checked.key, other, at, other.size)
  }
}
