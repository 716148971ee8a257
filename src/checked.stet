// A puzzle with its only answer. The sheets are made from one of these, and only this module can
// make or change one.
import ./braid { LineCount, Swaps }
import ./puzzle { Puzzle, hide, solves }
import ./search

pub type Checked { pub readonly puzzle: Puzzle, pub readonly key: List<Swaps> }
  // The key is right.
  claim solves(@puzzle, @key)
  // A pupil who finds an answer has found the key's.
  claim every other: List<Swaps> {
    if solves(@puzzle, other) { other == @key }
  }

// Starts with every level visible.
pub fn Checked.new(lines: LineCount, key: [Swaps]) -> Checked {
  require every swaps in key { braid.fits(swaps, lines) }
  claim result.key == key

  Checked { puzzle: hide(lines, key, []), key }
}

// Puts a cloud over a level, unless that would allow a second answer.
pub fn Checked.try_to_hide(edit self, at: Int) {
  require 0 <= at < @key.size
  claim @key == old @key

  var clouds: List<Int> = [at]
  for other, level in @puzzle.levels {
    if level is :cloud { clouds.push(other) }
  }

  cloudier = hide(@puzzle.lines, @key, clouds)
  if not search.has_second_answer(cloudier, @key) { @puzzle = cloudier }
}
