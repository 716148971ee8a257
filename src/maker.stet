// Invents braids, and hides as many of their levels as the teacher wants.
import random { Rng }
import ./braid { LineCount, Swaps }
import ./checked { Checked }

// With more levels than this, a cloud would be printed too small to draw in.
const max_levels = 16

// How many braids to try before settling for fewer clouds.
const max_attempts = 300

pub type LevelCount = Int where 2 <= it <= max_levels
pub type CloudCount = Int where 1 <= it <= max_levels

// The same recipe always makes the same puzzle.
pub data Recipe { lines: LineCount, levels: LevelCount, clouds: CloudCount, seed: Int }

// Returns the first puzzle that has all the recipe's clouds, or else the one that came closest.
pub fn make(recipe: Recipe) -> Checked {
  var rng = random.new(recipe.seed)
  var best = attempt(recipe, edit rng)
  for _ in 1..max_attempts {
    if best.puzzle.cloud_count() == recipe.clouds { break }
    next = attempt(recipe, edit rng)
    if next.puzzle.cloud_count() > best.puzzle.cloud_count() { best = next }
  }

  best
}

// Tries each level of a new braid once, until there are enough clouds. More clouds never take an
// answer away, so a level that had to stay visible needn't be tried again.
fn attempt(recipe: Recipe, edit rng: Rng) -> Checked {
  var checked = Checked.new(recipe.lines, tangled_braid(recipe, edit rng))
  var untried = List.filled_by(recipe.levels, at => at)
  rng.shuffle(edit untried)
  while not untried.is_empty() and checked.puzzle.cloud_count() < recipe.clouds {
    // Clouds that are spread out leave the solver some crossings to follow between them.
    next = untried.find_where(at => not is_beside_cloud(checked, at)) else 0
    checked.try_to_hide(untried.remove(next))
  }

  checked
}

fn is_beside_cloud(checked: Checked, at: Int) -> Bool {
  [at - 1, at + 1].any(beside => checked.puzzle.levels.get(beside) is some(:cloud))
}

// Every size has such braids, and enough of them that a few draws find one.
fn tangled_braid(recipe: Recipe, edit rng: Rng) -> List<Swaps> {
  choices = braid.all_swaps(recipe.lines).filter(swaps => swaps != 0)
  loop {
    var levels = List<Swaps>()
    for _ in 0..recipe.levels {
      levels.push(next_level(choices, levels.last() else 0, edit rng))
    }

    if is_tangled(recipe.lines, levels) { return levels }
  }
}

// A swap that undoes the one above it is dull, so it's drawn again. It isn't ruled out, or three
// lines would have only two braids of each length.
fn next_level(choices: [Swaps], above: Swaps, edit rng: Rng) -> Swaps {
  for _ in 0..3 {
    swaps = choices[rng.below(choices.size)]
    if (swaps & above) == 0 { return swaps }
  }

  choices[rng.below(choices.size)]
}

// Whether every line is in a swap, and at most one ends up below its own kite. Three lines always
// leave one there after an odd number of swaps.
fn is_tangled(lines: LineCount, levels: [Swaps]) -> Bool {
  var order = braid.first_order
  for swaps in levels { order = braid.swapped(order, swaps) }

  places = List.filled_by(lines, place => place)
  places.all(place => levels.any(swaps => braid.next_place(place, swaps) != place))
    and places.count(place => order[place] == place) <= 1
}
