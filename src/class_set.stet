// Chooses a puzzle for each pupil in a class, from those that consecutive seeds make.
import ./braid { Swaps }
import ./checked { Checked }
import ./hiding { hides_all }
import ./maker { follows }
import ./puzzle { Puzzle, solves }
import ./recipes { Recipe }

// The search gives up after this many seeds.
pub const max_seeds = 2000

// Without listed levels, it also gives up once this many were short of clouds, since each of those
// has tried hundreds of braids. With them, a seed tries only one, which is often short.
pub const max_short = 20

// The most that --seed accepts. A code with a larger one couldn't remake its sheet.
const largest_seed = 1 << 56

pub type PupilCount = Int where 1 <= it <= 40

pub type Sheet { pub readonly recipe: Recipe, pub readonly made: Checked }
  // Its code alone remakes it.
  claim @made == maker.make(@recipe) and Size.of(@recipe.seed) is not none
  claim follows(@made, @recipe)

pub type ClassSet {
  pub readonly start: Recipe,  // where the search began, which needn't be one of the sheets
  pub readonly swaps: Int,     // how many each sheet hides
  pub readonly sheets: List<Sheet>,
}
  // Every pupil gets the same lines, levels, clouds and total.
  claim every sheet in @sheets { is_as_asked(sheet, @start, @swaps) }
  // No two sheets share a braid.
  claim every at, sheet in @sheets {
    every earlier in 0..at { @sheets[earlier].made.key != sheet.made.key }
  }
  // No two in a row are solved by the same drawing.
  claim every at in 1..@sheets.size {
    defeats_copying(@sheets[at - 1].made.puzzle, @sheets[at].made.puzzle)
  }

spec fn is_as_asked(sheet: Sheet, start: Recipe, swaps: Int) -> Bool {
  sheet.recipe == Recipe { ..start, seed: sheet.recipe.seed }
    and sheet.made.puzzle.cloud_count() == start.clouds.count()
    and (start.clouds is not :on(listed) or hides_all(sheet.made, listed))
    and sheet.made.puzzle.hidden_swaps == swaps
}

// Whether two pupils who both solve their puzzles must have drawn something different.
spec fn defeats_copying(one: Puzzle, other: Puzzle) -> Bool {
  every mine: List<Swaps> {
    every yours: List<Swaps> {
      if solves(one, mine) and solves(other, yours) {
        any at in 0..mine.size { drawn_on(one, mine, at) != drawn_on(other, yours, at) }
      }
    }
  }
}

spec fn drawn_on(puzzle: Puzzle, answer: [Swaps], at: Int) -> Swaps {
  if puzzle.levels.get(at) is some(:cloud) and answer.get(at) is some(swaps) { swaps } else { 0 }
}

// What ended a search before any set was complete.
pub type Limit = seeds_tried | short_of_clouds | last_seed

pub data Incomplete { longest: Int, pupils: PupilCount, limit: Limit }

// Returns the first set to be complete. Without `swaps`, a set is gathered for each total.
pub fn choose(start: Recipe, pupils: PupilCount, swaps: Int?) -> ClassSet {
  require 0 <= start.seed <= largest_seed
  claim if succeeds { result.start == start and result.sheets.size == pupils }
  claim if succeeds { swaps is none or swaps == result.swaps }

  // With listed levels, it gives up only once it has tried 2000 seeds, or all that there are.
  claim if fails and start.clouds is :on(_) {
    every seed in start.seed..start.seed + 2000 {
      Size.of(seed) is none or maker.make(Recipe { ..start, seed }) called
    }
  }

  var by_total = Map<Int, ClassSet>(), longest = 0, short = 0
  for seed in start.seed..start.seed + max_seeds {
    invariant every total, set in by_total { set.start == start and set.swaps == total }

    if seed > largest_seed { fail Incomplete { longest, pupils, limit: :last_seed } }
    recipe = Recipe { ..start, seed }
    made = maker.make(recipe)
    if made.puzzle.cloud_count() < start.clouds.count() {
      short += 1
      if short == max_short and start.clouds is :anywhere(_) {
        fail Incomplete { longest, pupils, limit: :short_of_clouds }
      }

      continue
    }

    total = made.puzzle.hidden_swaps
    if swaps is some(wanted) and total != wanted { continue }
    edit set = by_total.get_or_insert(total, ClassSet { start, swaps: total, sheets: [] })
    set.offer(Sheet { recipe, made })
    if set.sheets.size == pupils { return set }
    longest = max(longest, set.sheets.size)
  }

  fail Incomplete { longest, pupils, limit: :seeds_tried }
}

// Adds a sheet, unless it has the braid of any so far, or could be copied from the last of them.
fn ClassSet.offer(edit self, take sheet: Sheet) {
  proved require is_as_asked(sheet, @start, @swaps)

  if @sheets.any(earlier => earlier.made.key == sheet.made.key) { return }
  if @sheets.last() is some(neighbor) {
    if drawing(neighbor.made) == drawing(sheet.made) { return }

    // Each puzzle has only its key's answer, so it was enough to compare the keys.
    prove defeats_copying(neighbor.made.puzzle, sheet.made.puzzle)
  }

  @sheets.push(sheet)
}

// What a pupil has to draw on each level, which is nothing where it's visible.
fn drawing(made: Checked) -> List<Swaps> {
  List.filled_by(made.key.size, at => if made.puzzle.levels[at] is :cloud {
    made.key[at]
  } else {
    0
  })
}

// The name holds all the options that make the set again.
pub fn ClassSet.name(self) -> Text { "{@start.code()}-{@swaps}-{@sheets.size}" }
