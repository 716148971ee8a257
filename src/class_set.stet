// Chooses a puzzle for each pupil in a class, from those that consecutive seeds make.
import ./braid { Swaps }
import ./checked { Checked }
import ./maker { Recipe }

// The search gives up after this many seeds, or once this many were short of clouds.
pub const max_seeds = 2000
pub const max_short = 20

// The most that --seed accepts. A code with a larger one couldn't remake its sheet.
const largest_seed = 1 << 56

pub type PupilCount = Int where 1 <= it <= 40

pub data Sheet { recipe: Recipe, made: Checked }

pub type ClassSet {
  pub readonly start: Recipe,  // where the search began, which needn't be one of the sheets
  pub readonly swaps: Int,     // how many each sheet hides
  pub readonly sheets: List<Sheet>,
}

// What ended a search before any set was complete.
pub type Limit = seeds_tried | short_of_clouds | last_seed

pub data Incomplete { longest: Int, pupils: PupilCount, limit: Limit }

// Returns the first set to be complete. Without `swaps`, a set is gathered for each total.
pub fn choose(start: Recipe, pupils: PupilCount, swaps: Int?) -> ClassSet {
  require 0 <= start.seed <= largest_seed

  var by_total = Map<Int, ClassSet>(), longest = 0, short = 0
  for seed in start.seed..start.seed + max_seeds {
    if seed > largest_seed { fail Incomplete { longest, pupils, limit: :last_seed } }
    recipe = Recipe { ..start, seed }
    made = maker.make(recipe)
    if made.puzzle.cloud_count() < start.clouds {
      short += 1
      if short == max_short { fail Incomplete { longest, pupils, limit: :short_of_clouds } }
      continue
    }

    total = made.puzzle.hidden_swaps
    if swaps is some(wanted) and total != wanted { continue }
    edit set = by_total.get_or_insert(total, ClassSet { start, swaps: total, sheets: [] })
    if set.would_repeat(made) { continue }
    set.sheets.push(Sheet { recipe, made })
    if set.sheets.size == pupils { return set }
    longest = max(longest, set.sheets.size)
  }

  fail Incomplete { longest, pupils, limit: :seeds_tried }
}

// Whether a puzzle has the braid of any sheet so far, or could be copied from the last of them.
fn ClassSet.would_repeat(self, made: Checked) -> Bool {
  @sheets.any(sheet => sheet.made.key == made.key)
    or (@sheets.last() is some(neighbor) and drawing(neighbor.made) == drawing(made))
}

// What a pupil has to draw on each level, which is nothing where it's visible.
fn drawing(made: Checked) -> List<Swaps> {
  List.filled_by(made.key.size, at => if made.puzzle.levels[at] is :cloud {
    made.key[at]
  } else {
    0
  })
}

// The name holds all the options that make the set again.
pub fn ClassSet.name(self) -> Text { "{@start.code()}-{@swaps}-{@sheets.size}" }
