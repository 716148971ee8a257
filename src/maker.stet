// Makes a recipe's puzzle, by inventing braids and putting clouds on them.
//
// Careful: a printed code has to make the same puzzle in every later version. One stream of random
// numbers runs through this file, tangling.stet and hiding.stet, so adding, removing or moving a
// draw would break codes that teachers hold. printed_codes.txt pins some of them.
import random { Rng }
import ./braid { LineCount }
import ./checked { Checked }
import ./hiding { could_hide, hide_anywhere, hide_listed, hides_all, is_cloud, spreads_clouds }
import ./recipes { CloudCount, LevelCount, Recipe }
import ./tangling { tangled_braid, tangles }

// How many braids to try before settling for fewer clouds.
const max_attempts = 300

// Whether a puzzle is of the recipe's size, is well tangled, and has no cloud too many or on a
// level that wasn't listed.
pub spec fn follows(made: Checked, recipe: Recipe) -> Bool {
  made.puzzle.lines == recipe.lines
    and made.puzzle.levels.size == recipe.levels
    and made.puzzle.cloud_count() <= recipe.clouds.count()
    and (every at in 0..recipe.levels { recipe.clouds.may_cover(at) or not is_cloud(made, at) })
    and (every swaps in made.key { braid.swap_count(swaps) >= 1 })
    and tangles(recipe.lines, made.key)
}

// Whether a puzzle has all the recipe's clouds, or else no room for another where it may go.
pub spec fn has_all_clouds_that_fit(made: Checked, recipe: Recipe) -> Bool {
  made.puzzle.cloud_count() == recipe.clouds.count()
    or every at in 0..recipe.levels { not (recipe.clouds.may_cover(at) and could_hide(made, at)) }
}

pub fn make(recipe: Recipe) -> Checked {
  claim follows(result, recipe)
  claim has_all_clouds_that_fit(result, recipe)
  claim result.puzzle.cloud_count() >= 1
  claim if recipe.clouds is :anywhere(_) { spreads_clouds(result) }

  // A puzzle is short of clouds just when a listed level stayed visible.
  claim if recipe.clouds is :on(listed) {
    hides_all(result, listed) == (result.puzzle.cloud_count() == recipe.clouds.count())
  }

  Recipe { lines, levels, clouds, seed } = recipe
  match clouds {
    :anywhere(count) => best_attempt(lines, levels, count, seed)
    :on(listed) => hide_listed(lines, best_attempt(lines, levels, clouds: 1, seed).key, listed)
  }
}

// Whichever levels are listed, and whether or not they fit, the braid is the one for a single
// cloud.
pub proof fn listing_keeps_the_braid(recipe: Recipe) {
  require recipe.clouds is :on(_)
  claim if make(recipe) returns made
      and make(Recipe { ..recipe, clouds: :anywhere(1) }) returns single {
    made.key == single.key
  }
}

// Returns the first puzzle that has all the clouds, or else the one that came closest.
fn best_attempt(lines: LineCount, levels: LevelCount, clouds: CloudCount, seed: Int) -> Checked {
  spec recipe = Recipe { lines, levels, clouds: :anywhere(clouds), seed }
  claim follows(result, recipe)
  claim has_all_clouds_that_fit(result, recipe)
  claim result.puzzle.cloud_count() >= 1
  claim spreads_clouds(result)

  var rng = random.new(seed)
  var best = attempt(lines, levels, clouds, edit rng)
  for _ in 1..max_attempts {
    if best.puzzle.cloud_count() == clouds { break }
    next = attempt(lines, levels, clouds, edit rng)
    if next.puzzle.cloud_count() > best.puzzle.cloud_count() { best = next }
  }

  best
}

fn attempt(lines: LineCount, levels: LevelCount, clouds: CloudCount, edit rng: Rng) -> Checked {
  key = tangled_braid(lines, levels, edit rng)
  hide_anywhere(lines, key, clouds, edit rng)
}
