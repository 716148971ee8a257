// Invents braids, and hides as many of their levels as the teacher wants.
import random { Rng }
import ./braid { LineCount, Swaps }
import ./checked { Checked, first_cloud_always_fits, keeps_clouds, must_stay_visible }
import ./level_list { LevelList }
import ./recipes { Recipe }
import ./tangling { tangled_braid, tangles }

// How many braids to try before settling for fewer clouds.
const max_attempts = 300

// Whether a puzzle is of the recipe's size, is well tangled, and has no cloud too many or on a
// level that wasn't listed.
pub spec fn follows(made: Checked, recipe: Recipe) -> Bool {
  made.puzzle.lines == recipe.lines
    and made.puzzle.levels.size == recipe.levels
    and made.puzzle.cloud_count() <= recipe.clouds.count()
    and (every at in 0..recipe.levels { recipe.clouds.may_cover(at) or not is_cloud(made, at) })
    and (every swaps in made.key { braid.swap_count(swaps) >= 1 })
    and tangles(recipe.lines, made.key)
}

// Whether this level is visible, though it could be hidden without allowing a second answer.
pub spec fn could_hide(made: Checked, at: Int) -> Bool {
  made.puzzle.levels.get(at) is some(:visible(_))
    and not must_stay_visible(made.puzzle, made.key, at)
}

// Whether a puzzle has all the recipe's clouds, or else no room for another where it may go.
pub spec fn has_all_clouds_that_fit(made: Checked, recipe: Recipe) -> Bool {
  made.puzzle.cloud_count() == recipe.clouds.count()
    or every at in 0..recipe.levels { not (recipe.clouds.may_cover(at) and could_hide(made, at)) }
}

// Whether clouds touch only if each other level that could be hidden is beside a cloud too.
pub spec fn spreads_clouds(made: Checked) -> Bool {
  not has_touching_clouds(made) or every at in 0..made.key.size {
    if could_hide(made, at) { is_cloud(made, at - 1) or is_cloud(made, at + 1) }
  }
}

pub spec fn hides_all(made: Checked, listed: LevelList) -> Bool {
  every number in listed.numbers { is_cloud(made, number - 1) }
}

spec fn has_touching_clouds(made: Checked) -> Bool {
  any at in 0..made.key.size { is_cloud(made, at) and is_cloud(made, at + 1) }
}

spec fn is_cloud(made: Checked, at: Int) -> Bool {
  0 <= at < made.puzzle.levels.size and made.puzzle.levels[at] is :cloud
}

pub fn make(recipe: Recipe) -> Checked {
  claim follows(result, recipe)
  claim has_all_clouds_that_fit(result, recipe)
  claim result.puzzle.cloud_count() >= 1
  claim if recipe.clouds is :anywhere(_) { spreads_clouds(result) }

  // A puzzle is short of clouds just when a listed level stayed visible.
  claim if recipe.clouds is :on(listed) {
    hides_all(result, listed) == (result.puzzle.cloud_count() == recipe.clouds.count())
  }

  match recipe.clouds {
    :anywhere(_) => best_attempt(recipe)
    :on(listed) => {
      key = best_attempt(Recipe { ..recipe, clouds: :anywhere(1) }).key
      hide_listed(recipe.lines, key, listed)
    }
  }
}

// Whichever levels are listed, and whether or not they fit, the braid is the one for a single
// cloud.
pub proof fn listing_keeps_the_braid(recipe: Recipe) {
  require recipe.clouds is :on(_)
  claim if make(recipe) returns made
      and make(Recipe { ..recipe, clouds: :anywhere(1) }) returns single {
    made.key == single.key
  }
}

// Tries the levels from the top down. Even a listed one stays visible if hiding it would allow a
// second answer.
fn hide_listed(lines: LineCount, key: [Swaps], listed: LevelList) -> Checked {
  require every swaps in key { braid.fits(swaps, lines) }
  require every number in listed.numbers { number <= key.size }
  claim result.key == key and result.puzzle.lines == lines
  claim 1 <= result.puzzle.cloud_count() <= listed.numbers.size
  claim hides_all(result, listed) == (result.puzzle.cloud_count() == listed.numbers.size)
  claim every at in 0..key.size { listed.numbers.has(at + 1) or not is_cloud(result, at) }
  claim every number in listed.numbers { not could_hide(result, number - 1) }

  var checked = Checked.new(lines, key)
  for tried, number in listed.numbers {
    invariant min(tried, 1) <= checked.puzzle.cloud_count() <= tried
    invariant (checked.puzzle.cloud_count() == tried)
      == every done in listed.numbers[..tried] { is_cloud(checked, done - 1) }
    invariant every at in 0..key.size {
      listed.numbers[..tried].has(at + 1) or not is_cloud(checked, at)
    }

    // More clouds never take an answer away, so one pass is enough.
    invariant every done in listed.numbers[..tried] { not could_hide(checked, done - 1) }

    spec before = checked
    checked.try_to_hide(number - 1)
    proof first_cloud_always_fits(before, number - 1)
    prove keeps_clouds(before.puzzle, checked.puzzle)
    prove every at in 0..key.size { could_hide(before, at) or not could_hide(checked, at) }
  }

  checked
}

// Returns the first puzzle that has all the recipe's clouds, or else the one that came closest.
fn best_attempt(recipe: Recipe) -> Checked {
  require recipe.clouds is :anywhere(_)
  claim follows(result, recipe)
  claim has_all_clouds_that_fit(result, recipe)
  claim result.puzzle.cloud_count() >= 1
  claim spreads_clouds(result)

  var rng = random.new(recipe.seed)
  var best = attempt(recipe, edit rng)
  for _ in 1..max_attempts {
    if best.puzzle.cloud_count() == recipe.clouds.count() { break }
    next = attempt(recipe, edit rng)
    if next.puzzle.cloud_count() > best.puzzle.cloud_count() { best = next }
  }

  best
}

// Tries each level of a new braid once, until there are enough clouds. More clouds never take an
// answer away, so a level that had to stay visible needn't be tried again.
fn attempt(recipe: Recipe, edit rng: Rng) -> Checked {
  require recipe.clouds is :anywhere(_)
  claim follows(result, recipe)
  claim has_all_clouds_that_fit(result, recipe)
  claim result.puzzle.cloud_count() >= 1
  claim spreads_clouds(result)

  var checked = Checked.new(recipe.lines, tangled_braid(recipe.lines, recipe.levels, edit rng))
  var untried = List.filled_by(recipe.levels, at => at)
  rng.shuffle(edit untried)
  while not untried.is_empty() and checked.puzzle.cloud_count() < recipe.clouds.count() {
    invariant every at in 0..recipe.levels { untried.has(at) or not could_hide(checked, at) }
    invariant if has_touching_clouds(checked) {
      every at in untried { is_cloud(checked, at - 1) or is_cloud(checked, at + 1) }
    }

    // Clouds that are spread out leave the solver some crossings to follow between them.
    next = untried.find_where(at => not is_beside_cloud(checked, at)) else 0
    spec before = checked
    checked.try_to_hide(untried.remove(next))

    // No cloud was taken away, so a level that had to stay visible still has to.
    prove keeps_clouds(before.puzzle, checked.puzzle)
    prove every at in 0..recipe.levels { could_hide(before, at) or not could_hide(checked, at) }
  }

  proof first_cloud_always_fits(checked, 0)

  // With no cloud at all, level 0 could still be hidden, so the loop wouldn't have ended.
  prove checked.puzzle.cloud_count() >= 1 or could_hide(checked, 0)
  checked
}

fn is_beside_cloud(checked: Checked, at: Int) -> Bool {
  [at - 1, at + 1].any(beside => checked.puzzle.levels.get(beside) is some(:cloud))
}
