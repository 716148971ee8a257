import ./model
import ./puzzle { hide }
import ./samples { FewClouds, recipe_for, recipe_hiding }

test "the slow solver finds exactly one answer" (
  lines: LineCount,
  levels: LevelCount,
  clouds: FewClouds,
  seed: Int,
) {
  made = make(recipe_for(lines, levels, clouds, seed))
  expect made.puzzle.lines == lines and made.puzzle.levels.size == levels
  expect 1 <= made.puzzle.cloud_count() <= clouds
  expect model.count_answers(made.puzzle) == 1
}

test "when clouds are left over, hiding any other level would allow a second answer" {
  lines = each(3, 4)
  made = make(recipe_for(lines, 7, 7, each(0..5)))
  levels = List.filled_by(7, at => at)
  clouds = levels.filter(at => made.puzzle.levels[at] is :cloud)
  expect 2 <= clouds.size < 7
  expect model.count_answers(made.puzzle) == 1
  for at in levels.filter(level => not clouds.has(level)) {
    expect model.count_answers(hide(lines, made.key, clouds + [at])) > 1
  }
}

test "a second cloud touches the first only if no level further off could be hidden" {
  var touching = 0
  for seed in 0..200 {
    made = make(recipe_for(4, 5, 2, seed))
    levels = List.filled_by(5, at => at)
    clouds = levels.filter(at => made.puzzle.levels[at] is :cloud)
    if clouds[1] - clouds[0] > 1 { continue }
    touching += 1

    // Either of the two may have come first.
    expect clouds.any(first => {
      further_off = levels.filter(at => (at - first).abs() > 1)
      further_off.all(at => model.count_answers(hide(4, made.key, [first, at])) > 1)
    })
  }

  expect touching > 0
}

test "every size has a tangled braid with two clouds, and a swap on each level" {
  lines = each(3..=8)
  made = make(recipe_for(lines, each(2..=16), 2, 1))
  expect made.puzzle.cloud_count() == 2
  expect not made.key.has(0)
  expect List.filled_by(lines, place => made.puzzle.final_order[place] == place).count(it => it)
    <= 1
}

test "a seed repeats its puzzle, and other seeds make others" {
  recipe = recipe_for(5, 7, 3, 0)
  expect make(recipe).puzzle == make(recipe).puzzle

  made = List.filled_by(50, seed => make(Recipe { ..recipe, seed }))
  expect made.all(one => one.puzzle.cloud_count() == 3)
  expect Set.of(made.map(one => one.key)).size == 50
}

test "300 braids are tried, and no more" {
  // The first braid that takes five clouds is the 300th of one seed, and the 301st of the other.
  recipe = recipe_for(5, 5, 5, 1341)
  expect make(recipe).puzzle.cloud_count() == 5
  expect make(Recipe { ..recipe, seed: 388 }).puzzle.cloud_count() == 4
}

test "if no braid takes all the clouds, the first that takes the most is kept" {
  recipe = recipe_for(4, 7, 7, each(0..3))
  var rng = random.new(recipe.seed)
  tried = List.filled_by(300, _ => attempt(4, 7, 7, edit rng).puzzle)
  most = tried.map(puzzle => puzzle.cloud_count()).max()
  expect make(recipe).puzzle == tried.first_where(puzzle => puzzle.cloud_count() == most)
}

test "any one level can be hidden, on the braid that one cloud makes" (
  lines: LineCount,
  levels: LevelCount,
  seed: Int,
) {
  key = make(recipe_for(lines, levels, 1, seed)).key
  for at in 0..levels {
    made = make(recipe_hiding(lines, levels, [at + 1], seed))
    expect made.key == key and made.puzzle == hide(lines, key, [at])
  }
}

test "from the top, each listed level is hidden unless the slow solver then finds a second answer" {
  (lines, seed) = (each(3..=5), each(0..4))
  key = make(recipe_for(lines, 5, 1, seed)).key
  for bits in 1..32 {
    listed = [0, 1, 2, 3, 4].filter(at => (bits >> at) % 2 == 1)
    var clouds = List<Int>()
    for at in listed {
      if model.count_answers(hide(lines, key, clouds + [at])) == 1 { clouds.push(at) }
    }

    made = make(recipe_hiding(lines, 5, listed.reversed().map(at => at + 1), seed))
    expect made.key == key and made.puzzle == hide(lines, key, clouds)
  }
}
