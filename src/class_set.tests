import ./samples { FewClouds, recipe_for, recipe_hiding }

fn ClassSet.seeds(self) -> List<Int> { @sheets.map(sheet => sheet.recipe.seed) }

test "without a total, the set that's complete first is chosen" {
  set = choose(recipe_for(5, 6, 2, 3), 3, none)
  expect set.name() == "5-6-2-3-3-3" and set.seeds() == [5, 6, 9]
}

test "with a total, puzzles that hide another are passed over" {
  set = choose(recipe_for(5, 6, 2, 3), 1, 4)
  expect set.name() == "5-6-2-3-4-1" and set.seeds() == [7]
}

test "puzzles that are short of clouds are passed over" {
  expect choose(recipe_for(5, 6, 5, 0), 2, none).seeds() == [4, 5]
  expect choose(recipe_for(3, 6, 3, 0), 2, none) fails Incomplete {
    longest: 0,
    pupils: 2,
    limit: :short_of_clouds,
  }
}

test "a drawing may come again after another, but a braid may not" {
  expect choose(recipe_for(3, 3, 1, 0), 5, none).seeds() == [0, 2, 9, 10, 11]
  expect choose(recipe_for(3, 3, 1, 0), 7, none) fails Incomplete {
    longest: 6,
    pupils: 7,
    limit: :seeds_tried,
  }
}

test "2000 seeds are tried, and no more" {
  // The first puzzle of this size that hides eight swaps has seed 2208.
  expect choose(recipe_for(8, 3, 2, 209), 1, 8).seeds() == [2208]
  expect choose(recipe_for(8, 3, 2, 208), 1, 8) fails Incomplete {
    longest: 0,
    pupils: 1,
    limit: :seeds_tried,
  }
}

test "the twentieth puzzle that's short of clouds ends the search, even if they aren't in a row" {
  // Up to seed 80, only 56, 58 and 76 get all six clouds, and the last two hide the same total.
  expect choose(recipe_for(4, 7, 6, 37), 1, none).seeds() == [56]
  expect choose(recipe_for(4, 7, 6, 36), 1, none) fails Incomplete {
    longest: 0,
    pupils: 1,
    limit: :short_of_clouds,
  }

  expect choose(recipe_for(4, 7, 6, 55), 2, none).seeds() == [58, 76]
  expect choose(recipe_for(4, 7, 6, 54), 2, none) fails Incomplete {
    longest: 1,
    pupils: 2,
    limit: :short_of_clouds,
  }
}

test "the largest seed that --seed accepts is tried, and none after it" {
  expect Size.of(largest_seed) is not none and Size.of(largest_seed + 1) is none
  start = recipe_for(3, 6, 1, largest_seed - 1)
  expect choose(start, 2, none).seeds() == [largest_seed - 1, largest_seed]
  expect choose(start, 3, none) fails Incomplete { longest: 2, pupils: 3, limit: :last_seed }
}

// The seeds of one total's set, as far as it gets. This is written from the rules for sets in
// README.md and NOTES.md, and shares no code with `choose`, so keep it so.
fn slow_set(start: Recipe, pupils: Int, total: Int) -> List<Int> {
  var seeds = List<Int>(), braids = Set<List<Swaps>>(), before = List<(Int, Int)>()
  var seed = start.seed, short = 0
  while seeds.size < pupils
      and seed - start.seed < 2000
      and (short < 20 or start.clouds is :on(_))
      and Size.of(seed) is not none {
    made = maker.make(Recipe { ..start, seed })
    var clouds = 0, hidden = List<(Int, Int)>()
    for at, level in made.puzzle.levels {
      if level is not :cloud { continue }
      clouds += 1
      for gap in 0..start.lines - 1 {
        if (made.key[at] >> gap) % 2 == 1 { hidden.push((at, gap)) }
      }
    }

    if clouds < start.clouds.count() {
      short += 1
    } else if hidden.size == total and not braids.has(made.key) and hidden != before {
      seeds.push(seed)
      braids.add(made.key)
      before = hidden
    }

    seed += 1
  }

  seeds
}

// With so few lines and levels, braids and drawings often come again.
type FewLines = Int where 3 <= it <= 5
type FewLevels = Int where 2 <= it <= 4

test "the sheets are those that the slow chooser finds" (
  lines: FewLines,
  levels: FewLevels,
  clouds: FewClouds,
  seed: Size,
  pupils: PupilCount,
) {
  expect_slow_choices(recipe_for(lines, levels, min(clouds, levels), seed), pupils)
}

test "with listed levels, the sheets are those that the slow chooser finds" {
  lists: List<List<Int>> = [[3], [1, 6], [3, 4], [1, 3, 5]]
  expect_slow_choices(recipe_hiding(each(4, 5), 6, each(lists), 0), each(3, 30))
}

fn expect_slow_choices(start: Recipe, pupils: PupilCount) {
  var sets = List<List<Int>>()
  for total in start.clouds.count()..=start.clouds.count() * (start.lines / 2) {
    seeds = slow_set(start, pupils, total)
    expect_choice(start, pupils, total, seeds)
    sets.push(seeds)
  }

  complete = sets.filter(seeds => seeds.size == pupils)
  best = complete.min_by(seeds => seeds[pupils - 1]) else sets.max_by(seeds => seeds.size)
  expect_choice(start, pupils, none, best else panic("every size has a total"))
}

fn expect_choice(start: Recipe, pupils: PupilCount, swaps: Int?, seeds: [Int]) {
  set = choose(start, pupils, swaps) catch e {
    expect seeds.size < pupils and e.longest == seeds.size
    return
  }

  expect seeds.size == pupils and set.seeds() == seeds
}

test "the repeats that README.md warns of are real" {
  (first, distant) =
    (choose(recipe_for(5, 6, 2, 0), 30, none), choose(recipe_for(5, 6, 2, 52000), 30, none))
  expect first.sheets[27].made.puzzle == distant.sheets[24].made.puzzle

  (one, next) = (choose(recipe_for(5, 6, 2, 1), 30, none), choose(recipe_for(5, 6, 2, 2), 30, none))
  expect one.seeds().count(seed => next.seeds().has(seed)) == 29

  (short, long) = (maker.make(recipe_for(5, 6, 2, 4)), maker.make(recipe_for(5, 8, 2, 4)))
  for at, level in short.puzzle.levels {
    if level is :cloud { expect long.puzzle.levels[at] == :visible(short.key[at]) }
  }
}
