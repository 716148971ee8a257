import server/scenarios { run_command }
import ./main { expect_failure, expect_success, read_saved, with_tool }
import ./reading { cloudy_levels }
import ./samples { recipe_for, recipe_hiding }

test "a puzzle that's short of clouds is still saved, with a warning" with scenarios {
  (arguments, printed, warning) = each(
    (
      "--lines 3 --levels 5 --clouds 4 --seed 2",
      """
        Puzzle 3-5-4-2 hides 2 swaps behind 2 clouds.
        ./braid-3-5-4-2-puzzle.svg
        ./braid-3-5-4-2-key.svg
        """,
      "only 2 of the 4 clouds fit, since hiding any other level",
    ),
    (
      "--lines 3 --levels 3 --clouds 3 --seed 1",
      """
        Puzzle 3-3-3-1 hides 2 swaps behind 2 clouds.
        ./braid-3-3-3-1-puzzle.svg
        ./braid-3-3-3-1-key.svg
        """,
      "only 2 of the 3 clouds fit, since hiding any other level",
    ),
    (
      "--hide 6,2,4 --seed 1",
      """
        Puzzle 5-6-h2.4.6-1 hides 2 swaps behind 1 cloud.
        ./braid-5-6-h2.4.6-1-puzzle.svg
        ./braid-5-6-h2.4.6-1-key.svg
        """,
      "only 1 of the 3 clouds fit, since hiding level 4 or 6 as well",
    ),
  )
  stderr = "braid: {warning} would allow a second answer\n"
  with_tool(() => expect_success(arguments, printed, stderr))
}

test "a listed level that would allow a second answer stays visible, in whatever order it's typed"
    with scenarios {
  typed = each("1,6", "6,1")
  with_tool(() => {
    result = run_command("--hide {typed} --seed 0")
    expect result.exit_code == 0 and result.stdout.contains("behind 1 cloud.")
    expect result.stderr
      == "braid: only 1 of the 2 clouds fit, since hiding level 6 as well would allow a second answer\n"
    expect cloudy_levels(read_saved("braid-5-6-h1.6-0-puzzle.svg")) == [1]
  })
}

test "names every listed level that stayed visible" with scenarios {
  with_tool(() => {
    expect run_command("--hide 6,5,4,3,2,1 --seed 0").stderr
      == "braid: only 2 of the 6 clouds fit, since hiding level 2 or 4 or 5 or 6 as well would allow a second answer\n"
    expect cloudy_levels(read_saved("braid-5-6-h1.2.3.4.5.6-0-puzzle.svg")) == [1, 3]
  })
}

test "a set that can't be completed saves nothing, and says what to change" with scenarios {
  (arguments, message) = each(
    (
      "--lines 3 --levels 3 --clouds 1 --seed 0 --pupils 7 -o class",
      "only 6 of 7 in 2000 seeds; try fewer --pupils, or more --lines or --levels",
    ),
    (
      "--lines 8 --levels 2 --clouds 2 --pupils 40 --seed 0",
      "only 12 of 40 in 2000 seeds; try fewer --pupils, or more --levels",
    ),
    (
      "--lines 8 --levels 3 --seed 0 --pupils 1 --swaps 8 -o class",
      "only 0 of 1 in 2000 seeds; try leaving out --swaps, or else more --levels",
    ),
    (
      "--lines 8 --levels 2 --clouds 2 --swaps 2 --pupils 1 --seed 0",
      "only 0 of 1 in 2000 seeds; try leaving out --swaps, or else more --levels",
    ),
    (
      "--lines 4 --hide 3 --swaps 2 --pupils 2 --seed 0",
      "only 1 of 2 in 2000 seeds; try leaving out --swaps, or else fewer --pupils, or other levels in --hide, or more --lines or --levels",
    ),
    (
      "--lines 3 --hide 3,4 --pupils 30 --seed 0",
      "only 19 of 30 in 2000 seeds; try fewer --pupils, or fewer or other levels in --hide, or more --lines or --levels",
    ),
    (
      "--lines 3 --hide 1,3,5 --seed 0 --pupils 2 -o class",
      "only 0 of 2 in 2000 seeds; try fewer or other levels in --hide, or more --lines or --levels",
    ),
    (
      "--lines 3 --levels 16 --hide 1,3,5 --pupils 2 --seed 0",
      "only 0 of 2 in 2000 seeds; try fewer or other levels in --hide, or more --lines",
    ),
    (
      "--lines 3 --levels 6 --clouds 3 --seed 0 --pupils 2 -o class",
      "only 0 of 2 before 20 puzzles fell short of clouds; try fewer --clouds",
    ),
    (
      "--clouds 5 --swaps 9 --pupils 10 --seed 0",
      "only 8 of 10 before 20 puzzles fell short of clouds; try leaving out --swaps, or else fewer --clouds",
    ),
    (
      "--pupils 2 --seed 72057594037927936",
      "only 1 of 2 up to the largest seed; try a lower --seed",
    ),
    (
      "--lines 3 --hide 1,3,5 --pupils 2 --seed 72057594037927836 -o class",
      "only 0 of 2 up to the largest seed; try a lower --seed",
    ),
  )
  with_tool(() => expect_failure(arguments, exit_code: 1, "the set reached {message}"))
}

// Runs the test for each way that a search can end at this limit, on both sides of each range's
// end. Returns the failure, and the recipe and --swaps that the search was given.
fn each_failure(limit: class_set.Limit) -> (Incomplete, Recipe, Int?) {
  (lines, levels) = (each(3, 7, 8), each(2, 15, 16))
  anywhere = recipe_for(lines, levels, 2, 0)
  start = if limit is :short_of_clouds {
    anywhere
  } else {
    each(anywhere, recipe_hiding(lines, levels, [2], 0), recipe_hiding(lines, levels, [1, 2], 0))
  }

  (pupils, longest) = each((1, 0), (2, 0), (2, 1))
  (Incomplete { longest, pupils, limit }, start, each(none, some(start.clouds.count())))
}

test "the advice has each change that could help, and none that can't be made" {
  (limit, reached) = each(
    (class_set.Limit.seeds_tried, "in 2000 seeds"),
    (class_set.Limit.short_of_clouds, "before 20 puzzles fell short of clouds"),
  )
  (incomplete, start, swaps) = each_failure(limit)
  opening = "the set reached only {incomplete.longest} of {incomplete.pupils} {reached}; try "
  message = incomplete_set_error(incomplete, start, swaps).unquoted()
  expect message.starts_with(opening)

  advice = message.trim_prefix(opening)
  listed = if start.clouds is :on(_) { start.clouds.count() } else { 0 }
  expect advice.starts_with("leaving out --swaps") == (swaps is not none)
  expect advice.contains("other levels in --hide") == (listed >= 1)
  expect advice.contains("fewer or other levels in --hide") == (listed >= 2)
  expect advice.contains("fewer --clouds") == (limit is :short_of_clouds)
  expect advice.contains("fewer --pupils") == (limit is :seeds_tried and incomplete.longest >= 1)

  more = advice.cut_text("more ").1 else ""
  expect more.contains("--lines") == (limit is :seeds_tried and start.lines < 8)
  expect more.contains("--levels") == (limit is :seeds_tried and start.levels < 16)

  // Leaving a change out leaves no word dangling.
  expect not ["or", "else", "more"].any(word => advice.ends_with(" {word}"))
  expect advice == advice.trim_chars(ascii_set(" ,")) and not advice.starts_with("or ")
}

test "at the largest seed, the only advice is a lower one" {
  (incomplete, start, swaps) = each_failure(:last_seed)
  expect incomplete_set_error(incomplete, start, swaps).unquoted()
    == "the set reached only {incomplete.longest} of {incomplete.pupils} up to the largest seed; try a lower --seed"
}
