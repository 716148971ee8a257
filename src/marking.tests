import ./braid { LineCount }
import ./maker
import ./puzzle { Puzzle }
import ./recipes { LevelCount }
import ./samples { recipe_for }

test "a row has the sheet's number, its code, and its clouds from the top" {
  set = class_set.choose(recipe_for(5, 6, 2, 3), 1, 4)
  expect rows(set) == ["1. 5-6-2-7 level 2: AD CE; level 5: DE BA"]
}

// No slow solver runs here, so there's time for more clouds than in the other tests.
type UpToFourClouds = Int where 1 <= it <= 4

test "a pupil who draws what a row says uses the stated total, and delivers every line" (
  lines: LineCount,
  levels: LevelCount,
  clouds: UpToFourClouds,
  seed: Int,
) {
  made = maker.make(recipe_for(lines, levels, clouds, seed))
  expect_solves(made.puzzle, answer(made))
}

// Follows the letters down the puzzle, without a look at the key.
fn expect_solves(puzzle: Puzzle, written: Str) {
  var clouds = written.split_text("; ").map(cloud => "{cloud}")
  var letters = copy "ABCDEFGH".bytes, total = 0
  for at, level in puzzle.levels {
    var gaps = List<Int>()
    if level is :visible(swaps) {
      gaps = List.filled_by(7, gap => gap).filter(gap => (swaps >> gap) % 2 == 1)
    } else {
      cloud = clouds.remove(0)
      pairs = cloud.strip_prefix("level {at + 1}: ") else panic("{cloud} is out of turn")
      gaps =
        pairs.split(' ').map(pair => letters.find_bytes(pair) else panic("{pair} aren't neighbors"))
      expect gaps.is_sorted() and pairs.split(' ').all(pair => pair.size == 2)
      total += gaps.size
    }

    for gap in gaps { letters.swap(gap, gap + 1) }
  }

  expect clouds.is_empty() and total == puzzle.hidden_swaps
  expect letters == puzzle.final_order.map(line => 'A' + line)
}
