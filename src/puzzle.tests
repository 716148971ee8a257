test "a puzzle keeps the visible levels, the total behind the clouds and the final order" {
  // ABCD becomes BADC, BDAC and then DBAC.
  puzzle = hide(4, [0b101, 0b010, 0b001], [2, 0])
  expect puzzle == Puzzle {
    lines: 4,
    levels: [:cloud, :visible(0b010), :cloud],
    hidden_swaps: 3,
    final_order: [3, 1, 0, 2, 4, 5, 6, 7],
  }

  expect puzzle.cloud_count() == 2
}

test "with no clouds, no swaps are hidden" { expect hide(3, [0b01, 0b10], []).hidden_swaps == 0 }
