test "hiding a level twice changes nothing" {
  var checked = Checked.new(3, [0b01, 0b10])
  checked.try_to_hide(1)
  checked.try_to_hide(1)
  expect checked.puzzle.levels == [:visible(0b01), :cloud] and checked.puzzle.hidden_swaps == 1
}

test "a level stays visible when hiding it would allow a second answer" {
  // With all three hidden, the lines could be reversed from the right as well.
  var checked = Checked.new(3, [0b01, 0b10, 0b01])
  checked.try_to_hide(1)
  checked.try_to_hide(0)
  expect checked.puzzle.levels == [:cloud, :cloud, :visible(0b01)]

  checked.try_to_hide(2)
  expect checked.puzzle.levels == [:cloud, :cloud, :visible(0b01)]
  expect checked.puzzle.hidden_swaps == 2
}
