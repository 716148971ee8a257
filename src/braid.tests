expect swapped(first_order, 0) == first_order
expect swapped(first_order, 0b101) == [1, 0, 3, 2, 4, 5, 6, 7]
expect swapped(swapped(first_order, 0b01), 0b10) == [1, 2, 0, 3, 4, 5, 6, 7]
expect swapped(first_order, 0b100_0000) == [0, 1, 2, 3, 4, 5, 7, 6]

expect all_swaps(4) == [0b000, 0b001, 0b010, 0b100, 0b101]

test "a level's choices are counted by the Fibonacci numbers" {
  counts: List<LineCount> = [3, 4, 5, 6, 7, 8]
  expect counts.map(lines => all_swaps(lines).size) == [3, 5, 8, 13, 21, 34]
}

test "each swap moves two lines, by one place each" (swaps: Swaps) {
  order = swapped(first_order, swaps)
  expect order.sorted() == copy first_order[..]

  var moved = 0
  for place, line in order {
    expect (place - line).abs() <= 1
    if place != line { moved += 1 }
  }

  expect moved == 2 * swap_count(swaps)
}
