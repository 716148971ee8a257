test "a line that never swaps, or two that end where they began, isn't tangled enough" {
  expect is_tangled(3, [0b01, 0b10])
  expect not is_tangled(3, [0b01])
  expect not is_tangled(4, [0b101, 0b100])
}
