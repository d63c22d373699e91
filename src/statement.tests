// Generated shares are too large to give these fractions, which are one unit away from exact.
test "the smallest remainder is still marked as cut off" {
  expect Exact.part_of(1, 1, 3).text() == "0.333..."
}

test "the smallest rounding is still reported" {
  half = Exact.part_of(1, 1, 2)
  expect rounding(half, 1) == "  Rounded up: 1 kg" and rounding(half, 0) == "  Rounded down: 0 kg"
}
