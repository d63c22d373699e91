test "the spare kilograms go to the largest fractions" {
  expect divide(10, [1, 2, 4]) == [1, 3, 6]  // Exactly 1.43, 2.86 and 5.71.
}

test "a tie goes to the earlier holding" { expect divide(11, [1, 1, 1]) == [4, 4, 3] }

test "a holding of no shares never gets a spare kilogram" {
  expect divide(1, [0, 1, 1]) == [0, 1, 0]
}

test "nobody gets anything if there are no shares" {
  expect divide(5, [0, 0]) == [0, 0]
  expect divide(5, []).is_empty()
}

test "the largest amounts are divided exactly" {
  expect divide(Int.max_value(), [90_000_000_000, 90_000_000_000]) == [1 << 62, (1 << 62) - 1]
}
