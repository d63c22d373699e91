fn landed(weight: Weight, factor: Factor) -> Landed { Landed { form: "any", weight, factor } }

test "each form is converted by its own factor" {
  expect convert([landed(100, 1), landed(200.5, 1.17), landed(10, 2.6)])
    == Conversion { exact: 360.585, kg: 361 }
}

test "only the total is rounded" {
  expect convert([landed(0.4, 1), landed(0.4, 1)]) == Conversion { exact: 0.8, kg: 1 }
  expect convert([landed(0.5, 1), landed(0.5, 1)]) == Conversion { exact: 1, kg: 1 }
}

test "half a kilogram is rounded up, and anything less is rounded down" {
  expect convert([landed(2.5, 1)])?.kg == 3
  expect convert([landed(2.499, 1.0004)]) == Conversion { exact: 2.4999996, kg: 2 }
}

test "no landings weigh nothing" { expect convert([]) == Conversion { exact: 0, kg: 0 } }

test "a weight that's too large to hold is refused" {
  expect convert([landed(900_000_000_000, 2)]) is none
  expect convert([landed(900_000_000_000, 1), landed(900_000_000_000, 1)]) is none
}
