// Returns the carryover, the deduction, the overrun carried forward and the final allocation, with
// a carryover limit of 10%.
fn outcome(
  allocation: Kg,
  landed: Kg,
  base: Kg,
  owed: Kg = 0,
  transfers: Totals = Totals {},
) -> (Int, Int, Int, Int)? {
  settled = try settle(LastSeason { allocation, owed, transfers }, landed, 10, base)
  (settled.carryover, settled.deducted, settled.carried_forward, settled.final)
}

test "landing exactly the allocation changes nothing" {
  expect outcome(allocation: 1000, landed: 1000, base: 500) == (0, 0, 0, 500)
}

test "unused allowance is carried over, up to the limit" {
  expect outcome(allocation: 1000, landed: 940, base: 500) == (60, 0, 0, 560)
  expect outcome(allocation: 1009, landed: 0, base: 500) == (100, 0, 0, 600)
}

test "an overrun is deducted kilogram for kilogram" {
  expect outcome(allocation: 1000, landed: 1200, base: 500) == (0, 200, 0, 300)
  expect outcome(allocation: 1000, landed: 1500, base: 500) == (0, 500, 0, 0)
}

test "what can't be deducted is carried forward, and is deducted the season after" {
  expect outcome(allocation: 1000, landed: 1800, base: 500) == (0, 500, 300, 0)
  expect outcome(allocation: 0, landed: 0, base: 500, owed: 300) == (0, 300, 0, 200)
}

test "a holder with no base allocation goes on owing all of it" {
  expect outcome(allocation: 0, landed: 20, base: 0, owed: 300) == (0, 0, 320, 0)
}

test "unused allowance repays an old overrun before any is carried over" {
  expect outcome(allocation: 1000, landed: 900, base: 500, owed: 70) == (30, 0, 0, 530)
}

test "an amount that's too large to hold is refused" {
  expect outcome(allocation: 0, landed: 1, base: 0, owed: Int.max_value()) is none
  expect outcome(allocation: 10, landed: 1, base: 0, owed: Int.max_value()) is none
  expect outcome(allocation: 10, landed: 0, base: Int.max_value()) is none
}

test "what's held takes the allocation's place, in the carryover limit too" {
  (lessee, lessor) = (Totals { leased_in: 509 }, Totals { leased_out: 509 })
  expect outcome(allocation: 1000, landed: 1200, base: 500, transfers: lessee) == (150, 0, 0, 650)
  expect outcome(allocation: 1000, landed: 0, base: 500, transfers: lessor) == (49, 0, 0, 549)
}

test "one who leases out and then lands too much has an ordinary overrun" {
  transfers = Totals { leased_out: 700 }
  expect outcome(allocation: 1000, landed: 900, base: 500, transfers: transfers) == (0, 500, 100, 0)
}

test "debt that's taken over uses up unused kilograms first, and doesn't move the limit" {
  (debt_in, expected) =
    each((300, (100, 0, 0, 600)), (370, (30, 0, 0, 530)), (450, (0, 50, 0, 450)))
  transfers = Totals { debt_in }
  expect outcome(allocation: 1000, landed: 600, base: 500, transfers: transfers) is some(got)
    and got == expected
}

test "debt that's handed over is no longer owed" {
  transfers = Totals { debt_out: 315 }
  expect outcome(allocation: 0, landed: 20, base: 0, owed: 300, transfers: transfers)
    == (0, 0, 5, 0)
}

test "vast transfers that cancel out are settled, and others that are too large are refused" {
  most = Int.max_value()
  round_trip = Totals { leased_in: most, leased_out: most, debt_in: most, debt_out: most }
  expect outcome(allocation: 1000, landed: 940, base: 500, transfers: round_trip) == (60, 0, 0, 560)
  too_much = each(Totals { leased_in: most }, Totals { debt_in: most })
  expect outcome(allocation: 1, landed: 1, base: 0, transfers: too_much) is none
}

// The holder was allocated 1,000 kg, and owed 30.
fn broken_limit(transfers: Totals, landed: Kg = 0, shares: Shares = 1) -> BrokenLimit? {
  LastSeason { allocation: 1000, owed: 30, transfers }.broken_limit(landed, shares)
}

test "a holder can lease out their allocation and what they leased in, and no more" {
  expect broken_limit(Totals { leased_in: 5, leased_out: 1005 }, landed: each(0, 2000)) is none
  expect broken_limit(Totals { leased_in: 5, leased_out: 1006 }) == :leased_out(1)
}

test "a holder can hand over their overrun after leases, and what they took over, and no more" {
  transfers = Totals { leased_in: 100, leased_out: 10, debt_in: 7, debt_out: 147 }
  expect broken_limit(transfers, landed: 1200) is none
  expect broken_limit(transfers, landed: 1199) == :debt_out(1)
}

test "unused kilograms don't stop a debt from being passed on, and old debt that they cover can't be" {
  expect broken_limit(Totals { debt_in: 7, debt_out: 7 }) is none
  expect broken_limit(Totals { debt_in: 7, debt_out: 9 }) == :debt_out(2)
}

test "a holder with 0 shares can pass debt on, but can't keep any, even with kilograms to spare" {
  expect broken_limit(Totals { debt_in: 7, debt_out: 7 }, shares: 0) is none
  expect broken_limit(Totals { debt_in: 7, debt_out: 6 }, shares: 0) == :debt_in_without_shares(1)
  expect broken_limit(Totals { debt_in: 7, debt_out: 6 }, shares: 0.00000001) is none
}

test "a holder who breaks two limits is told of the leases first" {
  expect broken_limit(Totals { leased_out: 1003, debt_in: 9 }, shares: 0) == :leased_out(3)
}
