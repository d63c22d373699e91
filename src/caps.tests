fn stake(shares: Shares, cap: Kg) -> Stake { Stake { shares, cap } }

test "groups within their caps get their shares" {
  expect share_out(100, [stake(1, 100), stake(3, 75)])
    == Sharing { rounds: [Round { kg: 100, shares: 4 }], kg: [25, 75], unplaced: 0 }
}

test "an excess that puts another group over its cap is redistributed again" {
  sharing = share_out(100, [stake(50, 30), stake(28, 30), stake(12, 30), stake(10, 30)])
  expect sharing.kg == [30, 30, 22, 18]
  expect sharing.rounds
    == [Round { kg: 100, shares: 100 }, Round { kg: 70, shares: 50 }, Round { kg: 40, shares: 22 }]
}

test "a group that's over by a fraction of a kilogram can't be rounded up past its cap" {
  expect share_out(10, [stake(1, 3), stake(1, 10), stake(1, 10)]).kg == [3, 4, 3]
}

test "what no group can take is unplaced, and doesn't go to a group with no shares" {
  sharing = share_out(100, [stake(9, 30), stake(1, 30), stake(0, 100)])
  expect sharing.kg == [30, 30, 0] and sharing.unplaced == 40
}

test "a cap of nothing passes everything on" {
  expect share_out(7, [stake(5, 0), stake(1, 7)]).kg == [0, 7]
}

test "there may be no fish, or no groups" {
  expect share_out(0, [stake(1, 0)]).kg == [0]
  expect share_out(5, []).unplaced == 5
}
