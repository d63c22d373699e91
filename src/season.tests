import ./transfers { Totals }

const terms = Terms { year: 2027, allowable_catch: 1000, reserve: 100, carryover_percent: 10 }

fn holder(shares: Shares, allocation: Kg = 0, gutted: landings.Weight = 0) -> Holder {
  Holder {
    name: "Ann",
    shares,
    last: LastSeason { allocation, owed: 0 },
    landed: [Landed { form: "gutted", weight: gutted, factor: 1.25 }],
  }
}

fn group(cap_percent: Percent, take holders: List<Holder>) -> Group {
  Group { name: "North", cap_percent, holders }
}

fn Opening.bases(self) -> List<Kg> { @groups.flat_map(each => each.holders.map(one => one.base)) }

fn Opening.finals(self) -> List<Kg> {
  @groups.flat_map(each => each.holders.map(one => one.settlement.final))
}

test "a cap covers a group's holders together, and they bear the cut by their shares" {
  opening =
    Fishery { terms, groups: [group(40, [holder(2), holder(4)]), group(60, [holder(3)])] }.open()
  expect opening.bases() == [133, 267, 500] and opening.reserve == 100
}

test "what the caps can't hold joins the reserve" {
  opening = Fishery { terms, groups: [group(40, [holder(2)]), group(30, [holder(1)])] }.open()
  expect opening.bases() == [400, 300] and opening.reserve == 300
}

test "carryover comes on top of a cap, and an overrun makes no room under one" {
  careful = holder(1, allocation: 400, gutted: 200)
  greedy = holder(1, allocation: 400, gutted: 400)
  groups: List<Group> = [group(25, [careful]), group(25, [greedy]), group(50, [holder(1)])]
  opening = Fishery { terms, groups }.open()
  expect opening.bases() == [250, 250, 400]
  expect opening.finals() == [290, 150, 400]
}

test "amounts that are too large to hold are refused" {
  huge = group(50, [holder(90_000_000_000)])
  expect Fishery { terms, groups: [huge, huge] }.open() fails :shares
  expect Fishery {
    terms,
    groups: [group(50, [holder(1, gutted: 900_000_000_000)])],
  }.open() fails :holder("Ann")
}

fn trader(name: Str, transfers: Totals, shares: Shares = 1) -> Holder {
  Holder { name, shares, last: LastSeason { allocation: 10, owed: 0, transfers }, landed: [] }
}

fn refusal(take groups: List<Group>) -> Text {
  _ = Fishery { terms, groups }.open() catch failure { return "{failure}" }
  "accepted"
}

test "the first holder by name who breaks a limit is named, whatever the group or the limit" {
  zed = trader("Zed", Totals { leased_out: 11 })
  h2 = trader("H2", Totals { debt_out: 2 })
  h10 = trader("h10", Totals { debt_in: 3 }, shares: 0)
  expect refusal([group(50, [holder(1), zed])])
    == `holder "Zed" leases out 1 kg more than their allocation and their leases in`
  expect refusal([group(50, [holder(1), zed]), group(50, [h2])])
    == `holder "H2" hands over 2 kg more debt than their overrun and the debt they take over`
  expect refusal([group(50, [h2]), group(50, [h10, zed])])
    == `holder "h10" has 0 shares, but takes over 3 kg more debt than they hand over`
}

test "the debt that can be handed over comes from the rounded whole weight" {
  var seller = trader("Ida", Totals { debt_out: 1 })
  seller.landed = [Landed { form: "gutted", weight: 8.4, factor: 1.25 }]
  expect refusal([group(50, [seller])]) == "accepted"
  seller.landed[0].weight = 8.399
  expect refusal([group(50, [seller])]).starts_with(`holder "Ida" hands over 1 kg more`)
}

// A holder who's marked as closed, and was allocated 10 kg.
fn leaver(name: Str, owed: Kg = 0, transfers: Totals = Totals {}) -> Holder {
  last = LastSeason { allocation: 10, owed, transfers }
  Holder { name, shares: 0, last, landed: [], is_closed: true }
}

test "a closed account gets no carryover, and one that only has 0 shares still does" {
  stayer = Holder { ..leaver("Bo", owed: 3), is_closed: false }
  opening =
    Fishery { terms, groups: [group(100, [holder(1), stayer, leaver("Cy", owed: 3)])] }.open()
  expect opening.finals() == [900, 1, 0]
  expect opening.groups[0].holders[2].settlement.unused == 7
}

test "an account with any shares can't be closed, and is told of them before any overrun" {
  cy = Holder { ..leaver("Cy", owed: each(0, 11)), shares: 0.00000001 }
  expect refusal([group(50, [cy])]) == `holder "Cy" can't be closed, since they still have shares`
}

test "an account can't be closed with a kilogram of overrun, wherever that came from" {
  landed: List<Landed> = [Landed { form: "gutted", weight: 8.4, factor: 1.25 }]
  cy = each(
    leaver("Cy", owed: 11),
    Holder { ..leaver("Cy"), landed },
    leaver("Cy", owed: 5, transfers: Totals { leased_out: 6 }),
    leaver("Cy", owed: 20, transfers: Totals { debt_in: 2, debt_out: 11 }),
  )
  expect refusal([group(50, [holder(1), cy])])
    == `holder "Cy" can't be closed, since they still owe an overrun of 1 kg`
}

test "an account can be closed once the allocation, a lease or a buyer has covered its debt" {
  cy = each(
    leaver("Cy", owed: 10),
    Holder { ..leaver("Cy"), landed: [Landed { form: "gutted", weight: 8.399, factor: 1.25 }] },
    leaver("Cy", owed: 15, transfers: Totals { leased_in: 5 }),
    leaver("Cy", owed: 20, transfers: Totals { debt_out: 10 }),
  )
  expect refusal([group(50, [holder(1), cy])]) == "accepted"
}

test "a broken limit comes first, and then the first account by name that can't be closed" {
  (h2, h10) = (Holder { ..leaver("H2"), shares: 1 }, leaver("h10", owed: 11))
  expect refusal([group(50, [h2]), group(50, [h10])]).starts_with(`holder "h10" can't be closed`)
  zed = trader("Zed", Totals { leased_out: 11 })
  expect refusal([group(50, [h2]), group(50, [h10, zed])]).starts_with(`holder "Zed" leases out`)
}

test "no fishery makes it panic" (fishery: Fishery) {
  _ = fishery.open() catch _ { return }
}
