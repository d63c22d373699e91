// Proves what transfers and closed accounts leave as it was. None of this runs.
part of season

// The two fisheries may differ in last season's figures, transfers, marks and names.
spec fn have_same_terms_caps_and_shares(a: Fishery, b: Fishery) -> Bool {
  a.terms == b.terms and a.groups.size == b.groups.size and every i, group in a.groups {
    group.cap_percent == b.groups[i].cap_percent
      and group.holders.map(holder => holder.shares)
        == b.groups[i].holders.map(holder => holder.shares)
  }
}

// No transfer or mark changes a base allocation or the reserve, and nor does anything else from
// last season.
pub proof fn bases_depend_only_on_terms_caps_and_shares(a: Fishery, b: Fishery) {
  require a.open() succeeds, b.open() succeeds, have_same_terms_caps_and_shares(a, b)
  claim a.open().reserve == b.open().reserve
  claim every i in 0..a.groups.size {
    a.open().groups[i].holders.map(each => each.base)
      == b.open().groups[i].holders.map(each => each.base)
  }

  // Both seasons have the same stakes, so they make the same calls of `share_out` and `divide`.
  prove every i, group in a.groups { shares_of(group) == shares_of(b.groups[i]) }
  prove every i in 0..a.groups.size { a.open().groups[i].stake == b.open().groups[i].stake }
  prove a.open().groups.map(group => group.stake) == b.open().groups.map(group => group.stake)
}

// Closing accounts changes no base allocation, no reserve, and no figure of any other holder's.
pub proof fn closing_changes_nobody_else(a: Fishery, b: Fishery, g: Int, h: Int) {
  require a.open() succeeds, b.open() succeeds, have_same_terms_caps_and_shares(a, b)
  require 0 <= g < a.groups.size and 0 <= h < a.groups[g].holders.size
  claim a.open().reserve == b.open().reserve
  claim a.open().groups[g].holders[h].base == b.open().groups[g].holders[h].base
  claim if a.groups[g].holders[h] == b.groups[g].holders[h] {
    a.open().groups[g].holders[h] == b.open().groups[g].holders[h]
  }

  bases_depend_only_on_terms_caps_and_shares(a, b)
}

// The rest is for the claims on `Fishery.open` about all holders together.

// What the holders leased in less what they leased out, and the same for debt. For a whole fishery
// whose totals came from a Ledger, both add up to 0.
spec fn net_leases(holders: [Holder]) -> Int {
  holders.sum(holder => holder.last.transfers.leased_in - holder.last.transfers.leased_out)
}

spec fn net_debt(holders: [Holder]) -> Int {
  holders.sum(holder => holder.last.transfers.debt_in - holder.last.transfers.debt_out)
}

spec fn last_allocations(holders: [Holder]) -> Int { holders.sum(holder => holder.last.allocation) }

spec fn balances_without_transfers(holders: [Holder]) -> Int {
  holders.sum(
    holder => holder.last.allocation - holder.last.owed - landings.nearest_kg(holder.landed)
  )
}

spec fn balances_of(allocations: [Allocation]) -> Int {
  allocations.sum(each => each.settlement.unused - each.settlement.overrun)
}

spec fn carryover_of(allocations: [Allocation]) -> Int {
  allocations.sum(each => each.settlement.carryover)
}

proof fn holders_add_up(allocations: [Allocation], holders: [Holder], terms: Terms) {
  require allocations.size == holders.size
  require every i, holder in holders { is_settled(allocations[i], holder, terms) }
  claim balances_of(allocations)
    == balances_without_transfers(holders) + net_leases(holders) - net_debt(holders)
  claim carryover_of(allocations) * whole_percent
    <= (last_allocations(holders) + net_leases(holders)) * terms.carryover_percent.units

  if holders.size > 0 {
    holders_add_up(allocations[..holders.size - 1], holders[..holders.size - 1], terms)
  }
}

proof fn groups_add_up(allocated: [GroupAllocation], groups: [Group], terms: Terms) {
  require allocated.size == groups.size
  require every i, group in groups { is_allocated(allocated[i], group, terms) }

  spec leases = groups.sum(group => net_leases(group.holders))
  claim allocated.sum(group => balances_of(group.holders))
    == groups.sum(group => balances_without_transfers(group.holders))
      + leases
      - groups.sum(group => net_debt(group.holders))
  claim allocated.sum(group => carryover_of(group.holders)) * whole_percent
    <= (groups.sum(group => last_allocations(group.holders)) + leases)
      * terms.carryover_percent.units

  if groups.size > 0 {
    last = groups.size - 1
    groups_add_up(allocated[..last], groups[..last], terms)
    holders_add_up(allocated[last].holders, groups[last].holders, terms)
  }
}
