// Opens a season: sets the reserve aside, shares out the rest under the caps, and settles each
// holder's last season against their share.
part transfer_proofs

import ./caps { Round, Stake, are_rounds_of, exceeds_cap, is_fair, loses_only_to_own_cap }
import ./landings { Conversion, Landed }
import ./names { name_key }
import ./refusals { Obstacle, Reason, Refusal, TooLarge }
import ./rounding { divide, is_rounded_share }
import ./settlement {
  LastSeason, Settlement, balance, debt_taken, has_right_working, held_kg, is_within_limits,
  limits_carryover, repays_overrun,
}
import ./units { Kg, Percent, Shares, is_percent_of, percent_of, whole_percent }

// What the office decided for the season that opens in `year`.
pub data Terms { year: u16, allowable_catch: Kg, reserve: Kg, carryover_percent: Percent }
  where reserve <= allowable_catch

// `is_closed` says that staff have marked the account to be closed as this season opens.
pub data Holder {
  name: Text,
  shares: Shares,
  last: LastSeason,
  landed: List<Landed>,
  is_closed: Bool = false,
}

pub data Group { name: Text, cap_percent: Percent, holders: List<Holder> }

// In a rounding, a tie goes to the earlier group or holder.
pub data Fishery { terms: Terms, groups: List<Group> }

pub data Allocation { base: Kg, landed: Conversion, settlement: Settlement }

// `holders` is in the order of the Group's.
pub data GroupAllocation { stake: Stake, base: Kg, holders: List<Allocation> }

// `groups` is in the order of the Fishery's. `reserve` includes whatever no group could take.
pub data Opening { reserve: Kg, rounds: List<Round>, groups: List<GroupAllocation> }

spec fn shares_of(group: Group) -> Int { group.holders.sum(holder => holder.shares.units) }

spec fn base_of(group: GroupAllocation) -> Int { group.holders.sum(holder => holder.base) }

// The overrun is deducted as far as the base goes, and all of the rest is carried forward.
spec fn carries_overrun_forward(allocation: Allocation, holder: Holder) -> Bool {
  overrun = max(-balance(holder.last, landings.nearest_kg(holder.landed)), 0)
  allocation.settlement.deducted == min(overrun, allocation.base)
    and allocation.settlement.carried_forward == max(overrun - allocation.base, 0)
}

spec fn is_converted(landed: Conversion, holder: Holder) -> Bool {
  landed.exact.units == landings.exact_units(holder.landed)
    and landings.is_nearest_kg(landed.kg, holder.landed)
}

spec fn are_converted(landed: [Conversion], group: Group) -> Bool {
  landed.size == group.holders.size
    and every h, holder in group.holders { is_converted(landed[h], holder) }
}

// The landings, the overrun or unused amount, the carryover and the final allocation are all right.
spec fn is_settled(allocation: Allocation, holder: Holder, terms: Terms) -> Bool {
  left = balance(holder.last, allocation.landed.kg)
  limit: Percent = if holder.is_closed { 0 } else { terms.carryover_percent }
  is_converted(allocation.landed, holder)
    and has_right_working(allocation.settlement, left, held_kg(holder.last), limit)
    and repays_overrun(allocation.settlement, left, allocation.base)
    and limits_carryover(allocation.settlement.carryover, left, held_kg(holder.last), limit)
}

// Each holder has their share of the group's kilograms, and their own last season is settled.
spec fn is_allocated(allocated: GroupAllocation, group: Group, terms: Terms) -> Bool {
  allocated.holders.size == group.holders.size and every i, holder in group.holders {
    is_settled(allocated.holders[i], holder, terms)
      and if holder.shares == 0 {
        allocated.holders[i].base == 0
      } else {
        is_rounded_share(
          allocated.holders[i].base,
          allocated.base,
          holder.shares.units,
          shares_of(group),
        )
      }
  }
}

// The stake is all of the holders' shares, and the most whole kilograms that are within the cap.
spec fn is_stake_of(stake: Stake, group: Group, terms: Terms) -> Bool {
  stake.shares.units == shares_of(group)
    and is_percent_of(stake.cap, group.cap_percent, terms.allowable_catch)
}

spec fn is_shared_out(opening: Opening, terms: Terms, stakes: [Stake]) -> Bool {
  pool = terms.allowable_catch - terms.reserve
  stakes.sum(stake => stake.shares.units) <= Int.max_value()
    and caps.share_out(pool, stakes) returns _
    and opening.reserve == terms.reserve + caps.share_out(pool, stakes).unplaced
    and opening.groups.map(group => group.base) == caps.share_out(pool, stakes).kg
}

spec fn is_divided(allocated: GroupAllocation, group: Group) -> Bool {
  holdings = group.holders.map(holder => holder.shares)
  divide(allocated.base, holdings) returns _
    and allocated.holders.map(each => each.base) == divide(allocated.base, holdings)
}

// None of the holder's sums can overflow.
spec fn is_in_range(holder: Holder, terms: Terms) -> Bool {
  landings.exact_units(holder.landed) <= Int.max_value()
    and holder.last.owed + debt_taken(holder.last) <= 1 << 62
    and held_kg(holder.last) + terms.allowable_catch <= Int.max_value()
}

spec fn keeps_limits(holder: Holder) -> Bool {
  is_within_limits(holder.last, landings.nearest_kg(holder.landed), holder.shares)
}

spec fn can_be_settled(holder: Holder, terms: Terms) -> Bool {
  is_in_range(holder, terms) and keeps_limits(holder)
}

spec fn is_open_or_can_close(holder: Holder) -> Bool {
  not holder.is_closed
    or (holder.shares == 0 and balance(holder.last, landings.nearest_kg(holder.landed)) >= 0)
}

spec fn is_acceptable(holder: Holder) -> Bool {
  keeps_limits(holder) and is_open_or_can_close(holder)
}

spec fn is_empty_account(allocation: Allocation) -> Bool {
  allocation.base == 0
    and allocation.settlement.carryover == 0
    and allocation.settlement.final == 0
    and allocation.settlement.carried_forward == 0
}

fn Group.stake(self, terms: Terms) -> Stake {
  proved require shares_of(self) <= Int.max_value()
  claim never panics
  claim is_stake_of(result, self, terms)

  Stake {
    shares: @holders.sum(holder => holder.shares),
    cap: percent_of(@cap_percent, terms.allowable_catch),
  }
}

fn Holder.allocate(self, landed: Conversion, base: Kg, terms: Terms) -> Allocation {
  proved require is_converted(landed, self)
  claim if base <= terms.allowable_catch and can_be_settled(self, terms) { succeeds }
  claim if succeeds { result.base == base and is_settled(result, self, terms) }

  carryover_percent: Percent = if @is_closed { 0 } else { terms.carryover_percent }
  settled =
    settlement.settle(@last, landed.kg, carryover_percent, base) else fail TooLarge.holder(@name)
  Allocation { base, landed, settlement: settled }
}

fn Group.allocate(
  self,
  landed: [Conversion],
  stake: Stake,
  base: Kg,
  terms: Terms,
) -> GroupAllocation {
  proved require are_converted(landed, self)
  proved require base == 0 or shares_of(self) > 0
  claim if base <= terms.allowable_catch and @holders.all(holder => can_be_settled(holder, terms)) {
    succeeds
  }

  claim if succeeds {
    result.stake == stake
      and result.base == base
      and base_of(result) == base
      and is_allocated(result, self, terms)
  }

  claim if succeeds { is_divided(result, self) }

  parts = divide(base, @holders.map(holder => holder.shares))
  var holders = List<Allocation>()
  for i, holder in @holders { holders.push(holder.allocate(landed[i], parts[i], terms)) }

  GroupAllocation { stake, base, holders }
}

fn Fishery.has_too_many_shares(self) -> Bool {
  claim never panics
  claim result == (@groups.sum(group => shares_of(group)) > Int.max_value())

  var total = 0
  for group in @groups {
    for holder in group.holders {
      total = total.checked_add(holder.shares.units) else return true
    }
  }

  false
}

// Returns the holders' landings as whole fish, in a list for each group.
fn Fishery.convert_landings(self) -> List<List<Conversion>> {
  claim if @groups.all(group => group.holders.all(holder => is_in_range(holder, @terms))) {
    succeeds
  }

  claim if succeeds {
    result.size == @groups.size and every g, group in @groups { are_converted(result[g], group) }
  }

  @groups.map(group => group.holders.map(holder => {
    landings.convert(holder.landed) else fail TooLarge.holder(holder.name)
  }))
}

// A closed account has no row in the balances, so an overrun that it still owed would be written
// off.
fn Holder.obstacle_to_closing(self, landed: Kg) -> Obstacle? {
  if @shares > 0 { return :shares }

  overrun = @last.overrun(landed)
  if overrun > 0 { :overrun(overrun) } else { none }
}

fn Holder.reason_to_refuse(self, landed: Kg) -> Reason? {
  if @last.broken_limit(landed, @shares) is some(limit) { return :broken_limit(limit) }
  if @is_closed and @obstacle_to_closing(landed) is some(obstacle) {
    return :cannot_close(obstacle)
  }

  none
}

// Any broken limit comes before an account that can't be closed. Then the first holder in order of
// name is chosen, whatever their group.
fn Fishery.first_refusal(self, landed: [List<Conversion>]) -> Refusal? {
  proved require landed.size == @groups.size
    and every g, group in @groups { are_converted(landed[g], group) }
  claim (result is none) == @groups.all(group => group.holders.all(holder => is_acceptable(holder)))

  var refused = List<Refusal>()
  for g, group in @groups {
    invariant refused.is_empty()
      == @groups[..g].all(done => done.holders.all(holder => is_acceptable(holder)))

    for h, holder in group.holders {
      if holder.reason_to_refuse(landed[g][h].kg) is some(reason) {
        refused.push(Refusal { holder: holder.name, reason })
      }
    }
  }

  refused.min_by(each => (each.reason is :cannot_close(_), name_key(each.holder)))
}

pub fn Fishery.open(self) -> Opening {
  claim if succeeds { result.groups.size == @groups.size }

  // The next three claims are SPEC.md's rules.

  // Base allocations plus the reserve equal the allowable catch exactly.
  claim if succeeds {
    result.groups.sum(group => base_of(group)) + result.reserve == @terms.allowable_catch
  }

  // No ownership group's base allocation exceeds its cap.
  claim if succeeds {
    every i, group in @groups {
      base_of(result.groups[i]) * whole_percent <= @terms.allowable_catch * group.cap_percent.units
    }
  }

  // An overrun too large to deduct this season is carried forward in full.
  claim if succeeds {
    every g, group in @groups {
      every h, holder in group.holders {
        carries_overrun_forward(result.groups[g].holders[h], holder)
      }
    }
  }

  claim terminates
  claim never panics

  // A season is refused only for a broken limit, an account that can't be closed, or amounts that
  // are too large to hold.
  claim if @groups.sum(group => shares_of(group)) <= Int.max_value()
      and @groups.all(group => group.holders.all(holder => can_be_settled(holder, @terms)))
      and @groups.all(group => group.holders.all(holder => is_open_or_can_close(holder))) {
    succeeds
  }

  // The reserve is never dipped into, and grows only if no group with shares has room for one more
  // kilogram.
  claim if succeeds { result.reserve >= @terms.reserve }
  claim if succeeds and result.reserve > @terms.reserve {
    every i, group in @groups {
      shares_of(group) == 0
        or (base_of(result.groups[i]) + 1) * whole_percent
          > @terms.allowable_catch * group.cap_percent.units
    }
  }

  // Every group gets the same rate for its shares, unless that would put it over its cap.
  claim if succeeds {
    result.rounds.last() is some(last) and every i, group in @groups {
      is_stake_of(result.groups[i].stake, group, @terms)
        and result.groups[i].base == base_of(result.groups[i])
        and is_fair(result.groups[i].base, result.groups[i].stake, last)
    }
  }

  // A group gets its cap, or at least its share with no caps at all, rounded down. So another
  // group's cap can cost it a spare kilogram, but no more.
  claim if succeeds {
    every group in result.groups {
      loses_only_to_own_cap(group.base, group.stake, result.rounds[0])
    }
  }

  // Every round that's reported is a true step of the redistribution, and none is left out.
  claim if succeeds {
    are_rounds_of(
      result.rounds,
      @terms.allowable_catch - @terms.reserve,
      result.groups.map(group => group.stake),
    )
  }

  // A group that's reported as over its cap, in whichever round, gets exactly its cap.
  claim if succeeds {
    every round in result.rounds {
      every group in result.groups {
        if exceeds_cap(group.stake, round) { group.base == group.stake.cap }
      }
    }
  }

  // Every holder gets their share of their group's kilograms. Their landings are converted, and
  // their last season is settled, exactly.
  claim if succeeds {
    every i, group in @groups { is_allocated(result.groups[i], group, @terms) }
  }

  // The groups' bases and the reserve come from the terms, the caps and the shares alone.
  claim if succeeds {
    is_shared_out(result, @terms, result.groups.map(group => group.stake))
  }

  // A group's kilograms are divided by its holders' shares alone.
  claim if succeeds {
    every i, group in @groups { is_divided(result.groups[i], group) }
  }

  // No season opens with a broken limit on transfers.
  claim if succeeds {
    @groups.all(group => group.holders.all(holder => keeps_limits(holder)))
  }

  // No season opens with a mark on an account that has shares or an overrun.
  claim if succeeds {
    @groups.all(group => group.holders.all(holder => is_open_or_can_close(holder)))
  }

  // Leaving a closed account out of the balances loses no allocation, and writes off no debt.
  claim if succeeds {
    every g, group in @groups {
      every h, holder in group.holders {
        if holder.is_closed { is_empty_account(result.groups[g].holders[h]) }
      }
    }
  }

  // Transfers never make or lose a kilogram, and never raise the limit on all carryover together.
  // These sums are defined in transfer_proofs.stet.
  spec are_transfers_paired = @groups.sum(group => net_leases(group.holders)) == 0
    and @groups.sum(group => net_debt(group.holders)) == 0
  claim if succeeds and are_transfers_paired {
    result.groups.sum(group => balances_of(group.holders))
      == @groups.sum(group => balances_without_transfers(group.holders))
  }

  claim if succeeds and are_transfers_paired {
    result.groups.sum(group => carryover_of(group.holders)) * whole_percent
      <= @groups.sum(group => last_allocations(group.holders)) * @terms.carryover_percent.units
  }

  if @has_too_many_shares() { fail TooLarge.shares }

  landed = @convert_landings()
  if @first_refusal(landed) is some(refusal) { fail refusal }

  stakes = @groups.map(group => group.stake(@terms))
  sharing = caps.share_out(@terms.allowable_catch - @terms.reserve, stakes)
  var groups = List<GroupAllocation>()
  for i, group in @groups {
    invariant groups.size == i and every done in 0..i {
      groups[done].stake == stakes[done] and groups[done].base == sharing.kg[done]
    }

    groups.push(group.allocate(landed[i], stakes[i], sharing.kg[i], @terms))
  }

  // The claim that the bases come from `share_out` is slow to prove without this.
  prove groups.map(group => group.stake) == stakes
  proof groups_add_up(groups, @groups, @terms)
  Opening { reserve: @terms.reserve + sharing.unplaced, rounds: sharing.rounds, groups }
}
