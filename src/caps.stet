// Shares the catch among ownership groups, and redistributes whatever is above a cap.
//
// Each round shares out again, exactly, all that the held groups leave. That's the same as handing
// on only the excess, but nothing is rounded until the last round, so errors can't pile up.
import ./rounding { divide, is_rounded_share }
import ./units { Kg, Shares }

pub data Stake { shares: Shares, cap: Kg }

// The kilograms on offer to the groups that aren't yet held at their caps, and those groups'
// shares.
pub data Round { kg: Kg, shares: Shares }

// `kg` has an amount for each stake. `unplaced` is what no group could take.
pub data Sharing { rounds: List<Round>, kg: List<Kg>, unplaced: Kg }

// The group's exact share of the round is more than its cap. The claims use this and none of the
// three methods below, so that a slip in one of those can't change what's claimed.
pub spec fn exceeds_cap(stake: Stake, round: Round) -> Bool {
  round.kg * stake.shares.units > stake.cap * round.shares.units
}

// Each round offers more for a share than the one before, so a group that's over stays over.
pub fn Stake.is_over_cap(self, round: Round) -> Bool {
  claim result == exceeds_cap(self, round)

  i128(round.kg) * @shares.units > i128(@cap) * round.shares.units
}

fn Stake.capped_kg(self, round: Round) -> Kg {
  if @is_over_cap(round) { @cap } else { 0 }
}

fn Stake.open_shares(self, round: Round) -> Shares {
  if @is_over_cap(round) { 0 } else { @shares }
}

spec fn capped_total(stakes: [Stake], round: Round) -> Int {
  stakes.sum(stake => if exceeds_cap(stake, round) { stake.cap } else { 0 })
}

spec fn open_total(stakes: [Stake], round: Round) -> Int {
  stakes.sum(stake => if exceeds_cap(stake, round) { 0 } else { stake.shares.units })
}

// `next` offers what's left once the groups that are over in `round` are held at their caps.
spec fn follows(next: Round, round: Round, pool: Int, stakes: [Stake]) -> Bool {
  next.kg == pool - capped_total(stakes, round) and next.shares.units == open_total(stakes, round)
}

// The first round offers the whole pool to all of the shares. Each later one follows from the one
// before, and holds at least one more group. The last puts no further group over its cap.
pub spec fn are_rounds_of(rounds: [Round], pool: Int, stakes: [Stake]) -> Bool {
  rounds.last() is some(last)
    and rounds[0].kg == pool
    and rounds[0].shares.units == stakes.sum(stake => stake.shares.units)
    and follows(last, last, pool, stakes)
    and every i in 1..rounds.size {
      follows(rounds[i], rounds[i - 1], pool, stakes) and rounds[i].shares < rounds[i - 1].shares
    }
}

// A share is worth at least as much in `later` as in `earlier`.
spec fn offers_no_less(later: Round, earlier: Round) -> Bool {
  earlier.kg * later.shares.units <= later.kg * earlier.shares.units
}

// Returns the rounds up to the first that puts no further group over its cap.
fn redistribute(pool: Kg, stakes: [Stake]) -> List<Round> {
  proved require stakes.sum(stake => stake.shares.units) <= Int.max_value()
  claim terminates
  claim never panics
  claim are_rounds_of(result, pool, stakes)
  claim result.last() is some(last) and offers_no_less(last, result[0])
  claim result.last() is some(last) and every earlier in result {
    every stake in stakes {
      if exceeds_cap(stake, earlier) { exceeds_cap(stake, last) }
    }
  }

  var round = Round { kg: pool, shares: stakes.sum(stake => stake.shares) }
  var rounds: List<Round> = [round]
  spec var previous = Round { kg: 0, shares: 1 }  // No group is over in this one.
  loop {
    invariant rounds.last() == round and follows(round, previous, pool, stakes)
    invariant every stake in stakes {
      if exceeds_cap(stake, previous) { exceeds_cap(stake, round) }
    }

    invariant rounds[0].kg == pool
      and rounds[0].shares.units == stakes.sum(stake => stake.shares.units)
    invariant every i in 1..rounds.size {
      follows(rounds[i], rounds[i - 1], pool, stakes) and rounds[i].shares < rounds[i - 1].shares
    }

    invariant offers_no_less(round, rounds[0])
    invariant every earlier in rounds {
      every stake in stakes {
        if exceeds_cap(stake, earlier) { exceeds_cap(stake, round) }
      }
    }

    decreases round.shares.units

    proof holding_more_frees_fish(stakes, previous, round)
    prove capped_total(stakes, round) <= pool
    prove open_total(stakes, round) <= round.shares.units
    proof methods_give_totals(stakes, round)
    next = Round {
      kg: pool - stakes.sum(stake => stake.capped_kg(round)),
      shares: stakes.sum(stake => stake.open_shares(round)),
    }

    prove follows(next, round, pool, stakes)
    if next == round { return rounds }

    prove every stake in stakes {
      if exceeds_cap(stake, round) { exceeds_cap(stake, next) }
    } by {
      stays_over(stake, round, next)
    }

    proof rate_only_rises(rounds[0], round, next)
    spec previous = round
    rounds.push(next)
    round = next
  }
}

// A group gets its cap if the last round's rate would put it over, and otherwise its share at that
// rate, rounded up or down.
pub spec fn is_fair(kg: Int, stake: Stake, last: Round) -> Bool {
  if exceeds_cap(stake, last) {
    kg == stake.cap
  } else if stake.shares == 0 {
    kg == 0
  } else {
    is_rounded_share(kg, last.kg, stake.shares.units, last.shares.units)
  }
}

// `kg` is the group's whole cap, or else no less than its share of the first round, rounded down.
// That round is what everyone would get if there were no caps.
pub spec fn loses_only_to_own_cap(kg: Int, stake: Stake, first: Round) -> Bool {
  stake.shares == 0
    or kg == stake.cap
    or (kg + 1) * first.shares.units > first.kg * stake.shares.units
}

// The stakes' shares have to add up to a total that a Shares can hold.
pub fn share_out(pool: Kg, stakes: [Stake]) -> Sharing {
  proved require stakes.sum(stake => stake.shares.units) <= Int.max_value()
  claim terminates
  claim never panics
  claim result.kg.size == stakes.size
  claim result.kg.sum() + result.unplaced == pool
  claim every i, stake in stakes { result.kg[i] <= stake.cap }
  claim are_rounds_of(result.rounds, pool, stakes)
  claim result.rounds.last() is some(last)
    and every i, stake in stakes { is_fair(result.kg[i], stake, last) }
  claim every round in result.rounds {
    every i, stake in stakes {
      if exceeds_cap(stake, round) { result.kg[i] == stake.cap }
    }
  }

  claim every i, stake in stakes { loses_only_to_own_cap(result.kg[i], stake, result.rounds[0]) }

  claim if result.unplaced > 0 {
    every i, stake in stakes { stake.shares == 0 or result.kg[i] == stake.cap }
  }

  rounds = redistribute(pool, stakes)
  last = rounds.last() else panic("there's always a first round")

  // A cap is a whole number, so rounding up a share that's within it can't pass it.
  parts = divide(last.kg, stakes.map(stake => stake.open_shares(last)))
  proof methods_give_totals(stakes, last)
  var kg = List<Kg>()
  for i, stake in stakes {
    invariant kg.size == i and every done in 0..i {
      kg[done] <= stakes[done].cap and is_fair(kg[done], stakes[done], last)
    }

    invariant kg.sum() == capped_total(stakes[..i], last) + parts[..i].sum()

    kg.push(stake.capped_kg(last) + parts[i])
  }

  prove every i, stake in stakes { loses_only_to_own_cap(kg[i], stake, rounds[0]) } by {
    fair_share_is_no_loss(kg[i], stake, rounds[0], last)
  }

  Sharing { rounds, kg, unplaced: if last.shares == 0 { last.kg } else { 0 } }
}

// The groups that go over between two rounds take less, at their caps, than the later one offered.
proof fn holding_more_frees_fish(stakes: [Stake], earlier: Round, later: Round) {
  require every stake in stakes {
    if exceeds_cap(stake, earlier) { exceeds_cap(stake, later) }
  }

  spec kg = capped_total(stakes, later) - capped_total(stakes, earlier)
  spec shares = open_total(stakes, earlier) - open_total(stakes, later)
  claim shares == 0 and kg == 0 or shares > 0 and kg * later.shares.units < later.kg * shares

  if stakes.size > 0 {
    holding_more_frees_fish(stakes[..stakes.size - 1], earlier, later)
  }
}

proof fn stays_over(stake: Stake, earlier: Round, later: Round) {
  require earlier.kg * later.shares.units < later.kg * earlier.shares.units
  claim if exceeds_cap(stake, earlier) { exceeds_cap(stake, later) }
}

proof fn rate_only_rises(first: Round, round: Round, next: Round) {
  require round.shares > 0, offers_no_less(round, first), offers_no_less(next, round)
  claim offers_no_less(next, first)
}

proof fn fair_share_is_no_loss(kg: Kg, stake: Stake, first: Round, last: Round) {
  require is_fair(kg, stake, last), offers_no_less(last, first), stake.shares <= first.shares
  claim loses_only_to_own_cap(kg, stake, first)
}

proof fn methods_give_totals(stakes: [Stake], round: Round) {
  claim stakes.sum(stake => stake.capped_kg(round)) == capped_total(stakes, round)
  claim stakes.sum(stake => stake.open_shares(round).units) == open_total(stakes, round)
}
