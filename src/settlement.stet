// Settles a holder's last season, and applies the outcome to this season's base allocation.
import ./transfers { Totals }
import ./units { Kg, Percent, Shares, is_percent_of, percent_of, whole_percent }

// `owed` is what was still left of earlier overruns once `allocation` had been issued. Both are as
// they were before any transfer.
pub data LastSeason { allocation: Kg, owed: Kg, transfers: Totals = Totals {} }

pub data Settlement {
  held: Kg,
  overrun: Kg,
  unused: Kg,
  carryover_limit: Kg,
  carryover: Kg,
  deducted: Kg,
  carried_forward: Kg,
  final: Kg,
}

pub spec fn held_kg(last: LastSeason) -> Int {
  last.allocation + last.transfers.leased_in - last.transfers.leased_out
}

// It's negative for a holder who handed over more than they took over.
pub spec fn debt_taken(last: LastSeason) -> Int { last.transfers.debt_in - last.transfers.debt_out }

// What a holder had left at the end of last season. It's negative for an overrun.
pub spec fn balance(last: LastSeason, landed: Int) -> Int {
  held_kg(last) - landed - last.owed - debt_taken(last)
}

// An overrun is all deducted or carried forward, and it's carried only when nothing is left to
// deduct it from. Nobody else loses a kilogram.
pub spec fn repays_overrun(settlement: Settlement, balance: Int, base: Int) -> Bool {
  settlement.deducted + settlement.carried_forward == max(-balance, 0)
    and (settlement.carried_forward == 0 or settlement.final == 0)
    and settlement.final == base + settlement.carryover - settlement.deducted
}

// The carryover is the most whole kilograms that are both unused and within the limit.
pub spec fn limits_carryover(carryover: Int, balance: Int, held: Int, limit: Percent) -> Bool {
  carryover <= max(balance, 0)
    and carryover * whole_percent <= held * limit.units
    and (carryover == max(balance, 0) or (carryover + 1) * whole_percent > held * limit.units)
}

// The figures that a statement shows on the way to the carryover or the deduction are right too.
pub spec fn has_right_working(
  settlement: Settlement,
  balance: Int,
  held: Int,
  limit: Percent,
) -> Bool {
  settlement.held == held
    and settlement.overrun == max(-balance, 0)
    and settlement.unused == max(balance, 0)
    and is_percent_of(settlement.carryover_limit, limit, held)
}

fn LastSeason.held(self) -> i128 {
  i128(@allocation) + @transfers.leased_in - @transfers.leased_out
}

// All that's set against what the holder held.
fn LastSeason.used(self, landed: Kg) -> i128 {
  i128(landed) + @owed + @transfers.debt_in - @transfers.debt_out
}

// The overrun once every transfer is counted.
pub fn LastSeason.overrun(self, landed: Kg) -> i128 {
  claim result == max(-balance(self, landed), 0)

  max(@used(landed) - @held(), 0)
}

// A limit on a holder's transfers that they broke, and by how many kilograms.
pub type BrokenLimit = leased_out(i128) | debt_out(i128) | debt_in_without_shares(i128)

spec fn overrun_with_leases_alone(last: LastSeason, landed: Int) -> Int {
  max(landed + last.owed - held_kg(last), 0)
}

pub spec fn is_within_limits(last: LastSeason, landed: Int, shares: Shares) -> Bool {
  held_kg(last) >= 0
    and -debt_taken(last) <= overrun_with_leases_alone(last, landed)
    and (shares > 0 or debt_taken(last) <= 0)
}

// Returns the first limit that the holder's transfers break. `shares` is what they have now.
pub fn LastSeason.broken_limit(self, landed: Kg, shares: Shares) -> BrokenLimit? {
  claim (result is none) == is_within_limits(self, landed, shares)
  claim if result is some(broken) {
    match broken {
      :leased_out(kg) => kg > 0 and kg == -held_kg(self)
      :debt_out(kg) => kg > 0 and kg == -debt_taken(self) - overrun_with_leases_alone(self, landed)
      :debt_in_without_shares(kg) => kg > 0 and kg == debt_taken(self) and shares == 0
    }
  }

  // Nobody gains unused kilograms by handing over a debt that they don't have.
  claim if result is none {
    balance(self, landed) <= max(held_kg(self) - landed - @owed, 0)
  }

  held = @held()
  if held < 0 { return :leased_out(-held) }

  handed_over = i128(@transfers.debt_out) - @transfers.debt_in
  most_to_hand_over = max(i128(landed) + @owed - held, 0)
  if handed_over > most_to_hand_over { return :debt_out(handed_over - most_to_hand_over) }
  if shares == 0 and handed_over < 0 { return :debt_in_without_shares(-handed_over) }

  none
}

// `landed` is in kilograms of whole fish. Returns none if an amount is too large to hold, or if the
// holder passed on more quota or debt than there was, which `broken_limit` rules out.
pub fn settle(last: LastSeason, landed: Kg, carryover_percent: Percent, base: Kg) -> Settlement? {
  claim if 0 <= landed + last.owed + debt_taken(last) <= Int.max_value()
      and 0 <= held_kg(last) <= Int.max_value() - base {
    result is not none
  }

  claim if result is some(settled) {
    repays_overrun(settled, balance(last, landed), base)
      and limits_carryover(
        settled.carryover,
        balance(last, landed),
        held_kg(last),
        carryover_percent,
      )
  }

  claim if result is some(settled) {
    has_right_working(settled, balance(last, landed), held_kg(last), carryover_percent)
  }

  // Nobody gains by overfishing: over the two seasons, what a holder takes and may still take, less
  // what they go on owing, is no more than they were issued or got from other holders.
  claim if result is some(settled) {
    landed + settled.final - settled.carried_forward
      <= held_kg(last) - last.owed - debt_taken(last) + base
  }

  held = try Kg.of(last.held())
  used = try Kg.of(last.used(landed))
  overrun = Kg(last.overrun(landed))
  unused = max(held - used, 0)
  carryover_limit = percent_of(carryover_percent, held)
  carryover = min(unused, carryover_limit)
  deducted = min(overrun, base)

  Settlement {
    held,
    overrun,
    unused,
    carryover_limit,
    carryover,
    deducted,
    carried_forward: overrun - deducted,
    final: try (base - deducted).checked_add(carryover),
  }
}
