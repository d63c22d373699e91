// Settles a holder's last season, and applies the outcome to this season's base allocation.
import ./transfers { Totals }
import ./units { Kg, Percent, is_percent_of, percent_of, whole_percent }

// `owed` is what was still left of earlier overruns once `allocation` had been issued. Both are as
// they were before any transfer.
pub data LastSeason { allocation: Kg, owed: Kg, transfers: Totals = Totals {} }

pub data Settlement {
  held: Kg,
  overrun: Kg,
  unused: Kg,
  carryover_limit: Kg,
  carryover: Kg,
  deducted: Kg,
  carried_forward: Kg,
  final: Kg,
}

pub spec fn held_kg(last: LastSeason) -> Int {
  last.allocation + last.transfers.leased_in - last.transfers.leased_out
}

// It's negative for a holder who handed over more than they took over.
pub spec fn debt_taken(last: LastSeason) -> Int { last.transfers.debt_in - last.transfers.debt_out }

// What a holder had left at the end of last season. It's negative for an overrun.
pub spec fn balance(last: LastSeason, landed: Int) -> Int {
  held_kg(last) - landed - last.owed - debt_taken(last)
}

// An overrun is all deducted or carried forward, and it's carried only when nothing is left to
// deduct it from. Nobody else loses a kilogram.
pub spec fn repays_overrun(settlement: Settlement, balance: Int, base: Int) -> Bool {
  settlement.deducted + settlement.carried_forward == max(-balance, 0)
    and (settlement.carried_forward == 0 or settlement.final == 0)
    and settlement.final == base + settlement.carryover - settlement.deducted
}

// The carryover is the most whole kilograms that are both unused and within the limit.
pub spec fn limits_carryover(carryover: Int, balance: Int, held: Int, limit: Percent) -> Bool {
  carryover <= max(balance, 0)
    and carryover * whole_percent <= held * limit.units
    and (carryover == max(balance, 0) or (carryover + 1) * whole_percent > held * limit.units)
}

// The figures that a statement shows on the way to the carryover or the deduction are right too.
pub spec fn has_right_working(
  settlement: Settlement,
  balance: Int,
  held: Int,
  limit: Percent,
) -> Bool {
  settlement.held == held
    and settlement.overrun == max(-balance, 0)
    and settlement.unused == max(balance, 0)
    and is_percent_of(settlement.carryover_limit, limit, held)
}

fn LastSeason.held(self) -> i128 {
  i128(@allocation) + @transfers.leased_in - @transfers.leased_out
}

// `landed` is in kilograms of whole fish. Returns none if an amount is too large to hold, or if the
// holder passed on more quota or debt than there was.
pub fn settle(last: LastSeason, landed: Kg, carryover_percent: Percent, base: Kg) -> Settlement? {
  claim if 0 <= landed + last.owed + debt_taken(last) <= Int.max_value()
      and 0 <= held_kg(last) <= Int.max_value() - base {
    result is not none
  }

  claim if result is some(settled) {
    repays_overrun(settled, balance(last, landed), base)
      and limits_carryover(
        settled.carryover,
        balance(last, landed),
        held_kg(last),
        carryover_percent,
      )
  }

  claim if result is some(settled) {
    has_right_working(settled, balance(last, landed), held_kg(last), carryover_percent)
  }

  // Nobody gains by overfishing: over the two seasons, what a holder takes and may still take, less
  // what they go on owing, is no more than they were issued or got from other holders.
  claim if result is some(settled) {
    landed + settled.final - settled.carried_forward
      <= held_kg(last) - last.owed - debt_taken(last) + base
  }

  held = try Kg.of(last.held())
  used = try Kg.of(i128(landed) + last.owed + last.transfers.debt_in - last.transfers.debt_out)
  overrun = max(used - held, 0)
  unused = max(held - used, 0)
  carryover_limit = percent_of(carryover_percent, held)
  carryover = min(unused, carryover_limit)
  deducted = min(overrun, base)

  Settlement {
    held,
    overrun,
    unused,
    carryover_limit,
    carryover,
    deducted,
    carried_forward: overrun - deducted,
    final: try (base - deducted).checked_add(carryover),
  }
}
