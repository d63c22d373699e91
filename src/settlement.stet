// Settles a holder's last season, and applies the outcome to this season's base allocation.
import ./units { Kg, Percent, is_percent_of, percent_of, whole_percent }

// `owed` is what was still left of earlier overruns once `allocation` had been issued.
pub data LastSeason { allocation: Kg, owed: Kg }

pub data Settlement {
  overrun: Kg,
  unused: Kg,
  carryover_limit: Kg,
  carryover: Kg,
  deducted: Kg,
  carried_forward: Kg,
  final: Kg,
}

// What a holder had left at the end of last season. It's negative for an overrun.
pub spec fn balance(last: LastSeason, landed: Int) -> Int { last.allocation - last.owed - landed }

// An overrun is all deducted or carried forward, and it's carried only when nothing is left to
// deduct it from. Nobody else loses a kilogram.
pub spec fn repays_overrun(settlement: Settlement, balance: Int, base: Int) -> Bool {
  settlement.deducted + settlement.carried_forward == max(-balance, 0)
    and (settlement.carried_forward == 0 or settlement.final == 0)
    and settlement.final == base + settlement.carryover - settlement.deducted
}

// The carryover is the most whole kilograms that are both unused and within the limit.
pub spec fn limits_carryover(
  carryover: Int,
  balance: Int,
  allocation: Int,
  limit: Percent,
) -> Bool {
  carryover <= max(balance, 0)
    and carryover * whole_percent <= allocation * limit.units
    and (carryover == max(balance, 0) or (carryover + 1) * whole_percent > allocation * limit.units)
}

// The figures that a statement shows on the way to the carryover or the deduction are right too.
pub spec fn has_right_working(
  settlement: Settlement,
  balance: Int,
  allocation: Int,
  limit: Percent,
) -> Bool {
  settlement.overrun == max(-balance, 0)
    and settlement.unused == max(balance, 0)
    and is_percent_of(settlement.carryover_limit, limit, allocation)
}

// `landed` is in kilograms of whole fish. Returns none if an amount is too large to hold.
pub fn settle(last: LastSeason, landed: Kg, carryover_percent: Percent, base: Kg) -> Settlement? {
  claim if landed + last.owed <= Int.max_value() and base + last.allocation <= Int.max_value() {
    result is not none
  }

  claim if result is some(settled) {
    repays_overrun(settled, balance(last, landed), base)
      and limits_carryover(
        settled.carryover,
        balance(last, landed),
        last.allocation,
        carryover_percent,
      )
  }

  claim if result is some(settled) {
    has_right_working(settled, balance(last, landed), last.allocation, carryover_percent)
  }

  // Nobody gains by overfishing: over the two seasons, what a holder takes and may still take, less
  // what they go on owing, is no more than they were issued.
  claim if result is some(settled) {
    landed + settled.final - settled.carried_forward <= last.allocation - last.owed + base
  }

  used = try landed.checked_add(last.owed)
  overrun = max(used - last.allocation, 0)
  unused = max(last.allocation - used, 0)
  carryover_limit = percent_of(carryover_percent, last.allocation)
  carryover = min(unused, carryover_limit)
  deducted = min(overrun, base)

  Settlement {
    overrun,
    unused,
    carryover_limit,
    carryover,
    deducted,
    carried_forward: overrun - deducted,
    final: try (base - deducted).checked_add(carryover),
  }
}
