// The leases and debts that holders passed to each other last season.
import ./units { Kg }

pub type Kind = lease | debt

// All of one holder's transfers. "In" is debt that they took over, and "out" is debt handed over.
pub data Totals { leased_in: Kg = 0, leased_out: Kg = 0, debt_in: Kg = 0, debt_out: Kg = 0 }

// Adds up transfers for each holder, by the key of their name.
pub type Ledger { totals: Map<Text, Totals> }
  // Whatever one holder gave, another received.
  claim @totals.values().sum(each => each.leased_in - each.leased_out) == 0
  claim @totals.values().sum(each => each.debt_in - each.debt_out) == 0

pub fn Ledger.new() -> Ledger { Ledger { totals: Map() } }

pub fn Ledger.totals_of(self, holder: Str) -> Totals { @totals.get(holder) else Totals {} }

spec fn has_grown(after: Totals, before: Totals, kind: Kind, kg_in: Int, kg_out: Int) -> Bool {
  is_lease = kind is :lease
  after.leased_in == before.leased_in + (if is_lease { kg_in } else { 0 })
    and after.leased_out == before.leased_out + (if is_lease { kg_out } else { 0 })
    and after.debt_in == before.debt_in + (if is_lease { 0 } else { kg_in })
    and after.debt_out == before.debt_out + (if is_lease { 0 } else { kg_out })
}

// Returns false if a total would be too large to hold.
pub fn Ledger.record(edit self, kind: Kind, from: Str, to: Str, kg: Kg) -> Bool {
  require from != to
  spec gave = (old self).totals_of(from)
  spec got = (old self).totals_of(to)
  claim result == match kind {
    :lease => max(gave.leased_out, got.leased_in) + kg <= Int.max_value()
    :debt => max(gave.debt_out, got.debt_in) + kg <= Int.max_value()
  }

  // The kilograms are added to one total of each of the two holders, and nothing else changes.
  claim if result {
    every holder: Text {
      has_grown(
        @totals_of(holder),
        (old self).totals_of(holder),
        kind,
        if holder == to { kg } else { 0 },
        if holder == from { kg } else { 0 },
      )
    }
  }

  var giver = @totals_of(from), receiver = @totals_of(to)
  match kind {
    :lease => {
      giver.leased_out = giver.leased_out.checked_add(kg) else return false
      receiver.leased_in = receiver.leased_in.checked_add(kg) else return false
    }
    :debt => {
      giver.debt_out = giver.debt_out.checked_add(kg) else return false
      receiver.debt_in = receiver.debt_in.checked_add(kg) else return false
    }
  }

  @totals[from] = giver
  @totals[to] = receiver
  true
}
