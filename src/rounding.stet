// Divides whole kilograms in proportion to shares.
import ./units { Kg, Shares, WholeKg }

// `part` is `kg * shares / all_shares`, rounded up or down.
pub spec fn is_rounded_share(part: Int, kg: Int, shares: Int, all_shares: Int) -> Bool {
  (part - 1) * all_shares < kg * shares < (part + 1) * all_shares
}

// Uses the largest remainder method. Every part is rounded down, and the kilograms that are left go
// one each to the largest fractions, or to the earlier of two equal ones. If there are no shares,
// nobody gets anything.
pub fn divide(kg: Kg, holdings: [Shares]) -> List<Kg> {
  spec all_shares = holdings.sum(shares => shares.units)
  claim result.size == holdings.size
  claim result.sum() == if all_shares > 0 { kg } else { 0 }
  claim every i, shares in holdings {
    if shares == 0 {
      result[i] == 0
    } else {
      is_rounded_share(result[i], kg, shares.units, all_shares)
    }
  }

  parts = WholeKg.units(kg).split_by_weights(holdings.map(shares => shares.units))
    else return List.filled(holdings.size, 0)
  parts.map(part => part.units)
}
