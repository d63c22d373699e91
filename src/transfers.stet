// The leases and debts that holders passed to each other last season.
import ./units { Kg }

// All of one holder's transfers. "In" is debt that they took over, and "out" is debt handed over.
pub data Totals { leased_in: Kg = 0, leased_out: Kg = 0, debt_in: Kg = 0, debt_out: Kg = 0 }
