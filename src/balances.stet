// The sheet that records a season's allocations, and becomes the next season's last_season.csv.
import csv
import ./entries { list_entries }
import ./season { Fishery, Opening }

// Every row has the sheet's totals, so that whichever rows survive show that others were lost.
// A closed account has nothing and owes nothing, and gets no row.
pub fn balances(fishery: Fishery, opening: Opening) -> Text {
  var entries = list_entries(fishery, opening)
  entries.retain(entry => not entry.holder.is_closed)
  total_allocation = entries.sum(entry => i128(entry.allocation.settlement.final))
  total_owed = entries.sum(entry => i128(entry.allocation.settlement.carried_forward))

  var sheet = csv.Writer.for_people(',', line_ending: :lf)
  sheet.write_row([
    "season", "holder", "base_kg", "carryover_kg", "deducted_kg", "allocation_kg", "owed_kg",
    "total_allocation_kg", "total_owed_kg",
  ])
  for entry in entries {
    settled = entry.allocation.settlement
    sheet.write_row([
      "{fishery.terms.year}",
      entry.holder.name,
      "{entry.allocation.base}",
      "{settled.carryover}",
      "{settled.deducted}",
      "{settled.final}",
      "{settled.carried_forward}",
      "{total_allocation}",
      "{total_owed}",
    ])
  }

  sheet.take_text()
}
