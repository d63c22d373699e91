// The sheet that records a season's allocations, and becomes the next season's last_season.csv.
import csv
import ./season { Fishery, Opening }

pub fn balances(fishery: Fishery, opening: Opening) -> Text {
  var sheet = csv.Writer.for_people(',', line_ending: :lf)
  sheet.write_row([
    "season", "holder", "base_kg", "carryover_kg", "deducted_kg", "allocation_kg", "owed_kg",
  ])
  for entry in fishery.entries(opening) {
    settled = entry.allocation.settlement
    sheet.write_row([
      "{fishery.terms.year}",
      entry.holder.name,
      "{entry.allocation.base}",
      "{settled.carryover}",
      "{settled.deducted}",
      "{settled.final}",
      "{settled.carried_forward}",
    ])
  }

  sheet.take_text()
}
