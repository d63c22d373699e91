// Last season's account for each holder, which staff check against their register.
import csv
import ./entries { list_entries }
import ./season { Fishery, Opening }

pub fn settlement_sheet(fishery: Fishery, opening: Opening) -> Text {
  var sheet = csv.Writer.for_people(',', line_ending: :lf)
  sheet.write_row([
    "season", "holder", "allocation_kg", "leased_in_kg", "leased_out_kg", "landed_kg", "owed_kg",
    "debt_in_kg", "debt_out_kg", "overrun_kg", "unused_kg", "carryover_kg",
  ])
  for entry in list_entries(fishery, opening) {
    last = entry.holder.last
    settled = entry.allocation.settlement
    sheet.write_row([
      "{Int(fishery.terms.year) - 1}",
      entry.holder.name,
      "{last.allocation}",
      "{last.transfers.leased_in}",
      "{last.transfers.leased_out}",
      "{entry.allocation.landed.kg}",
      "{last.owed}",
      "{last.transfers.debt_in}",
      "{last.transfers.debt_out}",
      "{settled.overrun}",
      "{settled.unused}",
      "{settled.carryover}",
    ])
  }

  sheet.take_text()
}
