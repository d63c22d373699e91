// The office's overview of a season.
import unicode
import ./entries { list_entries }
import ./season { Fishery, Opening }

fn cells(amounts: [i128]) -> List<Text> { amounts.map(kg => kg.text().with_commas()) }

fn catch_table(fishery: Fishery, opening: Opening) -> Text {
  terms = fishery.terms
  var rows: List<List<Text>> = [
    ["Base allocations", opening.groups.sum(group => group.base).with_commas()],
    ["Reserve set aside", terms.reserve.with_commas()],
  ]
  if opening.reserve > terms.reserve {
    rows.push(["Reserve that no group could take", (opening.reserve - terms.reserve).with_commas()])
  }

  rows.push(["Allowable catch", terms.allowable_catch.with_commas()])

  unicode.format_table(rows, [:left, :right])
}

fn group_table(fishery: Fishery, opening: Opening) -> Text {
  var rows: List<List<Text>> = [["Group", "Cap", "Base"]]
  for i, group in opening.groups {
    var row: List<Text> = [
      fishery.groups[i].name,
      group.stake.cap.with_commas(),
      group.base.with_commas(),
    ]
    if opening.rounds.find_where(round => group.stake.is_over_cap(round)) is some(round) {
      row.push("held at its cap in round {round + 1}")
    }

    rows.push(row)
  }

  unicode.format_table(rows, [:left, :right, :right])
}

fn holder_table(fishery: Fishery, opening: Opening) -> Text {
  var rows: List<List<Text>> = [
    ["Holder", "Group", "Base", "Carryover", "Deducted", "Final", "Still owed"],
  ]
  var totals = [i128(0); 5]
  for entry in list_entries(fishery, opening) {
    settled = entry.allocation.settlement
    amounts: [i128; 5] = [
      entry.allocation.base,
      settled.carryover,
      settled.deducted,
      settled.final,
      settled.carried_forward,
    ]
    for i, kg in amounts { totals[i] += kg }
    rows.push([entry.holder.name, entry.group.name] + cells(amounts))
  }

  rows.push(["Total", ""] + cells(totals))

  unicode.format_table(rows, [:left, :left, :right, :right, :right, :right, :right])
}

pub fn summary(fishery: Fishery, opening: Opening) -> Text {
  [
    "Season {fishery.terms.year}, in kilograms of whole fish\n",
    catch_table(fishery, opening),
    group_table(fishery, opening),
    holder_table(fishery, opening),
  ].join("\n")
}
