// Writes a season's folder for the tests. This is the one place that knows each sheet's file name
// and usual headings, so a test gives only its rows.
import ./records { Records }
import ./sheet { Sheet }

pub data Headings {
  season: Text = "season,allowable_catch_kg,reserve_kg,carryover_percent",
  groups: Text = "group,cap_percent",
  holders: Text = "holder,group,shares",
  factors: Text = "form,factor",
  last_season: Text = "season,holder,allocation_kg,owed_kg",
  landings: Text = "season,holder,form,weight_kg",
  transfers: Text = "season,kind,from_holder,to_holder,amount_kg",
}

// The headings of three sheets, with their optional columns.
pub const with_total_weight = "{Headings {}.season},total_weight_kg"
pub const with_marks = "{Headings {}.holders},closed"
pub const with_totals = "{Headings {}.last_season},total_allocation_kg,total_owed_kg"

// Each sheet's rows. The defaults are a valid season in which Bo is the only holder.
pub data Folder {
  headings: Headings = Headings {},
  season: List<Text> = ["2027,1000,100,10"],
  groups: List<Text> = ["South,60"],
  holders: List<Text> = ["Bo,South,2.5"],
  factors: List<Text> = ["gutted,1.17"],
  last_season: List<Text> = ["2026,Bo,500,7"],
  landings: List<Text> = ["2026,Bo,gutted,10.5"],
  transfers: List<Text>? = none,
}

// A season that's small enough to work out by hand. Ann lands 26 kg too much, and Bo still owes
// 3,000 kg.
pub const two_holders = Folder {
  headings: Headings { landings: "date,holder,form,weight_kg,season" },
  season: ["2027,100000,25000,10"],
  groups: ["North,100", "South,100"],
  holders: ["Ann,North,2", "Bo,South,1"],
  factors: ["whole,1", "gutted,1.25"],
  last_season: ["2026,Ann,40000,0", "2026,Bo,0,3000"],
  landings: ["2026-11-02,Ann,gutted,32000.400,2026", "2027-01-04,Ann,whole,25.000,2026"],
}

// The caps take three rounds. Ann and Cy have kilograms unused, Bo has an overrun of 10 kg, and Di
// one of 148 kg, which is more than her base.
pub const four_groups = Folder {
  season: ["2027,1001,100,10"],
  groups: ["North,30", "East,30", "South,30", "West,30"],
  holders: ["Ann,North,33.5", "Al,North,16.5", "Bo,East,28", "Cy,South,12", "Di,West,10"],
  factors: ["whole,1", "gutted,1.25"],
  last_season: [
    "2026,Ann,205,0", "2026,Al,100,0", "2026,Bo,300,0", "2026,Cy,160,0", "2026,Di,0,90",
  ],
  landings: [
    "2026,Ann,whole,100",
    "2026,Al,whole,100",
    "2026,Bo,gutted,248",
    "2026,Cy,whole,155",
    "2026,Di,gutted,30.2",
    "2026,Di,whole,20",
  ],
}

fn sheet_of(file: Str, headings: Str, rows: [Text]) -> Sheet {
  Sheet { file, text: "{headings}\n{rows.map(row => "{row}\n").join("")}" }
}

pub fn Folder.sheets(self) -> List<Sheet> {
  var sheets: List<Sheet> = [
    sheet_of("season.csv", @headings.season, @season),
    sheet_of("groups.csv", @headings.groups, @groups),
    sheet_of("holders.csv", @headings.holders, @holders),
    sheet_of("factors.csv", @headings.factors, @factors),
    sheet_of("last_season.csv", @headings.last_season, @last_season),
    sheet_of("landings.csv", @headings.landings, @landings),
  ]
  if @transfers is some(rows) {
    sheets.push(sheet_of("transfers.csv", @headings.transfers, rows))
  }

  sheets
}

// `sheets` is in the order that `Folder.sheets` gives.
pub fn records_of(sheets: [Sheet]) -> Records {
  [season, groups, holders, factors, last_season, landings, ..] =
    sheets else panic("there are six or seven")
  Records { season, groups, holders, factors, last_season, landings, transfers: sheets.get(6) }
}

pub fn Folder.records(self) -> Records { records_of(@sheets()) }

// The default Folder's records, with any rows added to its sheets, or with another season.
pub fn records_with(
  season: Str = Folder {}.season[0],
  groups: Str = "",
  holders: Str = "",
  factors: Str = "",
  last: Str = "",
  landed: Str = "",
) -> Records {
  var folder = Folder { season: [season] }
  folder.groups.push(groups)
  folder.holders.push(holders)
  folder.factors.push(factors)
  folder.last_season.push(last)
  folder.landings.push(landed)
  folder.records()
}

// Returns the message for the first mistake in the sheets, or "accepted".
pub fn verdict(sheets: Records) -> Text {
  _ = sheets.fishery() catch problem { return problem.text() }
  "accepted"
}

pub const invisibles: List<Text> = [
  "\u{ad}",
  "\u{200b}",
  "\u{200c}",
  "\u{200d}",
  "\u{2060}",
  "\u{fe0f}",
  "\u{feff}",
]

pub const gaps: List<Text> = ["  ", "\u{a0}", "\u{2009}", "\u{202f}", "\u{3000}", " \u{200b} "]

// Spellings of an ASCII name that staff couldn't tell from it on a screen.
pub fn lookalikes(name: Str) -> List<Text> {
  var spellings = gaps.flat_map(gap => [name.replace(" ", gap), "{gap}{name}{gap}"])
  for at in 0..=name.size {
    for invisible in invisibles { spellings.push("{name[..at]}{invisible}{name[at..]}") }
  }

  spellings
}
