// Every landing is charged once, in opening the season after its own.
import server/scenarios { read_file, run_command, write_file }
import ../folders { Folder, Headings, records_with, two_holders, verdict }
import ../main {
  add_row, expect_every_command_refuses, expected_summary, printed, refusal, replace_in, roll_over,
  with_example, with_folder, write_transfers,
}
import ../records { Records }
import ../samples { Landing, Sample }
import ../sheet { Sheet }

// Which rows count.

test "a landing counts by its season, and a weight of 25.000 is 25 kg" with scenarios {
  with_folder(two_holders, () => {
    expect printed("balances cod").lines()[1..]
      == ["2027,Ann,50000,0,26,49974,0,71974,0", "2027,Bo,25000,0,3000,22000,0,71974,0"]
  })
}

test "a landing's date is ignored" {
  var sheets = records_with()
  date = each("2025-12-31", "2027-01-04", "")
  sheets.landings.text = "date,holder,form,weight_kg,season\n{date},Bo,gutted,10.5,2026"
  expect sheets.fishery() == records_with().fishery()
}

test "two equal rows are two landings" {
  expect records_with(landed: "2026,Bo,gutted,10.5").fishery().groups[0].holders[0].landed[0].weight
    == 21
}

test "last year's landings aren't charged again" with scenarios {
  with_example(() => {
    settled = read_file("cod/landings.csv") else panic("the example has that file")
    roll_over(2028)
    write_file("cod/landings.csv", settled)
    expect run_command("{each("balances", "summary", "statements")} cod")
      == refusal(1, "landings.csv, line 2: season 2026 isn't the one before 2028")
  })
}

// Gives each landing in turn to `landed_in`, and leaves the others in their own season.
fn expect_landings_count_once(sample: Sample, landed_in: Int) {
  var sheets = sample.folder().records()
  lines = sheets.landings.text.lines().map(line => "{line}")
  for r in 1..lines.size {
    var changed = copy lines
    changed[r] = "{landed_in}{lines[r].trim_prefix("{sample.year - 1}")}"
    sheets.landings.text = changed.join("\n")
    if landed_in == sample.year - 1 {
      expect sheets.fishery() == sample.fishery()
    } else {
      expect verdict(sheets)
        == "landings.csv, line {r + 1}: season {landed_in} isn't the one before {sample.year}"
    }
  }
}

test "a landing counts in opening the season after its own, and stops any other" {
  sample = Sample { ..samples.draw(u64(each(0..5))), year: each(2027, 2028, 65_535) }
  for landed_in in [0, 26, 2025, 2026, 2027, 2028, 65_534, 65_535] {
    expect_landings_count_once(sample, landed_in)
  }
}

test "any sample's landing, from any year, counts only in opening the season after" (
  seed: u64,
  landed_in: u16,
) {
  expect_landings_count_once(samples.draw(seed), landed_in)
}

test "a holder with landings needs a row in last_season.csv, even where a newcomer doesn't" {
  var sheets = records_with(holders: "Cy,South,1")
  sheets.last_season.text = each(
    "season,holder,allocation_kg,owed_kg",
    "season,holder,allocation_kg,owed_kg,total_allocation_kg,total_owed_kg\n2026,Bo,500,7,500,7",
  )
  sheets.landings.text = "season,holder,form,weight_kg\n2026,Cy,gutted,1"
  expect verdict(sheets) == `landings.csv, line 2: holder "Cy" isn't in last_season.csv`
}

// A landings.csv with no rows.

test "a first season's empty landings don't turn an overrun into a carryover" with scenarios {
  with_example(() => {
    write_file("cod/landings.csv", "season,holder,form,weight_kg\n")
    expect run_command("balances cod") == refusal(
      1,
      "landings.csv: it has no rows, but last_season.csv has allocations. If nothing was landed, enter one landing of weight 0",
    )
  })
}

test "landings can be empty just if nobody had an allocation, whatever they owed" {
  (bo, cy, owed) = (each(0, 1), each(0, 1), each(0, 9))
  var sheets = records_with(holders: "Cy,South,{each(0, 1)}")
  sheets.last_season.text =
    "season,holder,allocation_kg,owed_kg\n2026,Bo,{bo},{owed}\n2026,Cy,{cy},{owed}"
  sheets.landings.text = "season,holder,form,weight_kg{each("", "\n", "\r\n\r\n, ,,\r\n")}"
  if bo + cy == 0 {
    expect verdict(sheets) == "accepted"
  } else {
    expect verdict(sheets).starts_with("landings.csv: it has no rows")
  }

  sheets.landings.text.add("\n2026,Bo,gutted,0")
  expect verdict(sheets) == "accepted"
}

// The total weight from the office's register.

fn Records.with_total_weight(self, total: Str) -> Records {
  [headings, row] = @season.text.lines() else panic("there's one season")
  text = "{headings},total_weight_kg\n{row},{total}"
  Records { ..self, season: Sheet { file: @season.file, text } }
}

test "a total weight is written like a landed weight" {
  expect verdict(records_with().with_total_weight(each("10.5", " 10.500 ", "010.50000")))
    == "accepted"
}

test "a total weight that's blank, or isn't a weight, is a mistake at its line" {
  cell = each("", "-10.5", "+10.5", "1e1", "10.5001", "10.5 kg", "n/a", "9223372036854776")
  expect verdict(records_with().with_total_weight(cell))
    == "season.csv, line 2: total_weight_kg must be 0 or more, with at most 3 decimal places, but is \"{cell}\""
}

test "a total weight of 0 is checked, and so is a landings.csv with no rows" {
  var sheets = records_with()
  expect verdict(sheets.with_total_weight("0"))
    == "landings.csv: weight_kg adds up to 10.5, but total_weight_kg in season.csv is 0"
  sheets.landings.text = "season,holder,form,weight_kg"
  expect verdict(sheets.with_total_weight("100"))
    == "landings.csv: weight_kg adds up to 0, but total_weight_kg in season.csv is 100"
  expect verdict(sheets.with_total_weight("0")).starts_with("landings.csv: it has no rows")
}

test "a wrong total weight gives both figures, even if the sum is more than one weight can be" {
  sheets = records_with(
    factors: "whole,1",
    landed: "2026,Bo,gutted,9000000000000000\n2026,Bo,whole,9000000000000000.001",
  )
  expect verdict(sheets.with_total_weight("0.01"))
    == "landings.csv: weight_kg adds up to 18000000000000010.501, but total_weight_kg in season.csv is 0.01"
}

fn Sample.grams(self) -> Int {
  @holders().sum(holder => holder.landings.sum(landing => landing.grams))
}

// The sample with one landing lost, entered twice, a gram out, or in another form, in every way.
fn landing_slips(sample: Sample) -> List<Sample> {
  var slips = List<Sample>()
  for g, group in sample.groups {
    for h, holder in group.holders {
      for i, landing in holder.landings {
        others = holder.landings[..i] + holder.landings[i + 1..]
        changed: List<List<Landing>> = [
          [],
          [landing, landing],
          [Landing { ..landing, grams: landing.grams + 1 }],
          [Landing { ..landing, grams: max(landing.grams - 1, 0) }],
          [Landing { ..landing, form: sample.forms[0] }],
        ]
        for entered in changed {
          var slip = copy sample
          slip.groups[g].holders[h].landings = others + entered
          slip.mark_if_idle()
          slips.push(slip)
        }
      }
    }
  }

  slips
}

fn expect_total_decides(sample: Sample) {
  total = samples.decimal(sample.grams(), 3)
  for entered in [sample] + landing_slips(sample) {
    sheets = entered.folder().records().with_total_weight(total)
    if entered.grams() == sample.grams() {
      expect sheets.fishery() == entered.fishery()
    } else {
      sum = samples.decimal(entered.grams(), 3)
      expect verdict(sheets)
        == "landings.csv: weight_kg adds up to {sum}, but total_weight_kg in season.csv is {total}"
    }
  }
}

test "with a total, a season opens just if its weights add up to that, and then as it would without" {
  expect_total_decides(samples.draw(u64(each(0..10))))
}

test "with a total weight, any sample's season opens just if its weights add up to that" (
  seed: u64,
) {
  expect_total_decides(samples.draw(seed))
}

fn enter_total_weight(total: Str) {
  replace_in("cod/season.csv", "carryover_percent\n", "carryover_percent,total_weight_kg\n")
  replace_in("cod/season.csv", ",10\n", ",10,{total}\n")
}

test "with the register's total, a landings.csv that has lost its last rows is refused"
    with scenarios {
  with_example(() => {
    enter_total_weight("639251.05")
    expect printed("summary cod") == expected_summary

    complete = read_file("cod/landings.csv") else panic("the example has that file")
    write_file("cod/landings.csv", complete.lines()[..7].join("\n"))
    expect_every_command_refuses(
      "landings.csv: weight_kg adds up to 491650.75, but total_weight_kg in season.csv is 639251.05"
    )
  })
}

// Ann has 2,000 kg unused, and Bo an overrun of 3,001 kg.
const three_landings = Folder {
  headings: Headings { landings: "season,holder,form,weight_kg,note" },
  season: ["2027,100000,25000,10"],
  groups: ["North,100", "South,100"],
  holders: ["Ann,North,2", "Bo,South,1"],
  factors: ["whole,1", "gutted,1.25"],
  last_season: ["2026,Ann,40000,0", "2026,Bo,20000,0"],
  landings: [
    `2026,Ann,whole,38000.25,"late, see log"`,
    `2026,Bo,gutted,8000.5,"mesh 6"""`,
    "2026,Bo,whole,13000,",
  ],
}

test "a wrong total is reported after a bad landing, and before a broken limit" with scenarios {
  with_folder(three_landings, () => {
    enter_total_weight("59000.75")
    expect printed("balances cod").lines()[1..]
      == ["2027,Ann,50000,2000,0,52000,0,73999,0", "2027,Bo,25000,0,3001,21999,0,73999,0"]

    replace_in("cod/landings.csv", "2026,Bo,whole,13000,\n", "")
    write_transfers(["2026,lease,Ann,Bo,40001"])
    expect_every_command_refuses(
      "landings.csv: weight_kg adds up to 46000.75, but total_weight_kg in season.csv is 59000.75"
    )
    add_row("cod/landings.csv", "2026,Bo,smoked,99999,")
    expect_every_command_refuses(`landings.csv, line 4: form "smoked" isn't in factors.csv`)
  })
}
