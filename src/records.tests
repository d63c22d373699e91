import ./folders {
  Folder, Headings, lookalikes, records_with, records_of, verdict, with_marks, with_total_weight,
  with_totals,
}
import ./samples { Landing, Sample }

test "the sheets are joined by name, whatever the case, and put in order" {
  fishery = records_with(
    groups: "North,12.5",
    holders: "ann,SOUTH,1",
    factors: "filleted,2.6",
    last: "2026,Ann,0,0",
    landed: "2026,BO,Filleted,3\n2026,bo,gutted,10.5",
  ).fishery()
  ann = Holder { name: "ann", shares: 1, last: LastSeason { allocation: 0, owed: 0 }, landed: [] }
  bo = Holder {
    name: "Bo",
    shares: 2.5,
    last: LastSeason { allocation: 500, owed: 7 },
    landed: [
      Landed { form: "filleted", weight: 3, factor: 2.6 },
      Landed { form: "gutted", weight: 21, factor: 1.17 },
    ],
  }

  expect fishery == Fishery {
    terms: Terms { year: 2027, allowable_catch: 1000, reserve: 100, carryover_percent: 10 },
    groups: [
      Group { name: "North", cap_percent: 12.5, holders: [] },
      Group { name: "South", cap_percent: 60, holders: [ann, bo] },
    ],
  }
}

test "there's one season, whose reserve fits in its catch" {
  expect verdict(records_with(season: "")) == "season.csv: there's no season below the headings"
  expect verdict(records_with(season: "2027,9,0,0\n2028,9,0,0"))
    == "season.csv, line 3: there can be only one season"
  expect verdict(records_with(season: "2027,9,10,0"))
    == "season.csv, line 2: the reserve is more than the allowable catch"
  expect verdict(records_with(season: "2027,9,9,0")) == "accepted"
  expect verdict(records_with(season: "2027/28,9,0,0"))
    == `season.csv, line 2: season must be a year, but is "2027/28"`
}

test "nothing is listed twice" {
  expect verdict(records_with(groups: "south,5"))
    == `groups.csv, line 3: group "south" is listed twice`
  expect verdict(records_with(holders: "BO,South,1"))
    == `holders.csv, line 3: holder "BO" is listed twice`
  expect verdict(records_with(factors: "gutted,2"))
    == `factors.csv, line 3: form "gutted" is listed twice`
  expect verdict(records_with(last: "2026,Bo,1,0"))
    == `last_season.csv, line 3: holder "Bo" is listed twice`
}

test "every name has to be known" {
  expect verdict(records_with(holders: "Cy,Suoth,1"))
    == `holders.csv, line 3: group "Suoth" isn't in groups.csv`
  expect verdict(records_with(last: "2026,Cy,0,50"))
    == `last_season.csv, line 3: holder "Cy" isn't in holders.csv`
  expect verdict(records_with(landed: "2026,Cy,gutted,1"))
    == `landings.csv, line 3: holder "Cy" isn't in holders.csv`
  expect verdict(records_with(landed: "2026,Bo,whole,1"))
    == `landings.csv, line 3: form "whole" isn't in factors.csv`
}

test "numbers are checked as they come in" {
  expect verdict(records_with(groups: "North,101"))
    == `groups.csv, line 3: cap_percent must be from 0 to 100, with at most 4 decimal places, but is "101"`
  expect verdict(records_with(factors: "filleted,0.38"))
    == `factors.csv, line 3: factor must be 1 or more, with at most 4 decimal places, but is "0.38"`
  expect verdict(records_with(landed: "2026,Bo,gutted,-4"))
    == `landings.csv, line 3: weight_kg must be 0 or more, with at most 3 decimal places, but is "-4"`
  expect verdict(records_with(landed: "2026,Bo,gutted,9223372036854775"))
    == "landings.csv, line 3: the weights are too large to add up"
}

test "weights, shares, factors and percentages keep their decimals" {
  [with_point, without] = ["25.000", "25"].map(
    number => records_with(
      season: "2027,1000,100,{number}",
      groups: "North,{number}",
      holders: "Cy,North,{number}",
      factors: "dried,{number}",
      last: "2026,Cy,0,0",
      landed: "2026,Cy,dried,{number}",
    ).fishery()
  ) else panic("there are two")
  expect with_point == without
}

test "somebody has to hold shares" {
  holders = Sheet { file: "holders.csv", text: "holder,group,shares\nBo,South,0" }
  expect verdict(Records { ..records_with(), holders }) == "holders.csv: nobody holds any shares"
}

fn expect_read_back(sample: Sample) {
  expect sample.folder().records().fishery() == sample.fishery()
}

test "every holder and every figure in the sheets reaches the fishery" {
  expect_read_back(samples.draw(u64(each(0..samples.fixed_seeds))))
}

test "any sample's sheets are read back" (seed: u64) { expect_read_back(samples.draw(seed)) }

test "so is every transfer, in whatever order the rows come" {
  expect_read_back(samples.draw_with_transfers(u64(each(0..samples.fixed_seeds))))
}

test "and so are any sample's transfers" (seed: u64) {
  expect_read_back(samples.draw_with_transfers(seed))
}

const dotted: List<Text> = ["0.5", "25.000", "25000.0", "0.", ".0"]

// For each column of each sheet, what mustn't be accepted there. A blank is tried in all of them.
table mistakes(column: Str) -> List<Text> {
  "season"                             => ["2026.5", "-2026", "+2026", "67562"]
  "holder" or "group" or "form"        => ["a\tb", "a\u{202e}b", "a\u{435}"]
  "from_holder" or "to_holder"         => ["a\tb", "nobody", "a\u{435}"]
  "kind"                               => ["sale", "leases", "lease debt", "0"]
  "amount_kg"                          => ["0", "00", "-1", "+1", "1e2", `"1,000"`, "9223372036854775808"] + dotted
  "shares"                             => ["-1", "+1", "1e2", "0.000000001", "92233720369"]
  "cap_percent" or "carryover_percent" => ["-1", "1e1", "10%", "100.0001", "0.00001"]
  "factor"                             => ["0", "0.9999", "1e0", "1.00001", "1.1.1"]
  "weight_kg"                          => ["-1", "1e2", "0.0001", "5kg", `"1,000"`]
  else                                 => ["-1", "1e2", "n/a", `"1,000"`, "9223372036854775808"] + dotted
}

test "a mistake in any cell of any sheet is refused, with its file, line and column" {
  sheets = samples.draw_with_transfers(u64(each(0..10))).folder().sheets()
  for s, sheet in sheets {
    rows = sheet.text.lines().map(line => line.split(',').map(cell => "{cell}"))
    for r in 1..rows.size {
      for c, column in rows[0] {
        for mistake in mistakes(column) + [""] {
          var damaged = copy rows
          damaged[r][c] = mistake
          var changed = copy sheets
          changed[s].text = damaged.map(row => row.join(",")).join("\n")
          expect verdict(records_of(changed)).starts_with("{sheet.file}, line {r + 1}: {column} ")
        }
      }
    }
  }
}

test "every column of every sheet is needed" {
  sheets = samples.draw(0).folder().sheets()
  for s, sheet in sheets {
    (headings, rows) = sheet.text.cut('\n')
    for column in headings.split(',') {
      var changed = copy sheets
      renamed = headings.split(',').map(name => if name == column { "other" } else { name })
      changed[s].text = "{renamed.join(",")}\n{rows else ""}"
      expect verdict(records_of(changed)) == "{sheet.file}: there's no {column} column"
    }
  }
}

test "a row that has only some of its cells isn't skipped as blank" {
  expect verdict(records_with(landed: "2026,,gutted,5")) == "landings.csv, line 3: holder is blank"
  expect verdict(records_with(last: ",,,50"))
    == `last_season.csv, line 3: season must be a year, but is ""`
}

test "every mark in the sheets reaches the fishery" {
  expect_read_back(samples.draw_with_closures(u64(each(0..samples.fixed_seeds))))
}

// Has every optional column. All but `closed` only show by refusing, so `wrong` spoils one total.
fn sheets_with_every_column(wrong: Str) -> List<Sheet> {
  weight = if wrong == "weight" { "10.6" } else { "10.5" }
  allocation = if wrong == "allocation" { 4 } else { 3 }
  owed = if wrong == "owed" { 4 } else { 3 }
  Folder {
    headings: Headings { season: with_total_weight, holders: with_marks, last_season: with_totals },
    season: ["2027,9,1,10,{weight}"],
    holders: ["Bo,South,1,", "Cy,South,0,yes"],
    last_season: ["2026,Bo,0,3,{allocation},{owed}", "2026,Cy,3,0,{allocation},{owed}"],
    transfers: ["2026,lease,Cy,Bo,1"],
  }.sheets()
}

test "headings that look the same are the same, for every column of every sheet" {
  wrong = each("", "weight", "allocation", "owed")
  sheets = sheets_with_every_column(wrong)
  plain = records_of(sheets)
  expect (verdict(plain) == "accepted") == (wrong == "")
  for s, sheet in sheets {
    (line, rows) = sheet.text.cut('\n')
    headings = line.split(',').map(heading => "{heading}")
    for c, heading in headings {
      for spelling in lookalikes(heading) {
        var pasted = copy headings, changed = copy sheets
        pasted[c] = spelling
        changed[s].text = "{pasted.join(",")}\n{rows else ""}"
        expect verdict(records_of(changed)) == verdict(plain)
        if wrong == "" { expect records_of(changed).fishery() == plain.fishery() }
      }
    }
  }
}
