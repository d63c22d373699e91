// A mistake in any sheet stops the run, and is never guessed at or skipped.
import server/scenarios { run_command, write_file }
import ../folders {
  Folder, Headings, four_groups, lookalikes, records_of, records_with, two_holders, verdict,
  with_marks, with_total_weight, with_totals,
}
import ../main {
  add_row, expect_every_command_refuses, refusal, replace_in, with_example, with_folder,
}
import ../samples
import ../sheet { Sheet }

// Cells.

test "a mistake in the files stops the run before anything is printed" with scenarios {
  with_example(() => {
    add_row("cod/landings.csv", "2026,2026-11-01,Ida Dunn,smoked,5")
    expect run_command("{each("summary", "balances", "statements", "settlement")} cod")
      == refusal(1, `landings.csv, line 12: form "smoked" isn't in factors.csv`)
  })
}

test "a stale landing, a lost heading, a point in the reserve or a lost row stops the run"
    with scenarios {
  (file, from, to, problem) = each(
    ("landings.csv", "25.000,2026", "25,2025", ", line 3: season 2025 isn't the one before 2027"),
    ("landings.csv", "season", "other", ": there's no season column"),
    ("season.csv", "25000", "25.000", ", line 2: reserve_kg must be"),
    ("last_season.csv", "2026,Bo,0,3000\n", "", `: holder "Bo" has no row`),
  )
  with_folder(two_holders, () => {
    replace_in("cod/{file}", from, to)
    ran = run_command("balances cod")
    expect ran.exit_code == 1 and ran.stdout == ""
    expect ran.stderr.starts_with("quota: {file}{problem}")
  })
}

const dotted: List<Text> = ["0.5", "25.000", "25000.0", "0.", ".0"]

// For each column of each sheet, what mustn't be accepted there. A blank is tried in all of them.
table mistakes(column: Str) -> List<Text> {
  "season"                             => ["2026.5", "-2026", "+2026", "67562"]
  "holder" or "group" or "form"        => ["a\tb", "a\u{202e}b", "a\u{435}"]
  "from_holder" or "to_holder"         => ["a\tb", "nobody", "a\u{435}"]
  "kind"                               => ["sale", "leases", "lease debt", "0"]
  "amount_kg"                          => ["0", "00", "-1", "+1", "1e2", `"1,000"`, "9223372036854775808"] + dotted
  "shares"                             => ["-1", "+1", "1e2", "0.000000001", "92233720369"]
  "cap_percent" or "carryover_percent" => ["-1", "1e1", "10%", "100.0001", "0.00001"]
  "factor"                             => ["0", "0.9999", "1e0", "1.00001", "1.1.1"]
  "weight_kg"                          => ["-1", "1e2", "0.0001", "5kg", `"1,000"`]
  else                                 => ["-1", "1e2", "n/a", `"1,000"`, "9223372036854775808"] + dotted
}

test "a mistake in any cell of any sheet is refused, with its file, line and column" {
  sheets = samples.draw_with_transfers(u64(each(0..10))).folder().sheets()
  for s, sheet in sheets {
    rows = sheet.text.lines().map(line => line.split(',').map(cell => "{cell}"))
    for r in 1..rows.size {
      for c, column in rows[0] {
        for mistake in mistakes(column) + [""] {
          var damaged = copy rows
          damaged[r][c] = mistake
          var changed = copy sheets
          changed[s].text = damaged.map(row => row.join(",")).join("\n")
          expect verdict(records_of(changed)).starts_with("{sheet.file}, line {r + 1}: {column} ")
        }
      }
    }
  }
}

test "a row that has only some of its cells isn't skipped as blank" {
  expect verdict(records_with(landed: "2026,,gutted,5")) == "landings.csv, line 3: holder is blank"
  expect verdict(records_with(last: ",,,50"))
    == `last_season.csv, line 3: season must be a year, but is ""`
}

test "a row of blank cells is refused above the headings" with scenarios {
  with_folder(Folder { ..four_groups, headings: Headings { factors: ",\nform,factor" } }, () => {
    expect run_command("balances cod") == refusal(1, "factors.csv: there's no form column")
  })
}

test "a row of blank cells is refused if it has the wrong number of them" {
  expect verdict(records_with(factors: each(" ", ",,")))
    == "factors.csv, line 3: a row has a different number of cells than the header"
}

// Numbers.

test "numbers are checked as they come in" {
  expect verdict(records_with(groups: "North,101"))
    == `groups.csv, line 3: cap_percent must be from 0 to 100, with at most 4 decimal places, but is "101"`
  expect verdict(records_with(factors: "filleted,0.38"))
    == `factors.csv, line 3: factor must be 1 or more, with at most 4 decimal places, but is "0.38"`
  expect verdict(records_with(landed: "2026,Bo,gutted,-4"))
    == `landings.csv, line 3: weight_kg must be 0 or more, with at most 3 decimal places, but is "-4"`
  expect verdict(records_with(landed: "2026,Bo,gutted,9223372036854775"))
    == "landings.csv, line 3: the weights are too large to add up"
}

test "weights, shares, factors and percentages keep their decimals" {
  [with_point, without] = ["25.000", "25"].map(
    number => records_with(
      season: "2027,1000,100,{number}",
      groups: "North,{number}",
      holders: "Cy,North,{number}",
      factors: "dried,{number}",
      last: "2026,Cy,0,0",
      landed: "2026,Cy,dried,{number}",
    ).fishery()
  ) else panic("there are two")
  expect with_point == without
}

test "a reserve of 25.000 isn't read as 25 kg" with scenarios {
  with_example(() => {
    replace_in("cod/season.csv", "25000", "25.000")
    expect run_command("balances cod") == refusal(
      1,
      `season.csv, line 2: reserve_kg must be a whole number of kilograms, in digits alone, but is "25.000"`,
    )
  })
}

test "an allocation of 205.000 isn't read as 205 kg" with scenarios {
  with_example(() => {
    replace_in("cod/last_season.csv", "205000", "205.000")
    expect run_command("balances cod") == refusal(
      1,
      `last_season.csv, line 2: allocation_kg must be a whole number of kilograms, in digits alone, but is "205.000"`,
    )
  })
}

// Headings.

test "every column of every sheet is needed" {
  sheets = samples.draw(0).folder().sheets()
  for s, sheet in sheets {
    (headings, rows) = sheet.text.cut('\n')
    for column in headings.split(',') {
      var changed = copy sheets
      renamed = headings.split(',').map(name => if name == column { "other" } else { name })
      changed[s].text = "{renamed.join(",")}\n{rows else ""}"
      expect verdict(records_of(changed)) == "{sheet.file}: there's no {column} column"
    }
  }
}

// Has every optional column. All but `closed` only show by refusing, so `wrong` spoils one total.
fn sheets_with_every_column(wrong: Str) -> List<Sheet> {
  weight = if wrong == "weight" { "10.6" } else { "10.5" }
  allocation = if wrong == "allocation" { 4 } else { 3 }
  owed = if wrong == "owed" { 4 } else { 3 }
  Folder {
    headings: Headings { season: with_total_weight, holders: with_marks, last_season: with_totals },
    season: ["2027,9,1,10,{weight}"],
    holders: ["Bo,South,1,", "Cy,South,0,yes"],
    last_season: ["2026,Bo,0,3,{allocation},{owed}", "2026,Cy,3,0,{allocation},{owed}"],
    transfers: ["2026,lease,Cy,Bo,1"],
  }.sheets()
}

test "headings that look the same are the same, for every column of every sheet" {
  wrong = each("", "weight", "allocation", "owed")
  sheets = sheets_with_every_column(wrong)
  plain = records_of(sheets)
  expect (verdict(plain) == "accepted") == (wrong == "")
  for s, sheet in sheets {
    (line, rows) = sheet.text.cut('\n')
    headings = line.split(',').map(heading => "{heading}")
    for c, heading in headings {
      for spelling in lookalikes(heading) {
        var pasted = copy headings, changed = copy sheets
        pasted[c] = spelling
        changed[s].text = "{pasted.join(",")}\n{rows else ""}"
        expect verdict(records_of(changed)) == verdict(plain)
        if wrong == "" { expect records_of(changed).fishery() == plain.fishery() }
      }
    }
  }
}

// Stray quotes.

const line_break = "a quote isn't closed on this line. Remove the line break or the stray quote"

test "ditto marks in a column that's ignored don't hide a landing" with scenarios {
  with_example(() => {
    add_row("cod/landings.csv", "2026,\",Ida Dunn,whole,5000\n2026,\",Aurora Trawl,whole,1")
    expect run_command("balances cod") == refusal(1, "landings.csv, line 12: {line_break}")
  })
}

test "two stray quotes don't lose a landing, whatever commas are between them" with scenarios {
  with_example(() => {
    write_file(
      "cod/landings.csv",
      """
        season,holder,form,weight_kg,note
        2026,Cormorant Ltd,gutted,120400.5,"late, see log
        2026,Cormorant Ltd,filleted,18200,mesh 6"
        """,
    )
    expect_every_command_refuses("landings.csv, line 2: {line_break}")
  })
}

test "ditto marks in three columns don't lose a landing or a transfer" with scenarios {
  (file, headings, rows) = each(
    (
      "landings.csv",
      "season,holder,form,weight_kg",
      ["2026,Ann,whole,38000.25", "2026,Bo,gutted,8000.5", "2026,Bo,whole,13000"],
    ),
    (
      "transfers.csv",
      "season,kind,from_holder,to_holder,amount_kg",
      ["2026,lease,Ann,Bo,1", "2026,lease,Ann,Bo,2", "2026,lease,Ann,Bo,3"],
    ),
  )
  with_folder(two_holders, () => {
    write_file(
      "cod/{file}",
      """
        {headings},port,vessel,buyer
        {rows[0]},Lerwick,Shag,Hay
        {rows[1]},",","
        {rows[2]},",","
        """,
    )
    expect_every_command_refuses("{file}, line 3: {line_break}")
  })
}

test "a real note of two lines is refused, since it can't be told from stray quotes"
    with scenarios {
  with_folder(two_holders, () => {
    write_file(
      "cod/holders.csv",
      "holder,group,shares,address\nAnn,North,2,\"5 Quay Road\nLerwick\"\nBo,South,1,\n",
    )
    expect_every_command_refuses("holders.csv, line 2: {line_break}")
  })
}
