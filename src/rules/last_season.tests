// Last season's balances bring every debt into this one. src/balances.tests damages the printed
// balances in many more ways.
import server/scenarios { run_command, write_file }
import ../folders { records_with, two_holders, verdict }
import ../main { add_row, printed, refusal, replace_in, roll_over, with_example, with_folder }
import ../records { Records }
import ../sheet { Sheet }

// A debt follows its holder.

test "an overrun follows its holder from season to season until it's repaid" with scenarios {
  with_example(() => {
    add_row("cod/landings.csv", "2026,2026-11-01,Ida Dunn,whole,15000")
    expect run_command("balances cod").stdout.lines()[1]
      == "2027,Ida Dunn,12723,0,12723,0,16474,983670,16474"
    roll_over(2028)
    expect run_command("balances cod").stdout.lines()[1]
      == "2028,Ida Dunn,12723,0,12723,0,3751,1060644,3751"
    roll_over(2029)
    expect run_command("balances cod").stdout.lines()[1]
      == "2029,Ida Dunn,12723,0,3751,8972,0,1077314,0"
    roll_over(2030)
    expect run_command("balances cod").stdout.lines()[1]
      == "2030,Ida Dunn,12723,897,0,13620,0,1082730,0"
  })
}

test "a holder who has left keeps their debt, even in a group with no shares" with scenarios {
  with_example(() => {
    add_row("cod/groups.csv", "Zephyr,10")
    add_row("cod/holders.csv", "Kit,{each("Dunn", "Zephyr")},0")
    add_row("cod/last_season.csv", "2026,Kit,100,7")
    add_row("cod/landings.csv", "2026,2026-11-01,Kit,whole,150")
    expect printed("balances cod").contains("\n2027,Kit,0,0,0,0,57,983670,1531\n")
    roll_over(2028)
    expect printed("balances cod").contains("\n2028,Kit,0,0,0,0,57,1071893,57\n")
  })
}

test "a leaver's row in last_season.csv is checked like any other" {
  expect verdict(records_with(holders: "Cy,South,0", last: "2026,Cy,0,0\n2026,Cy,0,50"))
    == `last_season.csv, line 4: holder "Cy" is listed twice`
}

test "balances from another season are refused" {
  expect verdict(records_with(season: "2028,9,0,0"))
    == "last_season.csv, line 2: season 2026 isn't the one before 2028"
}

test "balances are refused if any row is from an earlier or a later season" {
  year = each(2025, 2027, 2028)
  expect verdict(records_with(holders: "Cy,South,1", last: "{year},Cy,0,50"))
    == "last_season.csv, line 3: season {year} isn't the one before 2027"
}

// A lost row is told apart from a newcomer.

test "a debt isn't written off when its row is lost from the balances" with scenarios {
  with_example(() => {
    rows = printed("balances cod").lines().map(line => "{line}\n")
    roll_over(2028)
    write_file("cod/last_season.csv", rows.filter(line => not line.contains("Ida Dunn")).join(""))
    expect run_command("balances cod") == refusal(
      1,
      "last_season.csv, line 2: total_owed_kg is 1474, but owed_kg adds up to 0, so a row is missing or has changed",
    )
  })
}

test "a debt isn't written off when its row is lost from a sheet with no totals" with scenarios {
  with_example(() => {
    replace_in("cod/landings.csv", "2026,2026-09-16,Ida Dunn,gutted,4100\n", "")
    replace_in("cod/last_season.csv", "2026,Ida Dunn,0,9400\n", "")
    expect run_command("balances cod") == refusal(
      1,
      `last_season.csv: holder "Ida Dunn" has no row. Without both columns of totals every holder needs one, and a newcomer's has 0 and 0`,
    )
  })
}

test "a newcomer needs a row unless there are both totals, and the first by name is asked for" {
  (headings, totals) = each(
    ("", ""),
    (",total_allocation_kg", ",500"),
    (",total_owed_kg", ",7"),
    (",total_allocation_kg,total_owed_kg", ",500,7"),
  )

  // The order of name isn't that of their rows, their groups, their bytes or their numbers.
  var sheets =
    records_with(groups: "North,5", holders: "H2,North,1\nh10,South,0\nCy,North,1\nann,South,1")
  sheets.last_season.text = "season,holder,allocation_kg,owed_kg{headings}\n2026,Bo,500,7{totals}"
  var missing = List<Text>()
  for name in ["ann", "Cy", "h10", "H2"] {
    if each(false, true) {
      missing.push(name)
    } else {
      sheets.last_season.text.add("\n2026,{name},0,0{totals}")
    }
  }

  if missing.is_empty() or totals == ",500,7" {
    expect verdict(sheets) == "accepted"
  } else {
    expect verdict(sheets).starts_with("last_season.csv: holder \"{missing[0]}\" has no row.")
  }
}

test "a missing holder is named even if their landing or a lone total would also stop the run" {
  (heading, total) = each(("", ""), (",total_allocation_kg", ",500"), (",total_owed_kg", ",7"))
  var sheets = records_with(holders: "Cy,South,1")
  sheets.last_season.text = "season,holder,allocation_kg,owed_kg{heading}\n2026,Cy,0,0{total}"
  expect verdict(sheets).starts_with(`last_season.csv: holder "Bo" has no row.`)
}

test "totals allow a newcomer, a row of zeros, and more kilograms than one row can hold" {
  last_season = Sheet {
    file: "last_season.csv",
    text: """
      season,holder,allocation_kg,owed_kg,total_allocation_kg,total_owed_kg
      2026,Bo,5,9000000000000000000,5,18000000000000000000
      2026,Cy,0,9000000000000000000,5,18000000000000000000
      {each("", "2026,Di,0,0,5,18000000000000000000")}
      """,
  }

  expect verdict(Records { ..records_with(holders: "Cy,South,1\nDi,South,1"), last_season })
    == "accepted"
}

test "with both totals and one landing of weight 0, a newcomer joins without a row" with scenarios {
  with_folder(two_holders, () => {
    add_row("cod/holders.csv", "Cy,South,2")
    write_file(
      "cod/last_season.csv",
      """
        season,holder,allocation_kg,owed_kg,total_allocation_kg,total_owed_kg
        2026,Ann,40000,0,40000,3000
        2026,Bo,0,3000,40000,3000
        """,
    )
    write_file("cod/landings.csv", "season,holder,form,weight_kg\n2026,Ann,whole,0\n")
    expect printed("balances cod").lines()[1..] == [
      "2027,Ann,30000,4000,0,34000,0,76000,0",
      "2027,Bo,15000,0,3000,12000,0,76000,0",
      "2027,Cy,30000,0,0,30000,0,76000,0",
    ]
  })
}

// A first season.

test "a first season needs only headings, and landings.csv's include season" {
  var sheets = records_with()
  sheets.last_season.text = "season,holder,allocation_kg,owed_kg{each("", "\n,,,\n")}"
  sheets.landings.text = "season,holder,form,weight_kg"
  expect verdict(sheets) == "accepted"
  sheets.landings.text = "holder,form,weight_kg"
  expect verdict(sheets) == "landings.csv: there's no season column"
}

test "a first season opens from headings alone" with scenarios {
  with_folder(two_holders, () => {
    write_file("cod/last_season.csv", "season,holder,allocation_kg,owed_kg\n")
    write_file("cod/landings.csv", "season,holder,form,weight_kg\n")
    expect printed("balances cod").lines()[1..]
      == ["2027,Ann,50000,0,0,50000,0,75000,0", "2027,Bo,25000,0,0,25000,0,75000,0"]
  })
}
