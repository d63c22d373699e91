// Worked cases of sharing out the catch, as the summary and the balances show them.
import server/scenarios { CommandResult, run_command, write_file }
import ../main { add_newcomer, add_row, expected_summary, refusal, with_example }

test "the example's summary" with scenarios {
  with_example(() => {
    expect run_command("summary cod") == CommandResult { stdout: expected_summary }
  })
}

test "the example's balances" with scenarios {
  with_example(() => {
    expect run_command("balances cod").stdout.lines()[..5] == [
      "season,holder,base_kg,carryover_kg,deducted_kg,allocation_kg,owed_kg,total_allocation_kg,total_owed_kg",
      "2027,Ida Dunn,12723,0,12723,0,1474,983670,1474",
      "2027,Jon Dunn,114510,0,0,114510,0,983670,1474",
      "2027,Cormorant Ltd,185455,0,6689,178766,0,983670,1474",
      "2027,Eider & Sons,114545,3190,0,117735,0,983670,1474",
    ]
  })
}

test "the summary shows what the caps couldn't hold" with scenarios {
  with_example(() => {
    write_file(
      "cod/groups.csv",
      "group,cap_percent\nNorthern Seafoods,20\nHarbour Co-op,20\nSkerry Family,20\nDunn,20",
    )
    expect run_command("summary cod").stdout.lines()[2..6] == [
      "Base allocations                    800,000",
      "Reserve set aside                    25,000",
      "Reserve that no group could take    175,003",
      "Allowable catch                   1,000,003",
    ]
  })
}

test "the order of the rows doesn't decide a tie" with scenarios {
  with_example(() => {
    write_file(
      "cod/season.csv",
      "season,allowable_catch_kg,reserve_kg,carryover_percent\n2027,1,0,0",
    )
    write_file("cod/groups.csv", "group,cap_percent\n{each("a,100\nB,100", "B,100\na,100")}")
    write_file(
      "cod/holders.csv",
      "holder,group,shares\n{each("x,a,1\nY,a,1\nW,B,2", "W,B,2\nY,a,1\nx,a,1")}",
    )
    write_file("cod/last_season.csv", "season,holder,allocation_kg,owed_kg")
    write_file("cod/landings.csv", "season,holder,form,weight_kg")
    expect run_command("summary cod").stdout.contains("\nx       a         1  ")
  })
}

test "an amount that's too large stops the run" with scenarios {
  with_example(() => {
    add_row("cod/landings.csv", "2026,2026-11-01,Ida Dunn,filleted,900000000000")
    expect run_command("summary cod")
      == refusal(1, `the kilograms of holder "Ida Dunn" are too large to add up`)
  })
}

test "too many shares stop the run" with scenarios {
  with_example(() => {
    add_newcomer("Kit", "Dunn", 90_000_000_000)
    add_newcomer("Lou", each("Dunn", "Skerry Family"), 90_000_000_000)
    expect run_command("summary cod") == refusal(1, "the shares are too large to add up")
  })
}
