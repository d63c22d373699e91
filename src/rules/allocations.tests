// Worked cases of sharing out the catch, as the summary and the balances show them.
import server/scenarios { CommandResult, run_command, write_file }
import ../folders { Folder, four_groups }
import ../main {
  add_newcomer, add_row, expected_summary, printed, refusal, with_example, with_folder,
}

test "the example's summary" with scenarios {
  with_example(() => {
    expect run_command("summary cod") == CommandResult { stdout: expected_summary }
  })
}

test "the example's balances" with scenarios {
  with_example(() => {
    expect run_command("balances cod").stdout.lines()[..5] == [
      "season,holder,base_kg,carryover_kg,deducted_kg,allocation_kg,owed_kg,total_allocation_kg,total_owed_kg",
      "2027,Ida Dunn,12723,0,12723,0,1474,983670,1474",
      "2027,Jon Dunn,114510,0,0,114510,0,983670,1474",
      "2027,Cormorant Ltd,185455,0,6689,178766,0,983670,1474",
      "2027,Eider & Sons,114545,3190,0,117735,0,983670,1474",
    ]
  })
}

test "the summary names the round in which each group is held at its cap" with scenarios {
  with_folder(four_groups, () => {
    expect printed("summary cod") == """
      Season 2027, in kilograms of whole fish

      Base allocations     901
      Reserve set aside    100
      Allowable catch    1,001

      Group  Cap  Base
      East   300   300  held at its cap in round 2
      North  300   300  held at its cap in round 1
      South  300   164
      West   300   137

      Holder  Group  Base  Carryover  Deducted  Final  Still owed
      Bo      East    300          0        10    290           0
      Al      North    99          0         0     99           0
      Ann     North   201         20         0    221           0
      Cy      South   164          5         0    169           0
      Di      West    137          0       137      0          11
      Total           901         25       147    779          11

      """
  })
}

test "the reserve grows once every group is held at its cap" with scenarios {
  folder = Folder { ..four_groups, groups: ["North,20", "East,20", "South,20", "West,12.5"] }
  with_folder(folder, () => {
    expect printed("summary cod") == """
      Season 2027, in kilograms of whole fish

      Base allocations                    725
      Reserve set aside                   100
      Reserve that no group could take    176
      Allowable catch                   1,001

      Group  Cap  Base
      East   200   200  held at its cap in round 1
      North  200   200  held at its cap in round 1
      South  200   200  held at its cap in round 2
      West   125   125  held at its cap in round 2

      Holder  Group  Base  Carryover  Deducted  Final  Still owed
      Bo      East    200          0        10    190           0
      Al      North    66          0         0     66           0
      Ann     North   134         20         0    154           0
      Cy      South   200          5         0    205           0
      Di      West    125          0       125      0          23
      Total           725         25       135    615          23

      """
  })
}

test "the summary shows what the caps couldn't hold" with scenarios {
  with_example(() => {
    write_file(
      "cod/groups.csv",
      "group,cap_percent\nNorthern Seafoods,20\nHarbour Co-op,20\nSkerry Family,20\nDunn,20",
    )
    expect run_command("summary cod").stdout.lines()[2..6] == [
      "Base allocations                    800,000",
      "Reserve set aside                    25,000",
      "Reserve that no group could take    175,003",
      "Allowable catch                   1,000,003",
    ]
  })
}

test "an allowable catch of 0 still issues carryover, and keeps every debt" with scenarios {
  folder = Folder { ..four_groups, season: ["2027,0,0,10"] }
  with_folder(folder, () => {
    expect printed("balances cod") == """
      season,holder,base_kg,carryover_kg,deducted_kg,allocation_kg,owed_kg,total_allocation_kg,total_owed_kg
      2027,Bo,0,0,0,0,10,25,158
      2027,Al,0,0,0,0,0,25,158
      2027,Ann,0,20,0,20,0,25,158
      2027,Cy,0,5,0,5,0,25,158
      2027,Di,0,0,0,0,148,25,158

      """
  })
}

test "the order of the rows doesn't decide a tie" with scenarios {
  with_example(() => {
    write_file(
      "cod/season.csv",
      "season,allowable_catch_kg,reserve_kg,carryover_percent\n2027,1,0,0",
    )
    write_file("cod/groups.csv", "group,cap_percent\n{each("a,100\nB,100", "B,100\na,100")}")
    write_file(
      "cod/holders.csv",
      "holder,group,shares\n{each("x,a,1\nY,a,1\nW,B,2", "W,B,2\nY,a,1\nx,a,1")}",
    )
    write_file("cod/last_season.csv", "season,holder,allocation_kg,owed_kg")
    write_file("cod/landings.csv", "season,holder,form,weight_kg")
    expect run_command("summary cod").stdout.contains("\nx       a         1  ")
  })
}

test "an amount that's too large stops the run" with scenarios {
  with_example(() => {
    add_row("cod/landings.csv", "2026,2026-11-01,Ida Dunn,filleted,900000000000")
    expect run_command("summary cod")
      == refusal(1, `the kilograms of holder "Ida Dunn" are too large to add up`)
  })
}

test "too many shares stop the run" with scenarios {
  with_example(() => {
    add_newcomer("Kit", "Dunn", 90_000_000_000)
    add_newcomer("Lou", each("Dunn", "Skerry Family"), 90_000_000_000)
    expect run_command("summary cod") == refusal(1, "the shares are too large to add up")
  })
}
