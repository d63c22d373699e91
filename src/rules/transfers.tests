// Leases, and debts that are handed over.
import server/scenarios { run_command, write_file }
import ../folders { Folder, Headings, verdict, with_totals }
import ../main {
  expect_every_command_refuses, expected_ida, printed, refusal, replace_in, roll_over,
  settlement_headings, with_example, with_folder, write_transfers,
}
import ../records { Records }
import ../sheet
import ../transfers { Totals }

// Reading transfers.csv.

// Bo and Cy have rows in last_season.csv, and Di is a newcomer with none.
fn with_transfers(rows: Str) -> Records {
  Folder {
    headings: Headings { last_season: with_totals },
    holders: ["Bo,South,2.5", "Cy,South,1", "Di,South,1"],
    last_season: ["2026,Bo,500,7,500,7", "2026,Cy,0,0,500,7"],
    transfers: [rows],
  }.records()
}

test "a transfers.csv with only headings is the same as none" {
  sheets = with_transfers(each("", "\n, ,,,\n"))
  expect sheets.fishery() == Records { ..sheets, transfers: none }.fishery()
}

test "a transfers.csv that's empty or can't be read isn't taken for an absent one" with scenarios {
  with_example(() => {
    write_file("cod/transfers.csv", "")
    expect run_command("balances cod") == refusal(1, "transfers.csv: there's no season column")
    write_file("cod/transfers.csv", [u8(0xff)])
    ran = run_command("balances cod")
    expect ran.exit_code == 2 and ran.stdout == ""
    expect ran.stderr.starts_with("quota: cod/transfers.csv: ")
  })
}

test "two equal rows are two transfers, and a kind can be in any case" {
  rows = "2026,lease,Bo,Cy,4\n2026,lease,Bo,Cy,4\n2026, Lease ,CY,bo,1\n2026,DEBT,Cy,Bo,20"
  expect with_transfers(rows).fishery().groups[0].holders.map(holder => holder.last.transfers) == [
    Totals { leased_in: 1, leased_out: 8, debt_in: 20 },
    Totals { leased_in: 8, leased_out: 1, debt_out: 20 },
    Totals {},
  ]
}

test "a bad transfer is refused at its line" {
  (row, problem) = each(
    ("2025,lease,Bo,Cy,1", "season 2025 isn't the one before 2027"),
    ("2027,debt,Bo,Cy,1", "season 2027 isn't the one before 2027"),
    ("2026,Sale,Bo,Cy,1", `kind must be lease or debt, but is "Sale"`),
    ("2026,lease,Zed,Cy,1", `from_holder "Zed" isn't in holders.csv`),
    ("2026,debt,Bo,Zed,1", `to_holder "Zed" isn't in holders.csv`),
    ("2026,debt,di,Cy,1", `from_holder "Di" isn't in last_season.csv`),
    ("2026,lease,Bo,Di,1", `to_holder "Di" isn't in last_season.csv`),
    ("2026,lease,Bo,'BO\u{200b},1", "from_holder and to_holder are the same holder"),
    ("2026,lease,Bo,Cy,0", "amount_kg must be above 0"),
    ("2026,lease,Bo,Cy,9223372036854775807", "the amounts are too large to add up"),
  )
  expect verdict(with_transfers("2026,lease,Bo,Cy,1\n{row}")) == "transfers.csv, line 3: {problem}"
}

test "last year's transfers don't count again" with scenarios {
  with_example(() => {
    write_transfers(["2026,lease,Fulmar Boats,Cormorant Ltd,10000"])
    roll_over(2028)
    expect run_command("balances cod")
      == refusal(1, "transfers.csv, line 2: season 2026 isn't the one before 2028")
  })
}

// Leases.

test "a lease clears an overrun, and no other holder's statement changes" with scenarios {
  with_example(() => {
    write_transfers(["2026,lease,Fulmar Boats,Cormorant Ltd,10000"])
    expect printed(`statements cod --holder "Cormorant Ltd"`).contains("""
      2. Settling last season
         Last season's allocation: 181,500 kg
         Leased in: 10,000 kg
         Leased out: 0 kg
         Held: 181,500 + 10,000 - 0 = 191,500 kg
         Owed from earlier overruns: 0 kg
         Debt taken over: 0 kg
         Debt handed over: 0 kg
         Unused: 191,500 + 0 - 0 - 0 - 188,189 = 3,311 kg
         Carryover limit: 191,500 x 10% = 19,150 kg
      """)
    expect printed("balances cod").contains("\n2027,Fulmar Boats,162055,14800,0,176855,0,")
    expect printed(`statements cod --holder "Ida Dunn"`) == expected_ida
  })
}

// Bo lands 5,001 kg too much, and Ann has 20,000 kg to spare.
const quota_to_lease = Folder {
  season: ["2027,100000,25000,10"],
  groups: ["North,100", "South,100"],
  holders: ["Ann,North,2", "Bo,South,1"],
  factors: ["whole,1", "gutted,1.25"],
  last_season: ["2026,Ann,40000,0", "2026,Bo,20000,0"],
  landings: ["2026,Ann,whole,20000", "2026,Bo,gutted,20000.4"],
}

const leases: List<Text> = [
  "2026,lease,Ann,Bo,4000", "2026,lease,Ann,Bo,4000", "2026,lease,Ann,Bo,105",
]

test "the settlement, without leases and with them" with scenarios {
  with_folder(quota_to_lease, () => {
    expect printed("settlement cod").lines() == [
      settlement_headings,
      "2026,Ann,40000,0,0,20000,0,0,0,0,20000,4000",
      "2026,Bo,20000,0,0,25001,0,0,0,5001,0,0",
    ]
    write_transfers(leases + ["2026,Lease,BO,ann,100"])
    expect printed("settlement cod").lines() == [
      settlement_headings,
      "2026,Ann,40000,100,8105,20000,0,0,0,0,11995,3199",
      "2026,Bo,20000,8105,100,25001,0,0,0,0,3004,2800",
    ]
  })
}

test "a stale lease, or leases of more than was held, stop every command" with scenarios {
  with_folder(quota_to_lease, () => {
    write_transfers(leases + ["2025,lease,Bo,Ann,100"])
    expect_every_command_refuses("transfers.csv, line 5: season 2025 isn't the one before 2027")
    write_transfers(["2026,lease,Ann,Bo,30000", "2026,lease,Ann,Bo,10001"])
    expect_every_command_refuses(
      `transfers.csv: holder "Ann" leases out 1 kg more than their allocation and their leases in`
    )
  })
}

// Debts.

test "the README's lease and sale" with scenarios {
  with_example(() => {
    replace_in("cod/holders.csv", "Ida Dunn,Dunn,95", "Ida Dunn,Dunn,0")
    replace_in("cod/holders.csv", "Jon Dunn,Dunn,855", "Jon Dunn,Dunn,950")
    write_transfers([
      "2026,lease,Fulmar Boats,Cormorant Ltd,10000",
      "2026,debt,Ida Dunn,Jon Dunn,14197",
    ])
    rows = printed("settlement cod").lines().map(line => "{line}")
    expect [rows[1], rows[2], rows[3], rows[7]] == [
      "2026,Ida Dunn,0,0,0,4797,9400,0,14197,0,0,0",
      "2026,Jon Dunn,0,0,0,0,0,14197,0,14197,0,0",
      "2026,Cormorant Ltd,181500,10000,0,188189,0,0,0,0,3311,3311",
      "2026,Fulmar Boats,158007,0,10000,118522,0,0,0,0,29485,14800",
    ]
    expect printed("balances cod").contains("\n2027,Jon Dunn,127233,0,14197,113036,0,")
  })
}

// Cy has left with an overrun of 34,000 kg, and Dag is a broker with no shares.
const debt_to_pass_on = Folder {
  season: ["2027,100000,25000,10"],
  groups: ["North,100", "South,100"],
  holders: ["Ann,North,2", "Bo,South,1", "Cy,South,0", "Dag,North,0"],
  factors: ["whole,1", "gutted,1.25"],
  last_season: ["2026,Ann,40000,0", "2026,Bo,20000,0", "2026,Cy,0,30000", "2026,Dag,0,0"],
  landings: ["2026,Ann,whole,30000", "2026,Bo,whole,17000", "2026,Cy,whole,4000"],
  transfers: [
    "2026,debt,Dag,Bo,30000",
    "2026,lease,Dag,Cy,1000",
    "2026,debt,Cy,Dag,33000",
    "2026,lease,Ann,Dag,1000",
    "2026,debt,Dag,Ann,3000",
  ],
}

test "quota and debt are passed on, whatever the order of the rows" with scenarios {
  with_folder(debt_to_pass_on, () => {
    expect printed("settlement cod").lines() == [
      settlement_headings,
      "2026,Ann,40000,0,1000,30000,0,3000,0,0,6000,3900",
      "2026,Dag,0,1000,1000,0,0,33000,33000,0,0,0",
      "2026,Bo,20000,0,0,17000,0,30000,0,27000,0,0",
      "2026,Cy,0,1000,0,4000,30000,0,33000,0,0,0",
    ]
    expect printed("balances cod").lines()[1..] == [
      "2027,Ann,50000,3900,0,53900,0,53900,2000",
      "2027,Dag,0,0,0,0,0,53900,2000",
      "2027,Bo,25000,0,25000,0,2000,53900,2000",
      "2027,Cy,0,0,0,0,0,53900,2000",
    ]
  })
}

test "a kilogram of debt too many, or left with a holder of no shares, stops every command"
    with scenarios {
  with_folder(debt_to_pass_on, () => {
    replace_in("cod/transfers.csv", "Ann,3000", "Ann,2999")
    expect_every_command_refuses(
      `transfers.csv: holder "Dag" has 0 shares, but takes over 1 kg more debt than they hand over`
    )
    write_transfers(["2026,lease,Ann,Cy,1000", "2026,debt,Cy,Bo,33001"])
    expect_every_command_refuses(
      `transfers.csv: holder "Cy" hands over 1 kg more debt than their overrun and the debt they take over`
    )
  })
}
