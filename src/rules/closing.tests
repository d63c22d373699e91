// Closing an account.
import server/scenarios { run_command, write_file }
import ../folders { Folder, Headings, records_with, two_holders, verdict, with_marks }
import ../main {
  add_row, expect_every_command_refuses, printed, refusal, replace_in, settlement_headings,
  with_example, with_folder, write_transfers,
}
import ../records { Records }

// The mark in holders.csv.

fn with_mark(cell: Str) -> Records {
  var sheets = records_with(last: "2026,Cy,0,0")
  sheets.holders.text = "holder, Closed ,group,shares\nBo,,South,2.5\nCy,{cell},South,0"
  sheets
}

test "yes marks an account as closed, in any case and with spaces at its ends" {
  fishery = with_mark(each("yes", "YES", " yEs ", "\u{a0}Yes\t")).fishery()
  expect fishery.groups[0].holders.map(holder => holder.is_closed) == [false, true]
}

test "a closed mark of no or a blank is the same as no column" {
  expect with_mark(each("no", " NO ", "", "  ")).fishery()
    == records_with(holders: "Cy,South,0", last: "2026,Cy,0,0").fishery()
}

test "a closed mark that isn't yes, no or blank is a mistake at its line" {
  cell = each("y", "n", "true", "1", "0", "-", "closed", "yes.", "y es", "yes no", "2026")
  expect verdict(with_mark(cell))
    == "holders.csv, line 3: closed must be yes, no or blank, but is \"{cell}\""
}

test "a pasted heading doesn't drop the closed marks" with scenarios {
  pasted = each("\u{a0}", "\u{200b}", "\u{200b}\u{a0}")
  folder = Folder {
    headings: Headings { holders: "holder,group,shares,closed{pasted}" },
    season: ["2027,100000,25000,10"],
    groups: ["North,100", "South,100"],
    holders: ["Ann,North,2,", "Bo,South,1,", "Cy,South,0,yes"],
    factors: ["whole,1", "gutted,1.25"],
    last_season: ["2026,Ann,40000,0", "2026,Bo,20000,0", "2026,Cy,10000,0"],
    landings: ["2026,Ann,whole,38000.25", "2026,Bo,gutted,8000.5", "2026,Bo,whole,13000"],
  }

  with_folder(folder, () => {
    expect printed("balances cod").lines()[1..]
      == ["2027,Ann,50000,2000,0,52000,0,73999,0", "2027,Bo,25000,0,3001,21999,0,73999,0"]
  })
}

test "a mark doesn't hide a lost row, which may have held a debt" with scenarios {
  with_folder(two_holders, () => {
    write_file("cod/holders.csv", "holder,group,shares,closed\nAnn,North,2,\nBo,South,0,yes\n")
    replace_in("cod/last_season.csv", "2026,Bo,0,3000\n", "")
    expect_every_command_refuses(
      `last_season.csv: holder "Bo" has no row. Without both columns of totals every holder needs one, and a newcomer's has 0 and 0`
    )
  })
}

// What closing does, and when it's refused.

// Cy has no shares, is marked as closed, and has 1,000 kg unused after a lease to Bo.
const account_to_close = Folder {
  headings: Headings { holders: with_marks },
  season: ["2027,100000,25000,10"],
  groups: ["North,100", "South,100"],
  holders: ["Ann,North,2,no", "Bo,South,1,", "Cy,South,0,yes"],
  factors: ["whole,1", "gutted,1.25"],
  last_season: ["2026,Ann,40000,0", "2026,Bo,20000,0", "2026,Cy,10000,0"],
  landings: ["2026,Ann,whole,38000", "2026,Bo,whole,23000", "2026,Cy,gutted,4000"],
  transfers: ["2026,lease,Cy,Bo,4000"],
}

test "a closed account is settled and summarized, and has no row in the balances" with scenarios {
  with_folder(account_to_close, () => {
    expect printed("balances cod").lines()[1..]
      == ["2027,Ann,50000,2000,0,52000,0,78000,0", "2027,Bo,25000,1000,0,26000,0,78000,0"]
    expect printed("settlement cod").lines() == [
      settlement_headings,
      "2026,Ann,40000,0,0,38000,0,0,0,0,2000,2000",
      "2026,Bo,20000,4000,0,23000,0,0,0,0,1000,1000",
      "2026,Cy,10000,0,4000,5000,0,0,0,0,1000,0",
    ]
    expect printed("summary cod").lines()[10..] == [
      "Holder  Group    Base  Carryover  Deducted   Final  Still owed",
      "Ann     North  50,000      2,000         0  52,000           0",
      "Bo      South  25,000      1,000         0  26,000           0",
      "Cy      South       0          0         0       0           0",
      "Total          75,000      3,000         0  78,000           0",
    ]
  })
}

test "a holder with 0 shares who isn't marked keeps their row and their carryover" with scenarios {
  with_folder(account_to_close, () => {
    replace_in("cod/holders.csv", "Cy,South,0,yes", "Cy,South,0,No\nDi,North,0, YES \nEd,North,0,")
    add_row("cod/last_season.csv", "2026,Di,3000,0\n2026,Ed,0,0")
    expect printed("balances cod").lines()[1..] == [
      "2027,Ann,50000,2000,0,52000,0,78600,0",
      "2027,Ed,0,0,0,0,0,78600,0",
      "2027,Bo,25000,1000,0,26000,0,78600,0",
      "2027,Cy,0,600,0,600,0,78600,0",
    ]
  })
}

test "the next season opens with the closed holder deleted, left there or unmarked" with scenarios {
  (listed, balance) =
    each(("", ""), ("Cy,South,0,yes", ""), ("Cy,South,0,", "\n2028,Cy,0,0,0,0,0,74900,0"))
  with_folder(account_to_close, () => {
    write_file("cod/last_season.csv", printed("balances cod"))
    replace_in("cod/season.csv", "2027", "2028")
    replace_in("cod/holders.csv", "Cy,South,0,yes", listed)
    write_file(
      "cod/landings.csv",
      "season,holder,form,weight_kg\n2027,Ann,whole,52000\n2027,Bo,whole,26100\n",
    )
    write_transfers([])
    expect printed("balances cod").lines()[1..].join("\n")
      == "2028,Ann,50000,0,0,50000,0,74900,0\n2028,Bo,25000,0,100,24900,0,74900,0{balance}"
  })
}

test "a bad mark, or one on an account with shares or an overrun, stops every command"
    with scenarios {
  cannot = `holders.csv: holder "Cy" can't be closed, since`
  (file, from, to, message) = each(
    ("holders.csv", "yes", "y", `holders.csv, line 4: closed must be yes, no or blank, but is "y"`),
    ("holders.csv", "0,yes", "0.00000001,yes", "{cannot} they still have shares"),
    ("transfers.csv", "4000", "5001", "{cannot} they still owe an overrun of 1 kg"),
    ("last_season.csv", "10000,0", "10000,1057", "{cannot} they still owe an overrun of 57 kg"),
  )
  with_folder(account_to_close, () => {
    replace_in("cod/{file}", from, to)
    expect_every_command_refuses(message)
  })
}

test "the README's closed account, and the one that has to hand over its debt first"
    with scenarios {
  with_example(() => {
    replace_in("cod/holders.csv", "\n", ",\n")
    replace_in("cod/holders.csv", "shares,", "shares,closed")
    replace_in("cod/holders.csv", "1210,", "0,yes")
    replace_in("cod/holders.csv", "640,", "1850,")
    page = printed(`statements cod --holder "Fulmar Boats"`).lines().map(line => "{line.trim()}")
    expect page[5] == "This account is closed."
    expect page[15..18] == [
      "Unused: 158,007 - 0 - 118,522 = 39,485 kg",
      "Carryover, none because the account is closed: 0 kg",
      "Lapsed: 39,485 - 0 = 39,485 kg",
    ]
    expect not printed("balances cod").contains("Fulmar")

    replace_in("cod/holders.csv", "Dunn,95,", "Dunn,0,yes")
    expect run_command("balances cod") == refusal(
      1,
      `holders.csv: holder "Ida Dunn" can't be closed, since they still owe an overrun of 14197 kg`,
    )
    write_transfers(["2026,debt,Ida Dunn,Jon Dunn,14197"])
    expect not printed("balances cod").contains("Ida")
  })
}

test "the README's two transfers that can leave a debt uncollected are accepted" with scenarios {
  with_folder(account_to_close, () => {
    replace_in("cod/holders.csv", "yes", "no")
    write_transfers(["2026,lease,Cy,Bo,10000"])
    expect printed("balances cod").contains("\n2027,Cy,0,0,0,0,5000,")
    replace_in("cod/holders.csv", "Cy,South,0", "Cy,South,0.00000001")
    write_transfers(["2026,lease,Cy,Ann,5000", "2026,debt,Bo,Cy,3000"])
    expect printed("balances cod").contains("\n2027,Cy,0,0,0,0,3000,")
  })
}
