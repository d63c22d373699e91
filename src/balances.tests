import unicode
import ./folders { Folder }
import ./records { Records }
import ./samples
import ./sheet { Sheet }

// A season in which `name` has left the fishery, and owes 57 kg.
fn leaver_records(name: Str, year: Int) -> Records {
  cell = "\"{name.replace("\"", "\"\"")}\""
  Folder {
    season: ["{year},9,0,0"],
    groups: ["Gone,100", "Staying,100"],
    holders: ["{cell},Gone,0", "The only one who fishes,Staying,1"],
    last_season: ["{year - 1},{cell},0,57", "{year - 1},The only one who fishes,0,0"],
    landings: ["{year - 1},{cell},gutted,0"],
  }.records()
}

// A name may be refused. One that's accepted has to be kept as it was typed, since the reports
// and --holder go by that, and has to find its debt again in the next season.
fn keeps_debt_or_is_refused(name: Str) -> Bool {
  fishery = leaver_records(name, 2027).fishery() catch problem {
    return problem.file == "holders.csv"
  }

  expect fishery.groups[0].holders[0].name == unicode.trim(name)

  var next = leaver_records(name, 2028)
  next.last_season.text = balances(fishery, fishery.open())
  next.fishery().groups[0].holders[0].last.owed == 57
}

test "a debt follows every short name that's made of the signs which a spreadsheet acts on" {
  set_time_limit(120s)
  signs = [""] + "'’=-\u{2212}+@,;\" \u{a0}1".char_list().map(sign => "{sign}")
  for a in signs {
    for b in signs {
      for c in signs {
        for d in signs { expect keeps_debt_or_is_refused("{a}{b}{c}{d}") }
      }
    }
  }
}

test "a debt follows any name" (name: Text) { expect keeps_debt_or_is_refused(name) }

// The season after a sample's, with the balances that were printed. Nobody has fished, so it's up
// to last_season.csv to show that a row is missing.
fn idle_season_after(seed: u64) -> Records {
  var sample = samples.draw(seed)
  fishery = sample.fishery()
  opening = fishery.open()
  sample.year += 1
  for g, edit group in sample.groups {
    for h, edit holder in group.holders {
      holder.allocation = opening.groups[g].holders[h].settlement.final
      holder.landings = []
    }
  }

  sample.mark_if_idle()
  Records {
    ..sample.folder().records(),
    last_season: Sheet { file: "last_season.csv", text: balances(fishery, opening) },
  }
}

// Every way to lose one run of rows, or one digit, or all that follows some byte after the
// headings.
fn losses(sheet: Str) -> List<Text> {
  lines = sheet.lines()
  var damaged = List<Text>()
  for from in 1..lines.size {
    for to in from + 1..=lines.size {
      damaged.push("{lines[..from].join("\n")}\n{lines[to..].join("\n")}")
    }
  }

  for at in lines[0].size..sheet.size {
    damaged.push(sheet[..at])
    if sheet[at].is_digit() { damaged.push("{sheet[..at]}{sheet[at + 1..]}") }
  }

  damaged
}

fn expect_intact_or_refused(damaged: Records, intact: Fishery) {
  fishery = damaged.fishery() catch problem {
    expect problem.file == "last_season.csv"
    return
  }

  expect fishery == intact
}

fn expect_losses_noticed(seed: u64) {
  var next = idle_season_after(seed)
  intact = next.fishery()
  for damaged in losses(next.last_season.text) {
    next.last_season.text = damaged
    expect_intact_or_refused(next, intact)
  }
}

test "balances that have lost anything are refused, unless every holder's figures survived" {
  expect_losses_noticed(u64(each(0..10)))
}

test "any sample's balances are refused if they've lost a holder's figures" (seed: u64) {
  set_time_limit(120s)
  expect_losses_noticed(seed)
}

// Loses each row in turn from a sheet of several, which has both, either or neither of its totals.
fn expect_lost_row_noticed(seed: u64) {
  var next = idle_season_after(seed)
  intact = next.fishery()
  lines = next.last_season.text.lines().map(line => "{line}")
  rows = lines[1..]
  if rows.size < 2 { return }

  // Under another heading, a column is ignored.
  for headings in [
    lines[0],
    lines[0].replace("total_allocation", "other"),
    lines[0].replace("total_owed", "other"),
    lines[0].replace("total", "other"),
  ] {
    next.last_season.text = "{headings}\n{rows.join("\n")}"
    expect next.fishery() == intact
    for lost in rows {
      next.last_season.text = "{headings}\n{rows.filter(row => row != lost).join("\n")}"
      expect_intact_or_refused(next, intact)
    }
  }
}

test "a lost row never costs a debt or an allocation, whichever totals the sheet has" {
  expect_lost_row_noticed(u64(each(0..20)))
}

test "a lost row never costs a debt or an allocation in any sample" (seed: u64) {
  expect_lost_row_noticed(seed)
}
