// Runs the command on made-up seasons, and compares all that it prints with the slow model, the
// audit, or a running account.
import random
import server/scenarios { run_command, write_file }
import ../audit
import ../main { printed, refusal, settlement_headings, with_example, write_folder }
import ../model { modeled }
import ../samples { Sample }

// The balances, from season to season.

fn take_modeled_balances(edit sample: Sample) {
  outcome = modeled(sample)
  for g, edit group in sample.groups {
    for h, edit holder in group.holders {
      holder.allocation = outcome.groups[g].accounts[h].final
      holder.owed = outcome.groups[g].accounts[h].owed
    }
  }
}

// Runs four seasons, as the office would: each one's printed balances are the next one's
// last_season.csv. The samples go on from the model's figures, and not from those balances.
fn run_seasons(take sample: Sample, seed: u64, has_transfers: Bool, check: fn(Sample, Text)) {
  var rng = random.new(seed)
  if has_transfers { sample.trade(edit rng) }
  write_folder(sample.folder())
  for _ in 0..4 {
    sheet = printed("balances cod")
    check(sample, sheet)

    take_modeled_balances(edit sample)
    sample.move_on(edit rng)
    if has_transfers { sample.trade(edit rng) }
    write_folder(sample.folder())
    write_file("cod/last_season.csv", sheet)
  }
}

fn modeled_balances(sample: Sample) -> Text {
  accounts = modeled(sample).accounts()
  (all_final, all_owed) = (accounts.sum(each => each.final), accounts.sum(each => each.owed))
  rows = accounts.filter(each => not each.holder.is_closed).map(each => {
    amounts = [each.base, each.carryover, each.deducted, each.final, each.owed, all_final, all_owed]
    "{sample.year},{each.holder.name},{amounts.map(kg => "{kg}").join(",")}\n"
  })

  "season,holder,base_kg,carryover_kg,deducted_kg,allocation_kg,owed_kg,total_allocation_kg,total_owed_kg\n{rows.join("")}"
}

fn expect_modeled_balances(seed: u64, has_transfers: Bool = false) {
  run_seasons(samples.draw(seed), seed, has_transfers, (sample, sheet) => {
    expect sheet == modeled_balances(sample)
  })
}

test "the balances are the model's, season after season" with scenarios {
  with_example(() => expect_modeled_balances(u64(each(0..samples.fixed_seeds))))
}

test "any sample's balances are the model's, season after season" (seed: u64) with scenarios {
  with_example(() => expect_modeled_balances(seed))
}

test "with transfers every season, any sample's balances are the model's" (seed: u64)
    with scenarios {
  with_example(() => expect_modeled_balances(seed, has_transfers: true))
}

// This keeps its own books, and takes nothing from the model. With a carryover of 100% nothing
// lapses, so a holder's allocation less their debt is all that they were ever issued, less all that
// they ever landed, give or take their transfers.
test "over the years, no kilogram is written off or charged twice" (seed: u64) with scenarios {
  with_example(() => {
    first = Sample { ..samples.draw(seed), carryover: 1_000_000 }
    var books = Map.of(first.holders(), holder => (holder.name, holder.allocation - holder.owed))
    run_seasons(first, seed, each(false, true), (sample, sheet) => {
      rows = sheet.lines()[1..].map(line => line.split(',').list())
      expect rows.size == books.size
      for holder in sample.holders() {
        row = rows.first_where(cells => cells[1] == holder.name) else panic("they have a row")
        [base, _, _, allocation, owed] =
          row[2..7].filter_map(cell => cell.to_int()) else panic("those are five numbers")
        landed = holder.landings.sum(landing => landing.grams * landing.form.factor)
        edit left = books.get(holder.name) else panic("nobody joins")
        left += base - (landed + 5_000_000) / 10_000_000
        left += sample.received("lease", holder) - sample.given("lease", holder)
        left -= sample.received("debt", holder) - sample.given("debt", holder)
        expect allocation - owed == left and min(allocation, owed) == 0
      }
    })
  })
}

// The summary and the settlement.

// The summary's lines, with | for each gap between two columns.
fn summary_rows() -> List<Text> {
  printed("summary cod")
    .lines()
    .map(
      line => line.split_text("  ")
        .list()
        .map(cell => cell.trim())
        .filter(cell => cell != "")
        .join("|")
    )
}

fn row(label: Str, amounts: [Int]) -> Text {
  "{label}|{amounts.map(kg => kg.with_commas()).join("|")}"
}

fn columns(accounts: [model.Account]) -> List<Int> {
  [
    accounts.sum(each => each.base),
    accounts.sum(each => each.carryover),
    accounts.sum(each => each.deducted),
    accounts.sum(each => each.final),
    accounts.sum(each => each.owed),
  ]
}

fn expect_modeled_summary(sample: Sample) {
  outcome = modeled(sample)
  var rows: List<Text> = [
    "Season {sample.year}, in kilograms of whole fish",
    "",
    row("Base allocations", [sample.allowable_catch - outcome.reserve]),
    row("Reserve set aside", [sample.reserve]),
  ]
  if outcome.reserve != sample.reserve {
    rows.push(row("Reserve that no group could take", [outcome.reserve - sample.reserve]))
  }

  rows += [row("Allowable catch", [sample.allowable_catch]), "", "Group|Cap|Base"]
  for each in outcome.groups {
    note = if each.held_in is some(round) { "|held at its cap in round {round}" } else { "" }
    rows.push(row(each.group.name, [each.cap, each.kg]) + note)
  }

  rows += ["", "Holder|Group|Base|Carryover|Deducted|Final|Still owed"]
  for each in outcome.groups {
    for account in each.accounts {
      rows.push(row("{account.holder.name}|{each.group.name}", columns([account])))
    }
  }

  rows.push(row("Total", columns(outcome.accounts())))

  write_folder(sample.folder())
  expect summary_rows() == rows
}

test "every figure in the summary is the model's" with scenarios {
  with_example(() => expect_modeled_summary(samples.draw(u64(each(0..samples.fixed_seeds)))))
}

test "every figure in any sample's summary is the model's" (seed: u64) with scenarios {
  with_example(() => expect_modeled_summary(samples.draw(seed)))
}

fn expect_modeled_settlement(sample: Sample) {
  rows = modeled(sample).accounts().map(each => {
    amounts = [
      each.holder.allocation,
      sample.received("lease", each.holder),
      sample.given("lease", each.holder),
      each.landed,
      each.holder.owed,
      sample.received("debt", each.holder),
      sample.given("debt", each.holder),
      each.overrun,
      each.unused,
      each.carryover,
    ]
    "{sample.year - 1},{each.holder.name},{amounts.map(kg => "{kg}").join(",")}\n"
  })

  write_folder(sample.folder())
  expect printed("settlement cod") == "{settlement_headings}\n{rows.join("")}"
}

test "with transfers, every figure in the settlement and the summary is the model's"
    with scenarios {
  sample = samples.draw_with_transfers(u64(each(0..samples.fixed_seeds)))
  with_example(() => {
    expect_modeled_settlement(sample)
    expect_modeled_summary(sample)
  })
}

test "every figure in any sample's settlement is the model's" (seed: u64) with scenarios {
  with_example(() => expect_modeled_settlement(samples.draw_with_transfers(seed)))
}

// The statements.

fn statement_pages(sample: Sample) -> List<Text> {
  write_folder(sample.folder())
  printed("statements cod").split('\u{c}').map(page => "{page}")
}

fn expect_audited_statements(sample: Sample) { audit.audit_all(statement_pages(sample), sample) }

test "every statement has every step, and each figure comes from the files or an earlier line"
    with scenarios {
  with_example(() => expect_audited_statements(samples.draw(u64(each(0..samples.fixed_seeds)))))
}

test "any sample's printed statements pass the audit" (seed: u64) with scenarios {
  with_example(() => expect_audited_statements(samples.draw(seed)))
}

test "with transfers, the printed statements pass the audit" with scenarios {
  with_example(() => {
    expect_audited_statements(samples.draw_with_transfers(u64(each(0..samples.fixed_seeds))))
  })
}

// The limits on transfers.

// Swaps the holders of one transfer, and adds a kilogram to another, which often breaks a limit.
// Returns true if the run was refused.
fn expect_limits_as_modeled(seed: u64) -> Bool {
  var sample = samples.draw_with_transfers(seed), rng = random.new(seed)
  if sample.transfers.is_empty() { return false }

  (swapped, raised) = (rng.below(sample.transfers.size), rng.below(sample.transfers.size))
  edit transfer = sample.transfers[swapped]
  if rng.chance(0.5) { swap(edit transfer.from, edit transfer.to) }
  sample.transfers[raised].kg += 1
  some((name, kg)) = model.first_over_a_limit(sample) else {
    expect_modeled_settlement(sample)
    return false
  }

  write_folder(sample.folder())
  ran = run_command("settlement cod")
  expect ran.exit_code == 1 and ran.stdout == ""
  expect ran.stderr.starts_with("quota: transfers.csv: holder \"{name}\" ")
  expect ran.stderr.contains(" {kg} kg more ")
  true
}

test "transfers are refused just when the model says, naming its holder and kilograms"
    with scenarios {
  with_example(() => {
    var refused = 0
    for seed in 0..samples.fixed_seeds {
      if expect_limits_as_modeled(u64(seed)) { refused += 1 }
    }

    expect 20 <= refused <= 80
  })
}

test "any sample's transfers are refused just when the model says" (seed: u64) with scenarios {
  with_example(() => { _ = expect_limits_as_modeled(seed) })
}

// Closed accounts.

// The next season is one in which nobody fished or traded. It's opened with the closed holders
// left in holders.csv, and then with them deleted.
fn expect_modeled_closures(seed: u64) {
  var sample = samples.draw_with_closures(seed)
  expect_modeled_settlement(sample)
  expect_modeled_summary(sample)
  sheet = printed("balances cod")
  expect sheet == modeled_balances(sample)

  take_modeled_balances(edit sample)
  sample.year += 1
  sample.transfers = []
  for edit group in sample.groups {
    for edit holder in group.holders { holder.landings = [] }
  }

  sample.mark_if_idle()
  var deleted = copy sample
  for edit group in deleted.groups { group.holders.retain(holder => not holder.is_closed) }
  for next in [sample, deleted] {
    write_folder(next.folder())
    write_file("cod/last_season.csv", sheet)
    expect printed("balances cod") == modeled_balances(sample)
  }
}

test "with closed accounts, every figure is the model's, and the next season opens either way"
    with scenarios {
  with_example(() => expect_modeled_closures(u64(each(0..samples.fixed_seeds))))
}

test "with any sample's closed accounts, this season and the next are the model's" (seed: u64)
    with scenarios {
  with_example(() => expect_modeled_closures(seed))
}

test "closing an account changes no other holder's statement" with scenarios {
  seed = u64(each(0..samples.fixed_seeds))
  with_example(() => {
    sample = samples.draw_with_closures(seed)
    (before, after) = (statement_pages(samples.draw_with_transfers(seed)), statement_pages(sample))
    for i, holder in sample.holders() { expect (after[i] == before[i]) == not holder.is_closed }
  })
}

// Whoever is marked, the balances either aren't printed or still have every kilogram that's owed.
test "each holder with 0 shares can be closed just if they owe nothing" with scenarios {
  sample = samples.draw_with_transfers(u64(each(0..samples.fixed_seeds)))
  with_example(() => {
    all_owed = modeled(sample).accounts().sum(each => each.owed)
    for g, group in modeled(sample).groups {
      for h, account in group.accounts {
        if account.holder.shares > 0 { continue }

        var marked = copy sample
        marked.groups[g].holders[h].is_closed = true
        write_folder(marked.folder())
        if account.owed > 0 {
          expect run_command("balances cod") == refusal(
            1,
            "holders.csv: holder \"{account.holder.name}\" can't be closed, since they still owe an overrun of {account.owed} kg",
          )
        } else {
          rows = printed("balances cod").lines().map(line => line.split(',').map(cell => "{cell}"))
          expect rows.filter_map(cells => cells[6].to_int()).sum() == all_owed
        }
      }
    }
  })
}
