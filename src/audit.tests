// Goes through a statement as an auditor would. Each step has to be there, in order. Each figure in
// a sum has to be one from the files, or the answer to an earlier step, and each sum is redone from
// what's printed. The model says which steps apply, and which way each rounding goes.
import ./entries { list_entries }
import ./model { Account, GroupOutcome, Outcome, SmallFishery, modeled }
import ./samples { Sample, decimal }
import ./statement

data Fraction { top: i128, bottom: i128 }

// Reads a figure such as "1,234.5", "12.5%" or "0.333...".
fn read_figure(figure: Str) -> Fraction {
  (whole, places) = figure.replace(",", "").trim_suffix("...").trim_suffix("%").cut('.')
  digits = "{whole}{places else ""}".parse_digits(10) else panic("that's a figure")
  scale = 10.pow((places else "").size) * if figure.ends_with("%") { 100 } else { 1 }
  Fraction { top: digits, bottom: scale }
}

// Works out a sum such as "7 x 2 / 3" from left to right.
fn work_out(sum: Str) -> Fraction {
  words = sum.words().list()
  var a = read_figure(words[0])
  for at in 1..words.size by 2 {
    b = read_figure(words[at + 1])
    a = match words[at] {
      "+" => Fraction { top: a.top * b.bottom + b.top * a.bottom, bottom: a.bottom * b.bottom }
      "-" => Fraction { top: a.top * b.bottom - b.top * a.bottom, bottom: a.bottom * b.bottom }
      "x" => Fraction { top: a.top * b.top, bottom: a.bottom * b.bottom }
      "/" => Fraction { top: a.top * b.bottom, bottom: a.bottom * b.top }
      else => panic("that's an operator")
    }
  }

  a
}

// A figure from the files or the model, as a statement writes it.
fn shown(units: Int, places: Int = 0) -> Text { decimal(units, places).with_commas() }

// The lines of a statement that haven't been read yet.
type Page { lines: List<Text> }

fn Page.next(edit self) -> Text {
  if @lines.is_empty() { "(the end)" } else { @lines.remove(0) }
}

fn Page.says(edit self, line: Str) { expect @next() == line }

// Reads a line that gives an amount, and returns that as it's printed.
fn Page.gives(edit self, label: Str, kg: Int) -> Text {
  @says("{label}: {shown(kg)} kg")
  shown(kg)
}

// Reads a line that does this very sum, redoes it, and returns the printed answer.
fn Page.works_out(edit self, label: Str, sum: Str, unit: Str = " kg") -> Text {
  line = @next()
  answer = line.cut_last('=').1 else ""
  figure = answer.trim().trim_suffix(unit)
  expect line == "{label}: {sum} = {figure}{unit}"

  (exact, printed) = (work_out(sum), read_figure(figure))
  shortfall = exact.top * printed.bottom - printed.top * exact.bottom
  if figure.ends_with("...") {
    expect printed.bottom == 1000 and 0 < shortfall < exact.bottom
  } else {
    expect shortfall == 0
  }

  figure
}

// Reads the line that rounds `exact` to `kg`, which has to say which way it went.
fn Page.rounds(edit self, exact: Str, kg: Int, up: Str = "", down: Str = "") -> Text {
  figure = read_figure(exact)
  whole = Int(figure.top / figure.bottom)
  if figure.top % figure.bottom == 0 and not exact.ends_with("...") {
    expect kg == whole
    @gives("No rounding needed", kg)
  } else if kg == whole {
    @gives("Rounded down{down}", kg)
  } else {
    expect kg == whole + 1
    @gives("Rounded up{up}", kg)
  }
}

fn Page.rounds_share(edit self, exact: Str, kg: Int) -> Text {
  @rounds(exact, kg, up: ", with a spare kilogram", down: ", with no spare kilogram")
}

// Returns the kilograms landed.
fn Page.landings(edit self, sample: Sample, account: Account) -> Text {
  @says("1. Last season's landings, as whole fish")
  totals = account.holder.totals(sample.forms)
  if totals.is_empty() {
    @says("Nothing was landed.")
    return "0"
  }

  for each in totals {
    _ = @works_out(
      "Landed {each.form.name}",
      "{shown(each.grams, 3)} x {shown(each.form.factor, 4)}",
    )
  }

  exact = shown(totals.sum(each => each.grams * each.form.factor), 7)
  @says("All landings: {exact} kg")
  @rounds(exact, account.landed, up: ", to the nearest", down: ", to the nearest")
}

// Returns what the holder held.
fn Page.leases(edit self, sample: Sample, account: Account, allocation: Str) -> Text {
  leased_in = @gives("Leased in", sample.received("lease", account.holder))
  leased_out = @gives("Leased out", sample.given("lease", account.holder))
  @works_out("Held", "{allocation} + {leased_in} - {leased_out}")
}

// Returns the overrun if there's one, and otherwise the carryover.
fn Page.settlement(edit self, sample: Sample, account: Account, landed: Str) -> Text {
  @says("2. Settling last season")
  allocation = @gives("Last season's allocation", account.holder.allocation)
  name = account.holder.name
  has_transfers = sample.transfers.any(each => each.from == name or each.to == name)
  held = if has_transfers { @leases(sample, account, allocation) } else { allocation }
  owed = @gives("Owed from earlier overruns", account.holder.owed)
  (overrun_sum, unused_sum) = if has_transfers {
    taken = @gives("Debt taken over", sample.received("debt", account.holder))
    handed = @gives("Debt handed over", sample.given("debt", account.holder))
    (
      "{landed} + {owed} + {taken} - {handed} - {held}",
      "{held} + {handed} - {taken} - {owed} - {landed}",
    )
  } else {
    ("{landed} + {owed} - {held}", "{held} - {owed} - {landed}")
  }

  if account.overrun > 0 { return @works_out("Overrun", overrun_sum) }

  unused = @works_out("Unused", unused_sum)
  if account.holder.is_closed {
    nothing = @gives("Carryover, none because the account is closed", 0)
    if account.unused > 0 { _ = @works_out("Lapsed", "{unused} - {nothing}") }
    return nothing
  }

  if account.unused == 0 { return unused }

  exact = @works_out("Carryover limit", "{held} x {shown(sample.carryover, 4)}%")
  _ = @rounds(exact, account.limit)
  carryover = @gives("Carryover, the smaller of the two", min(account.unused, account.limit))
  _ = @works_out("Lapsed", "{unused} - {carryover}")
  carryover
}

// Returns the group's kilograms.
fn Page.group(edit self, sample: Sample, outcome: Outcome, own: GroupOutcome) -> Text {
  @says("3. Your group's base allocation")
  if own.group.shares() == 0 {
    @says("Your group holds no shares.")
    return "0"
  }

  (allowable, shares) = (shown(sample.allowable_catch), shown(own.group.shares(), 8))
  var kg_left =
    @works_out("Allowable catch less the reserve", "{allowable} - {shown(sample.reserve)}")
  var shares_left = shown(sample.holders().sum(holder => holder.shares), 8)
  @says("Your group's shares: {shares} of {shares_left}")
  exact_cap = @works_out("Your group's cap", "{allowable} x {shown(own.group.cap, 4)}%")
  _ = @rounds(exact_cap, own.cap)

  var exact = @works_out("Round 1", "{kg_left} x {shares} / {shares_left}")
  for round in 2..=(own.held_in else outcome.rounds.size) {
    held = outcome.groups.filter(other => other.held_in == round - 1)
    @says("Other groups were over their caps, and are held at them.")
    kg_left = @works_out("Catch left", "{kg_left} - {shown(held.sum(other => other.cap))}")
    held_shares = shown(held.sum(other => other.group.shares()), 8)
    shares_left = @works_out("Shares left", "{shares_left} - {held_shares}", unit: "")
    exact = @works_out("Round {round}", "{kg_left} x {shares} / {shares_left}")
  }

  if own.held_in is none { return @rounds_share(exact, own.kg) }

  @gives("Over the cap, so held at it", own.cap)
}

// Returns the holder's base allocation.
fn Page.base(edit self, own: GroupOutcome, account: Account, group_kg: Str) -> Text {
  @says("4. Your base allocation")
  if account.holder.shares == 0 {
    @says("You hold no shares.")
    return "0"
  }

  sum = "{group_kg} x {shown(account.holder.shares, 8)} / {shown(own.group.shares(), 8)}"
  @rounds_share(@works_out("Your part of the group's, by your shares", sum), account.base)
}

// Returns the final allocation, and what's still owed.
fn Page.adjustment(edit self, account: Account, base: Str, settled: Str) -> (Text, Text) {
  @says("5. Your final allocation")
  if account.overrun == 0 {
    return (@works_out("Base plus carryover", "{base} + {settled}"), "0")
  }

  smaller = min(account.overrun, account.base)
  deducted = @gives("Deducted, the smaller of the overrun and the base", smaller)
  owed = @works_out("Carried forward", "{settled} - {deducted}")
  (@works_out("Base less the deduction", "{base} - {deducted}"), owed)
}

fn audit(text: Str, sample: Sample, outcome: Outcome, own: GroupOutcome, account: Account) {
  var page = Page { lines: text.lines().filter(line => line != "").map(line => "{line.trim()}") }
  page.says("Quota statement for season {sample.year}")
  page.says("Holder: {account.holder.name}")
  page.says("Ownership group: {own.group.name}")
  final = page.gives("Final allocation", account.final)
  owed = page.gives("Overrun still owed", account.owed)
  if account.holder.is_closed { page.says("This account is closed.") }

  landed = page.landings(sample, account)
  settled = page.settlement(sample, account, landed)
  group_kg = page.group(sample, outcome, own)
  base = page.base(own, account, group_kg)
  expect page.adjustment(account, base, settled) == (final, owed)
  expect page.next().starts_with("When kilograms are shared")
}

// There has to be one statement for each holder, in order.
pub fn audit_all(statements: [Text], sample: Sample) {
  expect statements.size == sample.holders().size

  outcome = modeled(sample)
  var at = 0
  for own in outcome.groups {
    for account in own.accounts {
      audit(statements[at], sample, outcome, own, account)
      at += 1
    }
  }
}

fn audit_season(sample: Sample) {
  fishery = sample.fishery()
  opening = fishery.open()
  statements =
    list_entries(fishery, opening).map(entry => statement.statement(entry, fishery.terms, opening))
  audit_all(statements, sample)
}

test "every statement's sums are right, and lead to what the model gives" (small: SmallFishery) {
  audit_season(small.sample())
}

test "statements pass the audit with any sample's transfers, which only their own holders see" (
  seed: u64,
) {
  audit_season(samples.draw_with_transfers(seed))
}

test "statements pass the audit with closed accounts, which say why nothing is carried over" {
  audit_season(samples.draw_with_closures(u64(each(0..samples.fixed_seeds))))
}

test "statements pass the audit with any sample's closed accounts" (seed: u64) {
  audit_season(samples.draw_with_closures(seed))
}
