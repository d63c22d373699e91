// A holder's statement, which has all the figures that they need to redo the sums.
import ./entries { Entry }
import ./landings
import ./season { Opening, Terms }
import ./settlement { LastSeason, Settlement }
import ./transfers { Totals }
import ./units { Kg, Percent, Shares, whole_percent }

// An amount before it's rounded, as a fraction of kilograms.
data Exact { numerator: i128, denominator: Int } where numerator >= 0 and denominator > 0

fn Exact.part_of(kg: Kg, part: Int, whole: Int) -> Exact {
  Exact { numerator: i128(kg) * part, denominator: whole }
}

// The digits are cut off and not rounded, so 4.9999 is never shown as 5.
fn Exact.text(self) -> Text {
  whole = (@numerator / @denominator).text().with_commas()
  rest = @numerator % @denominator * 1000
  cut = "{whole}.{Int(rest / @denominator).zero_pad(3)}"
  if rest % @denominator == 0 { cut.without_trailing_zeros() } else { "{cut}..." }
}

fn number<D: Decimal>(value: D) -> Text { value.text().without_trailing_zeros().with_commas() }

fn kg(amount: Kg) -> Text { "{amount.with_commas()} kg" }

// Says which way `exact` went to become `rounded`, and gives the reason for that way.
fn rounding(exact: Exact, rounded: Kg, up: Str = "", down: Str = "") -> Text {
  difference = i128(rounded) * exact.denominator - exact.numerator
  if difference > 0 {
    "  Rounded up{up}: {kg(rounded)}"
  } else if difference < 0 {
    "  Rounded down{down}: {kg(rounded)}"
  } else {
    "  No rounding needed: {kg(rounded)}"
  }
}

fn share_rounding(exact: Exact, rounded: Kg) -> Text {
  rounding(exact, rounded, up: ", with a spare kilogram", down: ", with no spare kilogram")
}

fn limit_lines(label: Str, of: Kg, percent: Percent, limit: Kg) -> List<Text> {
  exact = Exact.part_of(of, percent.units, whole_percent)
  ["{label}: {of.with_commas()} x {number(percent)}% = {exact.text()} kg", rounding(exact, limit)]
}

fn share_working(of: Kg, shares: Shares, all_shares: Shares) -> (Exact, Text) {
  exact = Exact.part_of(of, shares.units, all_shares.units)
  (exact, "{of.with_commas()} x {number(shares)} / {number(all_shares)} = {exact.text()} kg")
}

fn landing_lines(entry: Entry) -> List<Text> {
  if entry.holder.landed.is_empty() { return ["Nothing was landed."] }

  var lines = entry.holder.landed.map(landed => {
    whole = landed.whole_weight() else panic("the landings were converted")
    "Landed {landed.form}: {number(landed.weight)} x {number(landed.factor)} = {number(whole)} kg"
  })

  total = entry.allocation.landed
  exact = Exact { numerator: total.exact.units, denominator: landings.whole_weight_units_per_kg }
  lines.push("All landings: {number(total.exact)} kg")
  lines.push(rounding(exact, total.kg, up: ", to the nearest", down: ", to the nearest"))

  lines
}

fn has_transfers(last: LastSeason) -> Bool { last.transfers != Totals {} }

fn lease_lines(last: LastSeason, held: Kg) -> List<Text> {
  (leased_in, leased_out) =
    (last.transfers.leased_in.with_commas(), last.transfers.leased_out.with_commas())
  [
    "Leased in: {leased_in} kg",
    "Leased out: {leased_out} kg",
    "Held: {last.allocation.with_commas()} + {leased_in} - {leased_out} = {kg(held)}",
  ]
}

fn debt_lines(transfers: Totals) -> List<Text> {
  ["Debt taken over: {kg(transfers.debt_in)}", "Debt handed over: {kg(transfers.debt_out)}"]
}

// The two totals of debt as terms of a sum, which a holder with no transfers isn't shown.
fn debt_terms(last: LastSeason, added: Kg, subtracted: Kg) -> Text {
  if has_transfers(last) { " + {added.with_commas()} - {subtracted.with_commas()}" } else { "" }
}

fn overrun_or_unused_line(entry: Entry) -> Text {
  last = entry.holder.last
  settled = entry.allocation.settlement
  (held, owed, landed) =
    (settled.held.with_commas(), last.owed.with_commas(), entry.allocation.landed.kg.with_commas())
  if settled.overrun > 0 {
    debts = debt_terms(last, added: last.transfers.debt_in, subtracted: last.transfers.debt_out)
    "Overrun: {landed} + {owed}{debts} - {held} = {kg(settled.overrun)}"
  } else {
    debts = debt_terms(last, added: last.transfers.debt_out, subtracted: last.transfers.debt_in)
    "Unused: {held}{debts} - {owed} - {landed} = {kg(settled.unused)}"
  }
}

// Only the totals of transfers are shown, so that nothing points to another holder.
fn balance_lines(entry: Entry) -> List<Text> {
  last = entry.holder.last
  var lines: List<Text> = ["Last season's allocation: {kg(last.allocation)}"]
  if has_transfers(last) { lines += lease_lines(last, entry.allocation.settlement.held) }
  lines.push("Owed from earlier overruns: {kg(last.owed)}")
  if has_transfers(last) { lines += debt_lines(last.transfers) }
  lines.push(overrun_or_unused_line(entry))

  lines
}

fn carryover_lines(settled: Settlement, percent: Percent) -> List<Text> {
  limit_lines("Carryover limit", settled.held, percent, settled.carryover_limit)
    + ["Carryover, the smaller of the two: {kg(settled.carryover)}"]
}

fn no_carryover_line(settled: Settlement) -> Text {
  "Carryover, none because the account is closed: {kg(settled.carryover)}"
}

fn lapsed_line(settled: Settlement) -> Text {
  lapsed = settled.unused - settled.carryover
  "Lapsed: {settled.unused.with_commas()} - {settled.carryover.with_commas()} = {kg(lapsed)}"
}

// What becomes of the unused kilograms.
fn unused_lines(entry: Entry, terms: Terms) -> List<Text> {
  settled = entry.allocation.settlement
  has_unused = settled.unused > 0
  match (entry.holder.is_closed, has_unused) {
    (false, false) => []
    (false, true) => carryover_lines(settled, terms.carryover_percent) + [lapsed_line(settled)]
    (true, false) => [no_carryover_line(settled)]
    (true, true) => [no_carryover_line(settled), lapsed_line(settled)]
  }
}

fn group_lines(entry: Entry, terms: Terms, opening: Opening) -> List<Text> {
  stake = entry.group_allocation.stake
  if stake.shares == 0 { return ["Your group holds no shares."] }

  pool = opening.rounds[0].kg
  var lines: List<Text> = [
    "Allowable catch less the reserve: {terms.allowable_catch.with_commas()} - {terms.reserve.with_commas()} = {kg(pool)}",
    "Your group's shares: {number(stake.shares)} of {number(opening.rounds[0].shares)}",
  ]
  lines += limit_lines(
    "Your group's cap",
    terms.allowable_catch,
    entry.group.cap_percent,
    stake.cap,
  )
  for i, round in opening.rounds {
    if i > 0 {
      before = opening.rounds[i - 1]
      lines.push("  Other groups were over their caps, and are held at them.")
      lines.push(
        "  Catch left: {before.kg.with_commas()} - {(before.kg - round.kg).with_commas()} = {kg(round.kg)}"
      )
      lines.push(
        "  Shares left: {number(before.shares)} - {number(before.shares - round.shares)} = {number(round.shares)}"
      )
    }

    (exact, working) = share_working(round.kg, stake.shares, round.shares)
    lines.push("Round {i + 1}: {working}")
    if stake.is_over_cap(round) {
      lines.push("  Over the cap, so held at it: {kg(entry.group_allocation.base)}")
      break
    }

    if i == opening.rounds.size - 1 {
      lines.push(share_rounding(exact, entry.group_allocation.base))
    }
  }

  lines
}

fn base_lines(entry: Entry) -> List<Text> {
  if entry.holder.shares == 0 { return ["You hold no shares."] }

  group = entry.group_allocation
  (exact, working) = share_working(group.base, entry.holder.shares, group.stake.shares)
  [
    "Your part of the group's, by your shares: {working}",
    share_rounding(exact, entry.allocation.base),
  ]
}

fn final_lines(entry: Entry) -> List<Text> {
  settled = entry.allocation.settlement
  (base, deducted) = (entry.allocation.base.with_commas(), settled.deducted.with_commas())
  if settled.overrun == 0 {
    return ["Base plus carryover: {base} + {settled.carryover.with_commas()} = {kg(settled.final)}"]
  }

  [
    "Deducted, the smaller of the overrun and the base: {deducted} kg",
    "Carried forward: {settled.overrun.with_commas()} - {deducted} = {kg(settled.carried_forward)}",
    "Base less the deduction: {base} - {deducted} = {kg(settled.final)}",
  ]
}

fn section(title: Str, lines: [Text]) -> Text {
  "{title}\n{lines.map(line => "   {line}\n").join("")}"
}

const footnote = """
  When kilograms are shared, every part is rounded down, and the spare kilograms go
  to the largest fractions. Equal fractions go in order of name. A figure that ends
  in ... has more digits, and all of them were used.
  """

// It names no other holder, and no other group.
pub fn statement(entry: Entry, terms: Terms, opening: Opening) -> Text {
  settled = entry.allocation.settlement
  var heading: List<Text> = [
    "Holder: {entry.holder.name}",
    "Ownership group: {entry.group.name}",
    "Final allocation: {kg(settled.final)}",
    "Overrun still owed: {kg(settled.carried_forward)}",
  ]
  if entry.holder.is_closed { heading.push("This account is closed.") }

  [
    section("Quota statement for season {terms.year}", heading),
    section("1. Last season's landings, as whole fish", landing_lines(entry)),
    section("2. Settling last season", balance_lines(entry) + unused_lines(entry, terms)),
    section("3. Your group's base allocation", group_lines(entry, terms, opening)),
    section("4. Your base allocation", base_lines(entry)),
    section("5. Your final allocation", final_lines(entry)),
    "{footnote}\n",
  ].join("\n")
}

expect Exact.part_of(10_000, 2, 3).text() == "6,666.666..."
expect Exact.part_of(49_999, 1, 10_000).text() == "4.999..."
expect Exact.part_of(50_001, 1, 10_000).text() == "5.000..."
expect Exact.part_of(10, 1, 4).text() == "2.5" and Exact.part_of(100, 1, 1).text() == "100"
