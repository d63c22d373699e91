// Compares whole seasons with a slow model, which follows the spec's words: it takes the excess off
// the groups that are over and hands it on, in exact fractions.
import ./balances
import ./entries { list_entries }
import ./samples { Form, Group, Holder, Landing, Sample }
import ./season { Fishery }
import ./settlement_sheet { settlement_sheet }
import ./statement
import ./summary
import ./transfers { Totals }

// What the groups that weren't yet held had between them in one round.
pub data Round { kg: Int, shares: Int }

pub data Account {
  holder: Holder,
  landed: Int,
  held: Int,
  overrun: Int,
  unused: Int,
  limit: Int,
  carryover: Int,
  base: Int,
  deducted: Int,
  final: Int,
  owed: Int,
}

// `held_in` counts the rounds from 1.
pub data GroupOutcome { group: Group, cap: Int, kg: Int, held_in: Int?, accounts: List<Account> }

pub data Outcome { reserve: Int, rounds: List<Round>, groups: List<GroupOutcome> }

pub fn Outcome.accounts(self) -> List<Account> { @groups.flat_map(group => group.accounts) }

// Rounds fractions that add up to a whole number, by giving each spare kilogram to whoever is then
// furthest short.
fn round_all(numerators: [i128], denominator: i128) -> List<Int> {
  var kg = numerators.map(numerator => Int(numerator / denominator))
  while denominator * kg.sum() < numerators.sum() {
    var best = 0
    for i in 0..kg.size {
      if numerators[i] - denominator * kg[i] > numerators[best] - denominator * kg[best] {
        best = i
      }
    }

    kg[best] += 1
  }

  kg
}

fn gcd(a: i128, b: i128) -> i128 {
  if b == 0 { a } else { gcd(b, a % b) }
}

// Returns the rounds, each group's kilograms, and the round in which it was held.
fn hand_on(pool: Int, shares: [Int], caps: [Int]) -> (List<Round>, List<Int>, List<Int?>) {
  var rounds = List<Round>(), open_shares = copy shares
  var held_in: List<Int?> = List.filled(caps.size, none)
  var amounts = List.filled(caps.size, i128(0)), excess = i128(pool), denominator = i128(1)
  while open_shares.sum() > 0 {
    for i in 0..amounts.size {
      amounts[i] = amounts[i] * open_shares.sum() + excess * open_shares[i]
    }

    denominator *= open_shares.sum()

    // This only keeps the fractions small enough to hold.
    var common = denominator
    for amount in amounts { common = gcd(common, amount) }
    for edit amount in amounts { amount /= common }
    denominator /= common

    open = List.filled_by(caps.size, i => if held_in[i] is none { amounts[i] } else { 0 })
    rounds.push(Round { kg: Int(open.sum() / denominator), shares: open_shares.sum() })

    excess = 0
    for i, cap in caps {
      if amounts[i] > denominator * cap {
        excess += amounts[i] - denominator * cap
        amounts[i] = denominator * cap
        open_shares[i] = 0
        held_in[i] = rounds.size
      }
    }

    if excess == 0 { break }
  }

  (rounds, round_all(amounts, denominator), held_in)
}

fn account(holder: Holder, base: Int, sample: Sample) -> Account {
  landed = holder.landed_kg()
  held = holder.allocation + sample.received("lease", holder) - sample.given("lease", holder)
  left =
    held - landed - holder.owed - sample.received("debt", holder) + sample.given("debt", holder)
  limit = held * sample.carryover / 1_000_000
  lapsed = if holder.is_closed { max(left, 0) } else { max(left - limit, 0) }
  net = base + left - lapsed
  final = max(net, 0)
  Account {
    holder,
    landed,
    held,
    overrun: max(-left, 0),
    unused: max(left, 0),
    limit,
    carryover: max(final - base, 0),
    base,
    deducted: max(base - final, 0),
    final,
    owed: max(-net, 0),
  }
}

pub fn modeled(sample: Sample) -> Outcome {
  caps = sample.groups.map(group => sample.allowable_catch * group.cap / 1_000_000)
  shares = sample.groups.map(group => group.shares())
  (rounds, kg, held_in) = hand_on(sample.allowable_catch - sample.reserve, shares, caps)
  var groups = List<GroupOutcome>()
  for g, group in sample.groups {
    bases = round_all(group.holders.map(holder => i128(kg[g]) * holder.shares), max(shares[g], 1))
    accounts = List.filled_by(bases.size, h => account(group.holders[h], bases[h], sample))
    groups.push(GroupOutcome { group, cap: caps[g], kg: kg[g], held_in: held_in[g], accounts })
  }

  Outcome { reserve: sample.allowable_catch - kg.sum(), rounds, groups }
}

// Returns the first holder in order of name who breaks a limit on transfers, and by how much. The
// samples' names are ASCII, with single spaces.
pub fn first_over_a_limit(sample: Sample) -> (Text, Int)? {
  for holder in sample.holders().sorted_by(each => each.name.lower_ascii()) {
    held = holder.allocation + sample.received("lease", holder) - sample.given("lease", holder)
    (taken, handed) = (sample.received("debt", holder), sample.given("debt", holder))
    overrun = max(holder.landed_kg() + holder.owed - held, 0)
    if held < 0 { return (holder.name, -held) }
    if handed - taken > overrun { return (holder.name, handed - taken - overrun) }
    if holder.shares == 0 and taken > handed { return (holder.name, taken - handed) }
  }

  none
}

// These shrink to a small example, as a seed can't, and may have no groups or no shares at all.
type Few = Int where 0 <= it <= 9
type WholePercent = Int where 0 <= it <= 100

data SmallHolder { shares: Few, allocation: u8, owed: Few, gutted: u8, filleted: Few }
data SmallGroup { cap_percent: WholePercent, holders: List<SmallHolder> } where holders.size <= 4

pub data SmallFishery {
  pool: u16,
  reserve: u8,
  carryover_percent: WholePercent,
  groups: List<SmallGroup>,
} where groups.size <= 6

const filleted = Form { name: "filleted", factor: 26_000 }
const gutted = Form { name: "gutted", factor: 12_500 }

fn SmallHolder.holder(self) -> Holder {
  Holder {
    name: "any",
    shares: @shares * 100_000_000,
    allocation: @allocation,
    owed: @owed,
    landings: [
      Landing { form: gutted, grams: Int(@gutted) * 1000 },
      Landing { form: filleted, grams: @filleted * 1000 },
    ],
  }
}

pub fn SmallFishery.sample(self) -> Sample {
  Sample {
    year: 2027,
    allowable_catch: Int(@pool) + @reserve,
    reserve: @reserve,
    carryover: @carryover_percent * 10_000,
    forms: [filleted, gutted],
    groups: @groups.map(group => Group {
      name: "any",
      cap: group.cap_percent * 10_000,
      holders: group.holders.map(holder => holder.holder()),
    }),
  }
}

fn expect_as_modeled(sample: Sample) {
  holders = sample.fishery().open().groups.flat_map(group => group.holders)
  expect holders.map(
    each => (Int(each.base), Int(each.settlement.final), Int(each.settlement.carried_forward))
  ) == modeled(sample).accounts().map(each => (each.base, each.final, each.owed))
}

test "every holder gets what the model gives" (small: SmallFishery) {
  expect_as_modeled(small.sample())
}

test "every holder gets what the model gives, with fractions, large amounts and many rounds" (
  seed: u64,
) {
  expect_as_modeled(samples.draw(seed))
}

test "the fixed samples reach the rare cases" {
  drawn = List.filled_by(samples.fixed_seeds, seed => samples.draw(u64(seed)))
  outcomes = drawn.map(sample => modeled(sample))
  groups = outcomes.flat_map(outcome => outcome.groups)
  accounts = outcomes.flat_map(outcome => outcome.accounts())
  expect groups.any(group => (group.held_in else 0) >= 6)
  expect outcomes.any(
    outcome => outcome.rounds.size >= 5
      and outcome.groups.any(group => group.held_in is none and group.kg > 0)
  )
  expect drawn.any(sample => modeled(sample).reserve > sample.reserve)
  expect groups.any(group => group.accounts.is_empty())
  expect groups.any(
    group => group.group.shares() == 0 and group.accounts.any(each => each.owed > 0)
  )
  expect accounts.any(each => each.holder.shares == 0 and each.carryover > 0)
  expect accounts.any(each => each.deducted > 0 and each.owed > 0)
  expect accounts.any(each => each.deducted > 0 and each.final > 0)
  expect accounts.any(each => 0 < each.carryover < each.unused)
  expect accounts.any(each => 0 < each.carryover < each.limit)
  expect accounts.any(each => each.landed > 0 and each.overrun == 0 and each.unused == 0)
  expect accounts.any(each => each.overrun == 1) and accounts.any(each => each.unused == 1)
}

test "with transfers, every holder gets what the model gives" (seed: u64) {
  expect_as_modeled(samples.draw_with_transfers(seed))
}

// This takes nothing from the model, and compares the season with what it would have been.
fn expect_harmless_transfers(sample: Sample) {
  [traded, plain] = [sample, Sample { ..sample, transfers: [] }].map(each => each.fishery().open())
    else panic("there are two")
  [after, before] = [traded, plain].map(opening => opening.groups.flat_map(group => group.holders))
    else panic("there are two")
  expect after.sum(each => each.settlement.unused - each.settlement.overrun)
    == before.sum(each => each.settlement.unused - each.settlement.overrun)
  expect after.map(each => each.base) == before.map(each => each.base)
  expect traded.reserve == plain.reserve
  expect after.sum(each => each.settlement.carryover) * 1_000_000
    <= sample.holders().sum(holder => holder.allocation) * sample.carryover
}

test "transfers keep the sum of the balances, the bases, the reserve and the limit on all carryover" {
  expect_harmless_transfers(samples.draw_with_transfers(u64(each(0..samples.fixed_seeds))))
}

test "any sample's transfers keep the sum of the balances, the bases, the reserve and the limit" (
  seed: u64,
) {
  expect_harmless_transfers(samples.draw_with_transfers(seed))
}

test "the fixed samples reach the rare cases of transfers" {
  var reached = Set<Text>()
  for seed in 0..samples.fixed_seeds {
    sample = samples.draw_with_transfers(u64(seed))
    for each in modeled(sample).accounts() {
      holder = each.holder
      (taken, handed) = (sample.received("debt", holder), sample.given("debt", holder))
      leased_out = sample.given("lease", holder)
      if holder.allocation > 0 and each.held == 0 { reached.add("leases out everything") }
      if leased_out > holder.allocation { reached.add("passes on a lease") }
      if holder.shares == 0 and taken > 0 { reached.add("passes on a debt, with no shares") }
      if handed > taken and each.overrun == 0 { reached.add("hands over all of an overrun") }
      if handed > taken and each.overrun > 0 { reached.add("hands over some") }
      if taken > handed and each.carryover > 0 { reached.add("takes over less than was unused") }
      if taken > handed and each.owed > 0 { reached.add("takes over more than can be deducted") }
      if each.carryover > holder.allocation { reached.add("carries over what was leased") }
    }
  }

  expect reached.size == 8
}

test "with closed accounts, every holder gets what the model gives" (seed: u64) {
  expect_as_modeled(samples.draw_with_closures(seed))
}

test "the fixed samples reach the rare cases of closed accounts" {
  var reached = Set<Text>()
  for seed in 0..samples.fixed_seeds {
    sample = samples.draw_with_closures(u64(seed))
    for group in modeled(sample).groups {
      for each in group.accounts.filter(one => one.holder.is_closed) {
        holder = each.holder
        if min(each.unused, each.limit) > 0 { reached.add("gives up a carryover") }
        if each.landed > 0 and each.unused == 0 { reached.add("has nothing unused") }
        if holder.owed > 0 and each.unused > 0 { reached.add("repays an old overrun") }
        if sample.given("lease", holder) > 0 { reached.add("leases out") }
        if each.landed > holder.allocation { reached.add("is cleared by a transfer") }
        if group.accounts.all(one => one.holder.is_closed) { reached.add("empties a group") }
      }
    }
  }

  expect reached.size == 6
}

// Most generated transfers break a limit, and most generated accounts can't be closed, so each
// fishery is tried without them as well.
test "no fishery makes a report panic" (generated: Fishery) {
  var fishery = copy generated
  expect_no_panic(fishery)
  for edit group in fishery.groups {
    for edit holder in group.holders {
      holder.last.transfers = Totals {}
      holder.is_closed = false
    }
  }

  expect_no_panic(fishery)
}

fn expect_no_panic(fishery: Fishery) {
  opening = fishery.open() catch _ { return }
  _ = summary.summary(fishery, opening)
  _ = balances.balances(fishery, opening)
  _ = settlement_sheet(fishery, opening)
  for entry in list_entries(fishery, opening) {
    _ = statement.statement(entry, fishery.terms, opening)
  }
}
