// Compares whole seasons with a slow model, which follows the spec's words: it takes the excess off
// one group at a time and hands it on, in exact fractions. The statements of those seasons are
// then checked line by line.
import ./balances
import ./landings { AnyWeight, Landed, Weight }
import ./season { Fishery, Group, Holder, Terms }
import ./settlement { LastSeason }
import ./statement
import ./summary
import ./units { Percent, Shares }

type Few = Int where 0 <= it <= 9
type WholePercent = Int where 0 <= it <= 100

data SmallHolder { shares: Few, allocation: u8, owed: Few, gutted: u8, filleted: Few }
data SmallGroup { cap_percent: WholePercent, holders: List<SmallHolder> } where holders.size <= 4

data SmallFishery {
  pool: u16,
  reserve: u8,
  carryover_percent: WholePercent,
  groups: List<SmallGroup>,
} where groups.size <= 6

// Rounds fractions that add up to a whole number, by giving each spare kilogram to whoever is then
// furthest short.
fn round_all(numerators: [Int], denominator: Int) -> List<Int> {
  var kg = numerators.map(numerator => numerator / denominator)
  while kg.sum() * denominator < numerators.sum() {
    var best = 0
    for i in 0..kg.size {
      if numerators[i] - kg[i] * denominator > numerators[best] - kg[best] * denominator {
        best = i
      }
    }

    kg[best] += 1
  }

  kg
}

fn group_kg(small: SmallFishery) -> List<Int> {
  caps = small.groups.map(group => (Int(small.pool) + small.reserve) * group.cap_percent / 100)
  var open_shares = small.groups.map(group => group.holders.sum(holder => Int(holder.shares)))
  var amounts = List.filled(caps.size, 0), to_hand_on = Int(small.pool), denominator = 1
  while open_shares.sum() > 0 {
    for i in 0..amounts.size {
      amounts[i] = amounts[i] * open_shares.sum() + to_hand_on * open_shares[i]
    }

    denominator *= open_shares.sum()
    over = List.filled_by(caps.size, i => amounts[i] > caps[i] * denominator).find(true) else break
    to_hand_on = amounts[over] - caps[over] * denominator
    amounts[over] -= to_hand_on
    open_shares[over] = 0
  }

  round_all(amounts, denominator)
}

// Returns each holder's base, final and carried-forward kilograms.
fn modeled(small: SmallFishery) -> List<(Int, Int, Int)> {
  var rows = List<(Int, Int, Int)>()
  for g, kg in group_kg(small) {
    holders = small.groups[g].holders
    bases = round_all(
      holders.map(holder => kg * holder.shares),
      max(holders.sum(holder => Int(holder.shares)), 1),
    )
    for h, holder in holders {
      landed = (Int(holder.gutted) * 125 + holder.filleted * 260 + 50) / 100
      left = Int(holder.allocation) - holder.owed - landed
      net = bases[h] + min(left, Int(holder.allocation) * small.carryover_percent / 100)
      rows.push((bases[h], max(net, 0), max(-net, 0)))
    }
  }

  rows
}

fn SmallHolder.holder(self) -> Holder {
  Holder {
    name: "any",
    shares: Shares(@shares),
    last: LastSeason { allocation: @allocation, owed: @owed },
    landed: [
      Landed { form: "gutted", weight: Weight(@gutted), factor: 1.25 },
      Landed { form: "filleted", weight: Weight(@filleted), factor: 2.6 },
    ],
  }
}

fn SmallFishery.fishery(self) -> Fishery {
  Fishery {
    terms: Terms {
      year: 2027,
      allowable_catch: Int(@pool) + @reserve,
      reserve: @reserve,
      carryover_percent: Percent(@carryover_percent),
    },
    groups: @groups.map(group => Group {
      name: "any",
      cap_percent: Percent(group.cap_percent),
      holders: group.holders.map(holder => holder.holder()),
    }),
  }
}

test "every holder gets what the model gives" (small: SmallFishery) {
  holders = small.fishery().open().groups.flat_map(group => group.holders)
  expect holders.map(
    each => (Int(each.base), Int(each.settlement.final), Int(each.settlement.carried_forward))
  ) == modeled(small)
}

// Reads a figure such as "1,234.5" or "0.333..." in thousandths.
fn thousandths(figure: Str) -> Int {
  (AnyWeight.read(figure.replace(",", "").trim_suffix("...").trim_suffix("%"))
    else panic("that's a figure")).units
}

// Works out a sum such as "7 x 2 / 3" from left to right, as a fraction of thousandths.
fn work_out(sum: Str) -> (i128, i128) {
  words = sum.words().list()
  var top = i128(thousandths(words[0])), bottom = i128(1)
  for at in 1..words.size by 2 {
    operand = thousandths(words[at + 1])
    match words[at] {
      "+" => top += operand * bottom
      "-" => top -= operand * bottom
      "x" => {
        top *= operand
        bottom *= if words[at + 1].ends_with("%") { 100_000 } else { 1000 }
      }
      "/" => {
        top *= 1000
        bottom *= operand
      }
      else => panic("that's an operator")
    }
  }

  (top, bottom)
}

// Redoes a statement's sums as a holder would, and returns each label's last figure in thousandths.
fn audit(text: Str) -> Map<Text, Int> {
  var figures = Map<Text, Int>(), above = 0, is_above_cut = false
  for line in text.lines() {
    (label, some(rest)) = line.trim().cut_text(": ") else continue
    if label is "Holder" | "Ownership group" | "Your group's shares" { continue }

    (sum, answer) = rest.trim_suffix(" kg").cut_text(" = ")
    figure = answer else sum
    (value, is_cut) = (thousandths(figure), figure.ends_with("..."))
    (top, bottom) = work_out(sum)
    expect top / bottom == value and (top % bottom != 0) == is_cut

    is_above_whole = above % 1000 == 0 and not is_above_cut
    if label == "No rounding needed" { expect is_above_whole and value == above }
    if label.starts_with("Rounded down") {
      expect not is_above_whole and value == above / 1000 * 1000
    }

    if label.starts_with("Rounded up") {
      expect not is_above_whole and value == above / 1000 * 1000 + 1000
    }

    figures[label] = value
    above = value
    is_above_cut = is_cut
  }

  figures
}

test "every statement's sums are right, and lead to what the model gives" (small: SmallFishery) {
  fishery = small.fishery()
  opening = fishery.open()
  expected = modeled(small)
  for i, entry in fishery.entries(opening) {
    figures = audit(statement.statement(entry, fishery.terms, opening))
    (_, final, owed) = expected[i]
    last_sum = figures.get("Base plus carryover") else figures.get("Base less the deduction")
    expect figures.get("Final allocation") == final * 1000 and last_sum == final * 1000
    expect figures.get("Overrun still owed") == owed * 1000
  }
}

test "no fishery makes a report panic" (fishery: Fishery) {
  opening = fishery.open() catch _ { return }
  _ = summary.summary(fishery, opening)
  _ = balances.balances(fishery, opening)
  for entry in fishery.entries(opening) { _ = statement.statement(entry, fishery.terms, opening) }
}
