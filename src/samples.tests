// Makes up seasons for the tests, and writes them out as the office's sheets. A sample is plain
// integers, so that a model can work on it with none of the program's arithmetic.
import random { Rng }
import ./folders { Folder, Headings, with_marks }
import ./landings { AnyFactor, AnyWeight, Landed }
import ./season
import ./settlement { LastSeason }
import ./transfers { Totals }
import ./units { AnyPercent, AnyShares }

// `factor` is in ten-thousandths.
pub data Form { name: Text, factor: Int }

pub data Landing { form: Form, grams: Int }

// `shares` is in hundred-millionths.
pub data Holder {
  name: Text,
  shares: Int,
  allocation: Int,
  owed: Int,
  landings: List<Landing>,
  is_closed: Bool = false,
}

// `cap` is in millionths of the allowable catch.
pub data Group { name: Text, cap: Int, holders: List<Holder> }

// `kind` is "lease" or "debt", and `from` and `to` are holders' names.
pub data Transfer { kind: Text, from: Text, to: Text, kg: Int }

// `carryover` is in millionths. The forms, the groups and each group's holders are in order of
// name.
pub data Sample {
  year: Int,
  allowable_catch: Int,
  reserve: Int,
  carryover: Int,
  forms: List<Form>,
  groups: List<Group>,
  transfers: List<Transfer> = [],
}

pub fn Group.shares(self) -> Int { @holders.sum(holder => holder.shares) }

pub fn Sample.holders(self) -> List<Holder> { @groups.flat_map(group => group.holders) }

pub fn Holder.is_newcomer(self) -> Bool { @allocation == 0 and @owed == 0 and @landings.is_empty() }

// The holder's landings, added up for each form that they landed.
pub fn Holder.totals(self, forms: [Form]) -> List<Landing> {
  forms.filter(form => @landings.any(landing => landing.form == form)).map(form => Landing {
    form,
    grams: @landings.filter(landing => landing.form == form).sum(landing => landing.grams),
  })
}

pub fn Holder.landed_kg(self) -> Int {
  (@landings.sum(landing => landing.grams * landing.form.factor) + 5_000_000) / 10_000_000
}

pub fn Sample.received(self, kind: Str, holder: Holder) -> Int {
  @transfers.filter(each => each.kind == kind and each.to == holder.name).sum(each => each.kg)
}

pub fn Sample.given(self, kind: Str, holder: Holder) -> Int {
  @transfers.filter(each => each.kind == kind and each.from == holder.name).sum(each => each.kg)
}

// The sample in the program's own types.
pub fn Sample.fishery(self) -> season.Fishery {
  season.Fishery {
    terms: season.Terms {
      year: u16(@year),
      allowable_catch: @allowable_catch,
      reserve: @reserve,
      carryover_percent: AnyPercent.units(@carryover),
    },
    groups: @groups.map(group => season.Group {
      name: group.name,
      cap_percent: AnyPercent.units(group.cap),
      holders: group.holders.map(holder => season.Holder {
        name: holder.name,
        shares: AnyShares.units(holder.shares),
        last: LastSeason {
          allocation: holder.allocation,
          owed: holder.owed,
          transfers: Totals {
            leased_in: @received("lease", holder),
            leased_out: @given("lease", holder),
            debt_in: @received("debt", holder),
            debt_out: @given("debt", holder),
          },
        },
        landed: holder.totals(@forms).map(total => Landed {
          form: total.form.name,
          weight: AnyWeight.units(total.grams),
          factor: AnyFactor.units(total.form.factor),
        }),
        is_closed: holder.is_closed,
      }),
    }),
  }
}

// These are in order of name, which is neither the order of their bytes nor that of their numbers.
const group_names: List<Text> = ["alder", "Birch", "G10", "g2", "oak", "Pine", "rowan", "Yew"]
const holder_names: List<Text> = ["ann", "Bo", "h10", "H2"]

// A number up to `most`, with 0, `most` and round numbers far likelier than chance would make them.
fn amount(edit rng: Rng, most: Int, step: Int = 1) -> Int {
  match rng.below(8) {
    0 => 0
    1 => most
    2 | 3 => rng.between(0, most) / step * step
    else => rng.between(0, most)
  }
}

// Landings that come to about `kg` at most.
fn draw_landings(edit rng: Rng, forms: [Form], kg: Int) -> List<Landing> {
  var landings = List<Landing>()
  for _ in 0..rng.below(5) {
    form = forms[rng.below(forms.size)]
    landings.push(Landing { form, grams: amount(edit rng, kg * 100, 500) })
  }

  landings
}

// Few and whole shares make ties.
fn draw_shares(edit rng: Rng, is_whole: Bool) -> Int {
  if is_whole { rng.below(4) * 100_000_000 } else { amount(edit rng, 500_000_000_000, 50_000_000) }
}

// Sets the caps so that each round puts just one more group over, since chance seldom gives more
// than three rounds. One group is left with the cap that it had.
fn Sample.stagger_caps(edit self, edit rng: Rng) {
  var order = List.filled_by(@groups.size, g => g)
  rng.shuffle(edit order)
  var kg_left = F64(@allowable_catch - @reserve)
  var shares_left = F64(@groups.sum(group => group.shares()))
  var rate_before = 0.0
  for g in order[1..] {
    shares = F64(@groups[g].shares())
    if shares == 0.0 { continue }

    cap = rate_before * shares / F64(@allowable_catch + 1)
    @groups[g].cap = (cap * 1e6 + 2.0).to_int_clamped(0, 1_000_000)
    rate_before = kg_left / shares_left
    kg_left -= F64(@allowable_catch * @groups[g].cap / 1_000_000)
    shares_left -= shares
  }
}

// A season in which nobody holds shares is refused.
fn Sample.keep_a_share(edit self) {
  if @groups.all(group => group.shares() == 0) { @groups[0].holders[0].shares = 1 }
}

// If there was quota and nobody fished, staff enter one landing of weight 0.
pub fn Sample.mark_if_idle(edit self) {
  if @holders().any(holder => not holder.landings.is_empty()) { return }

  for edit group in @groups {
    if edit group.holders.first_where(each => each.allocation > 0) is some(holder) {
      holder.landings.push(Landing { form: @forms[0], grams: 0 })
      return
    }
  }
}

pub fn draw(seed: u64) -> Sample {
  var rng = random.new(seed)
  scale = [10, 1000, 1_000_000, 1_000_000_000][rng.below(4)]
  is_whole = rng.chance(0.4)
  forms: List<Form> = [
    Form { name: "filleted", factor: 10_000 + amount(edit rng, 30_000, 1000) },
    Form { name: "Gutted", factor: 10_000 + amount(edit rng, 5000, 1000) },
    Form { name: "whole", factor: 10_000 },
  ]
  var groups = List<Group>()
  for g, name in group_names[..rng.between(1, group_names.size)] {
    var holders = List<Holder>()
    for given_name in holder_names[..rng.between(if g == 0 { 1 } else { 0 }, holder_names.size)] {
      holders.push(Holder {
        name: "{given_name} {9 - g}",
        shares: draw_shares(edit rng, is_whole),
        allocation: amount(edit rng, scale / 3),
        owed: if rng.chance(0.4) { amount(edit rng, scale / 3) } else { 0 },
        landings: draw_landings(edit rng, forms, scale / 2),
      })
    }

    groups.push(Group { name, cap: amount(edit rng, 1_000_000, 50_000), holders })
  }

  allowable_catch = amount(edit rng, scale)
  var sample = Sample {
    year: 2027,
    allowable_catch,
    reserve: amount(edit rng, if rng.chance(0.1) { allowable_catch } else { allowable_catch / 10 }),
    carryover: amount(edit rng, 1_000_000, 50_000),
    forms,
    groups,
  }

  sample.keep_a_share()
  sample.mark_if_idle()
  if rng.chance(0.3) { sample.stagger_caps(edit rng) }

  sample
}

// A transfer of nothing, or from a holder to themselves, is left out.
fn Sample.add_transfer(edit self, kind: Str, from: Holder, to: Holder, kg: Int) {
  if kg > 0 and from.name != to.name {
    @transfers.push(Transfer { kind, from: from.name, to: to.name, kg })
  }
}

// Draws transfers that keep to the limits, and often reach them. Each goes through a third holder,
// who may be one of the other two, and some come all the way back.
pub fn Sample.trade(edit self, edit rng: Rng) {
  @transfers = []
  holders = @holders()
  if holders.all(holder => holder.is_newcomer()) { return }

  for kind in ["lease", "debt"] {
    for _ in 0..rng.below(holders.size + 2) {
      [from, through, to] =
        List.filled_by(3, _ => copy holders[rng.below(holders.size)]) else panic("there are three")
      held = from.allocation + @received("lease", from) - @given("lease", from)
      overrun = max(from.landed_kg() + from.owed - held, 0)
      most = if from.name == to.name {
        @allowable_catch
      } else if kind == "lease" {
        held
      } else if to.shares > 0 {
        overrun + @received("debt", from) - @given("debt", from)
      } else {
        0
      }

      kg = amount(edit rng, most)
      @add_transfer(kind, from, through, kg)
      @add_transfer(kind, through, to, kg)
    }
  }
}

pub fn draw_with_transfers(seed: u64) -> Sample {
  var sample = draw(seed), rng = random.new(~seed)
  sample.trade(edit rng)
  sample
}

// The holder has no shares, and all that they had or were relieved of covers all that they used.
pub fn Sample.can_close(self, holder: Holder) -> Bool {
  had = holder.allocation + @received("lease", holder) + @given("debt", holder)
  used = holder.landed_kg() + holder.owed + @given("lease", holder) + @received("debt", holder)
  holder.shares == 0 and used <= had
}

// Marks most of the accounts that can be closed, and no others.
pub fn Sample.close_some(edit self, edit rng: Rng) {
  closable = Set.of(@holders().filter(holder => @can_close(holder)).map(holder => holder.name))
  for edit group in @groups {
    for edit holder in group.holders {
      holder.is_closed = closable.has(holder.name) and rng.chance(0.7)
    }
  }
}

pub fn draw_with_closures(seed: u64) -> Sample {
  var sample = draw_with_transfers(seed), rng = random.new(seed)
  sample.close_some(edit rng)
  sample
}

// Moves on a year, in which some holders leave, some trade shares, and all of them fish. The caller
// first sets what each was allocated and owed.
pub fn Sample.move_on(edit self, edit rng: Rng) {
  @year += 1
  for edit group in @groups {
    for edit holder in group.holders {
      match rng.below(4) {
        0 => holder.shares = 0
        1 => holder.shares = draw_shares(edit rng, is_whole: rng.chance(0.5))
        else => {}
      }

      holder.landings = draw_landings(edit rng, @forms, @allowable_catch / 4 + 5)
    }
  }

  @keep_a_share()
  @mark_if_idle()
}

// Writes `units` with its point `places` digits from the right, and no needless zeros.
pub fn decimal(units: Int, places: Int) -> Text {
  one = 10.pow(places)
  "{units / one}.{(units % one).zero_pad(places)}".without_trailing_zeros()
}

fn shuffled(take rows: List<Text>, edit rng: Rng) -> List<Text> {
  rng.shuffle(edit rows)
  rows
}

// The rows are shuffled, a name is in another case wherever it's referred to, last_season.csv has
// no rows if no holder has a past, and holders.csv has no closed column if nobody is marked.
pub fn Sample.folder(self) -> Folder {
  var holders = List<Text>(), last_season = List<Text>(), landings = List<Text>()
  is_first_season = @holders().all(holder => holder.is_newcomer())
  has_marks = @holders().any(holder => holder.is_closed)
  for group in @groups {
    for h, holder in group.holders {
      spellings = if holder.is_closed { [",yes", ", YES "] } else { [",", ",No"] }
      mark = if has_marks { spellings[h % 2] } else { "" }
      holders.push("{holder.name},{group.name.upper_ascii()},{decimal(holder.shares, 8)}{mark}")
      if not is_first_season {
        last_season.push(
          "{@year - 1},{holder.name.upper_ascii()},{holder.allocation},{holder.owed}"
        )
      }

      for landing in holder.landings {
        form = landing.form.name.upper_ascii()
        landings.push("{@year - 1},{holder.name.lower_ascii()},{form},{decimal(landing.grams, 3)}")
      }
    }
  }

  terms = "{@year},{@allowable_catch},{@reserve},{decimal(@carryover, 4)}"
  groups = @groups.map(group => "{group.name},{decimal(group.cap, 4)}")
  factors = @forms.map(form => "{form.name},{decimal(form.factor, 4)}")
  transfers = @transfers.map(each => {
    kind = if each.kg % 2 == 0 { each.kind.upper_ascii() } else { each.kind }
    "{@year - 1},{kind},{each.from.upper_ascii()},{each.to.lower_ascii()},{each.kg}"
  })

  var rng = random.new(u64(@allowable_catch))
  Folder {
    headings: if has_marks { Headings { holders: with_marks } } else { Headings {} },
    season: [terms],
    groups: shuffled(groups, edit rng),
    holders: shuffled(holders, edit rng),
    factors: shuffled(factors, edit rng),
    last_season: shuffled(last_season, edit rng),
    landings: shuffled(landings, edit rng),
    transfers: shuffled(transfers, edit rng),
  }
}

// A plain `stet test` may give a generated test just a few inputs, so the seeds below this are
// always tried. model.tests checks that they reach the rare cases.
pub const fixed_seeds = 100
