// Checks the office's sheets against each other, and builds a Fishery from them.
import ./landings { Factor, Landed, Weight }
import ./names { Name, name_key }
import ./season { Fishery, Group, Holder, Terms }
import ./settlement { LastSeason }
import ./sheet { Row, Sheet }
import ./transfers { Kind, Ledger }
import ./units

pub data Records {
  season: Sheet,
  groups: Sheet,
  holders: Sheet,
  factors: Sheet,
  last_season: Sheet,
  landings: Sheet,
  transfers: Sheet? = none,
}

// The Maps here are all keyed by `name_key`, so "North" and "north" can't be two groups with a cap
// each. Nothing is removed from one, so an entry keeps its position.
data Form { name: Text, factor: Factor }
data Account { holder: Holder, group_position: Int, has_last_season: Bool = false }

fn new_name<V>(row: Row, column: Str, listed: Map<Text, V>) -> Name {
  from row, column

  name = row.name(column)
  if listed.has(name.key) {
    fail row.problem("{column} \"{name.typed}\" is listed twice")
  }

  name
}

// Returns where the name in `column` is in `listed`, which was read from the sheet `list`.
fn position_in<V>(row: Row, column: Str, listed: Map<Text, V>, list: Sheet) -> Int {
  name = row.name(column)
  listed.position(name.key) else fail row.problem("{column} \"{name.typed}\" isn't in {list.file}")
}

// Returns the position of a holder who landed fish or made a transfer. If their row in
// last_season.csv was only left out, all that they landed would be charged as an overrun.
fn Records.position_of_active_holder(
  self,
  row: Row,
  column: Str,
  accounts: Map<Text, Account>,
) -> Int {
  position = position_in(row, column, accounts, @holders)
  account = accounts.value_at(position)
  if not account.has_last_season {
    fail row.problem("{column} \"{account.holder.name}\" isn't in {@last_season.file}")
  }

  position
}

fn read_year(row: Row) -> u16 {
  row.number("season", "a year", cell => u16.of(try cell.to_int()))
}

fn read_weight(row: Row, column: Str) -> Weight {
  row.number(column, "0 or more, with at most 3 decimal places", landings.read_weight)
}

// Balances, landings or transfers that are left over from an earlier year would count twice.
fn check_season(row: Row, terms: Terms) {
  year = read_year(row)
  if Int(year) + 1 != terms.year {
    fail row.problem("season {year} isn't the one before {terms.year}")
  }
}

// Also returns what the landings have to add up to, if staff have entered that.
fn Records.read_season(self) -> (Terms, Weight?) {
  has_total = @season.has_column("total_weight_kg")
  var terms: Terms? = none, total_weight: Weight? = none
  @season.each_row(["season", "allowable_catch_kg", "reserve_kg", "carryover_percent"], row => {
    if terms is not none { fail row.problem("there can be only one season") }
    allowable_catch = row.kg("allowable_catch_kg")
    reserve = row.kg("reserve_kg")
    if reserve > allowable_catch {
      fail row.problem("the reserve is more than the allowable catch")
    }

    terms = Terms {
      year: read_year(row),
      allowable_catch,
      reserve,
      carryover_percent: row.percent("carryover_percent"),
    }

    if has_total { total_weight = read_weight(row, "total_weight_kg") }
  })

  (terms else fail @season.problem("there's no season below the headings"), total_weight)
}

fn Records.read_groups(self) -> Map<Text, Group> {
  var groups = Map<Text, Group>()
  @groups.each_row(["group", "cap_percent"], row => {
    name = new_name(row, "group", groups)
    groups[name.key] = Group {
      name: name.typed,
      cap_percent: row.percent("cap_percent"),
      holders: [],
    }
  })

  groups
}

table read_mark(word: Str) -> Bool? {
  "yes"      => true
  "no" or "" => false
  else       => none
}

fn Records.read_holders(self, groups: Map<Text, Group>) -> Map<Text, Account> {
  has_marks = @holders.has_column("closed")
  var accounts = Map<Text, Account>()
  @holders.each_row(["holder", "group", "shares"], row => {
    name = new_name(row, "holder", accounts)
    holder = Holder {
      name: name.typed,
      shares: row.number("shares", "0 or more, with at most 8 decimal places", units.read_shares),
      last: LastSeason { allocation: 0, owed: 0 },
      landed: [],
      is_closed: has_marks and row.word("closed", "yes, no or blank", read_mark),
    }

    accounts[name.key] = Account {
      holder,
      group_position: position_in(row, "group", groups, @groups),
    }
  })

  if accounts.all((_, account) => account.holder.shares == 0) {
    fail @holders.problem("nobody holds any shares")
  }

  accounts
}

fn Records.read_factors(self) -> Map<Text, Form> {
  var forms = Map<Text, Form>()
  @factors.each_row(["form", "factor"], row => {
    name = new_name(row, "form", forms)
    factor = row.number("factor", "1 or more, with at most 4 decimal places", landings.read_factor)
    forms[name.key] = Form { name: name.typed, factor }
  })

  forms
}

// A holder who has left still has to be among the holders, or what they owe would vanish.
fn Records.add_last_season(self, edit accounts: Map<Text, Account>, terms: Terms) {
  @last_season.each_row(["season", "holder", "allocation_kg", "owed_kg"], row => {
    check_season(row, terms)
    edit account = accounts.value_at(position_in(row, "holder", accounts, @holders))
    if account.has_last_season {
      fail row.problem("holder \"{account.holder.name}\" is listed twice")
    }

    account.holder.last = LastSeason {
      allocation: row.kg("allocation_kg"),
      owed: row.kg("owed_kg"),
    }

    account.has_last_season = true
  })

  check_all_listed(@last_season, accounts)
  check_balances_column(@last_season, "allocation_kg")
  check_balances_column(@last_season, "owed_kg")
}

// It takes both totals to tell a newcomer from a holder whose row was lost. Without them, every
// holder needs a row, even one who's marked as closed, since the lost row may have held a debt.
fn check_all_listed(balances: Sheet, accounts: Map<Text, Account>) {
  if balances.has_column("total_allocation_kg") and balances.has_column("total_owed_kg") { return }

  is_first_season = accounts.all((_, account) => not account.has_last_season)
  if is_first_season { return }

  missing = accounts.values().filter(account => not account.has_last_season)
  if missing.min_by(account => name_key(account.holder.name)) is some(first) {
    fail balances.problem(
      "holder \"{first.holder.name}\" has no row. Without both columns of totals every holder needs one, and a newcomer's has 0 and 0"
    )
  }
}

// A total shows that a row was lost or changed. A sheet that was written by hand needn't have one.
fn check_balances_column(balances: Sheet, column: Str) {
  total_column = "total_{column}"
  if not balances.has_column(total_column) { return }

  var amounts = List<i128>()
  balances.each_row([column], row => amounts.push(row.kg(column)))
  if amounts.is_empty() {
    fail balances.problem("it has a {total_column} column, but no rows")
  }

  sum = amounts.sum()
  balances.each_row([total_column], row => {
    total = row.number(total_column, "a whole number of kilograms", units.read_total_kg)
    if total != sum {
      fail row.problem(
        "{total_column} is {total}, but {column} adds up to {sum}, so a row is missing or has changed"
      )
    }
  })
}

fn Records.add_landings(
  self,
  edit accounts: Map<Text, Account>,
  forms: Map<Text, Form>,
  terms: Terms,
  total_weight: Weight?,
) {
  // With a total entered, what the holders are charged for adds up to exactly that.
  claim if succeeds and total_weight is some(total) {
    accounts.values().sum(account => account.holder.landed.sum(each => each.weight.units))
      == total.units
  }

  @read_landings(edit accounts, forms, terms)
  if total_weight is some(total) { @check_landed_weight(accounts, total) }
  @check_has_landings(accounts)
}

fn Records.read_landings(
  self,
  edit accounts: Map<Text, Account>,
  forms: Map<Text, Form>,
  terms: Terms,
) {
  @landings.each_row(["season", "holder", "form", "weight_kg"], row => {
    check_season(row, terms)
    edit account = accounts.value_at(@position_of_active_holder(row, "holder", accounts))
    form = forms.value_at(position_in(row, "form", forms, @factors))
    if not add_by_form(edit account.holder.landed, form, read_weight(row, "weight_kg")) {
      fail row.problem("the weights are too large to add up")
    }
  })
}

// Keeps one total for each form. Returns false if that would be too large to hold.
fn add_by_form(edit landed: List<Landed>, form: Form, weight: Weight) -> Bool {
  if edit landed.first_where(each => each.form == form.name) is some(total) {
    total.weight = total.weight.checked_add(weight) else return false
  } else {
    landed.push(Landed { form: form.name, weight, factor: form.factor })
  }

  true
}

// The total comes from the office's register, so it shows that a landing was lost or added.
fn Records.check_landed_weight(self, accounts: Map<Text, Account>, total: Weight) {
  grams =
    accounts.values().sum(account => account.holder.landed.sum(each => i128(each.weight.units)))
  if grams != total.units {
    fail @landings.problem(
      "weight_kg adds up to {landings.grams_as_kg(grams)}, but total_weight_kg in {@season.file} is {landings.grams_as_kg(total.units)}"
    )
  }
}

// With no rows, nothing says which season the sheet is from.
fn Records.check_has_landings(self, accounts: Map<Text, Account>) {
  if accounts.all((_, account) => account.holder.landed.is_empty())
      and accounts.any((_, account) => account.holder.last.allocation > 0) {
    fail @landings.problem(
      "it has no rows, but {@last_season.file} has allocations. If nothing was landed, enter one landing of weight 0"
    )
  }
}

// The limits apply to each holder's totals, so they're left to `Fishery.open`.
fn Records.read_transfers(self, accounts: Map<Text, Account>, terms: Terms) -> Ledger {
  var ledger = Ledger.new()
  some(sheet) = @transfers else return ledger
  sheet.each_row(["season", "kind", "from_holder", "to_holder", "amount_kg"], row => {
    check_season(row, terms)
    kind = row.word("kind", "lease or debt", Kind.from_name)
    from = accounts.key_at(@position_of_active_holder(row, "from_holder", accounts))
    to = accounts.key_at(@position_of_active_holder(row, "to_holder", accounts))
    if from == to {
      fail row.problem("from_holder and to_holder are the same holder")
    }

    kg = row.kg("amount_kg")
    if kg == 0 { fail row.problem("amount_kg must be above 0") }
    if not ledger.record(kind, from, to, kg) {
      fail row.problem("the amounts are too large to add up")
    }
  })

  ledger
}

// Everything is put in order of name, so that the order of the rows never decides a tie.
pub fn Records.fishery(self) -> Fishery {
  (terms, total_weight) = @read_season()
  var groups = @read_groups()
  var accounts = @read_holders(groups)
  @add_last_season(edit accounts, terms)
  @add_landings(edit accounts, @read_factors(), terms, total_weight)
  ledger = @read_transfers(accounts, terms)

  for key, edit account in accounts {
    account.holder.last.transfers = ledger.totals_of(key)
    account.holder.landed.sort_by(landed => name_key(landed.form))
  }

  var listed = accounts.into_list()
  listed.sort_by(((key, _)) => key[..])
  for (_, account) in take listed {
    groups.value_at(account.group_position).holders.push(account.holder)
  }

  Fishery { terms, groups: groups.values().sorted_by(group => name_key(group.name)) }
}
