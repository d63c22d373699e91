// The quantities that the rules share. All of them are exact.

pub type Kg = Int where it >= 0

// Kilograms in the form that Decimal's methods take.
pub type WholeKg = Decimal(0)

// A holding. Only its size beside the other holdings matters.
pub type Shares = AnyShares where it >= 0
pub type AnyShares = Decimal(8)

pub type Percent = AnyPercent where 0 <= it <= 100
pub type AnyPercent = Decimal(4)

// 100% in a Percent's units.
pub const whole_percent = 1_000_000

// A point is refused even before zeros, since "25.000" may mean 25 or 25,000.
pub fn read_kg(text: Str) -> Kg? {
  claim if result is some(kg) { kg == value_of_digits(text, 10) }
  claim (result is not none)
    == (not text.is_empty()
      and text.bytes.all(byte => byte.is_digit())
      and value_of_digits(text, 10) <= Int.max_value())

  Kg.of(try text.parse_digits(10))
}

// A total of many Kg may be more than one can hold.
pub fn read_total_kg(text: Str) -> i128? {
  i128.parse(text) catch _ { return none }
}

pub fn read_shares(text: Str) -> Shares? { Shares.of(try AnyShares.read(text)) }

pub fn read_percent(text: Str) -> Percent? { Percent.of(try AnyPercent.read(text)) }

// `part` is the most whole kilograms that are within `percent` of `kg`.
pub spec fn is_percent_of(part: Int, percent: Percent, kg: Int) -> Bool {
  part * whole_percent <= kg * percent.units < (part + 1) * whole_percent
}

// Caps and carryover limits are upper bounds, so they're rounded down.
pub fn percent_of(percent: Percent, kg: Kg) -> Kg {
  claim is_percent_of(result, percent, kg)

  // The other claims about percentages share `whole_percent` with this code, so this one pins it.
  claim if percent == 100 { result == kg }

  kg.mul_div(percent.units, whole_percent, :floor) else panic("a part is no more than the whole")
}

expect percent_of(10, 999) == 99
expect percent_of(12.5, 800) == 100
expect percent_of(0.0001, 999_999) == 0
expect percent_of(100, Int.max_value()) == Int.max_value()
expect read_percent("100") == 100 and read_percent("100.0001") is none
expect read_shares("0.00000001") == 0.00000001 and read_shares("0.000000001") is none
