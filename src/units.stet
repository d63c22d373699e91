// The quantities that the rules share. All of them are exact.

pub type Kg = Int where it >= 0

// A holding. Only its size beside the other holdings matters.
pub type Shares = Decimal(8) where it >= 0

pub type Percent = Decimal(4) where 0 <= it <= 100

// 100% in a Percent's units.
pub const whole_percent = 1_000_000

// Caps and carryover limits are upper bounds, so they're rounded down.
pub fn percent_of(percent: Percent, kg: Kg) -> Kg {
  claim result * whole_percent <= kg * percent.units < (result + 1) * whole_percent

  kg.mul_div(percent.units, whole_percent, :floor) else panic("a part is no more than the whole")
}

expect percent_of(10, 999) == 99
expect percent_of(12.5, 800) == 100
expect percent_of(0.0001, 999_999) == 0
expect percent_of(100, Int.max_value()) == Int.max_value()
