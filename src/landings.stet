// Converts what a holder landed back to the weight of whole fish.
import ./units { Kg }

// Kilograms on the scale, to the gram.
pub type Weight = AnyWeight where it >= 0
pub type AnyWeight = Decimal(3)

// Kilograms of whole fish for each kilogram landed. Processing never adds weight.
pub type Factor = AnyFactor where it >= 1
pub type AnyFactor = Decimal(4)

// Has enough places to hold a Weight times a Factor without rounding.
pub type WholeWeight = Decimal(7) where it >= 0

pub const whole_weight_units_per_kg = 10_000_000

// All that a holder landed in one form, such as gutted or filleted.
pub data Landed { form: Text, weight: Weight, factor: Factor }

pub data Conversion { exact: WholeWeight, kg: Kg }

pub fn read_weight(text: Str) -> Weight? { Weight.of(try AnyWeight.read(text)) }

pub fn read_factor(text: Str) -> Factor? { Factor.of(try AnyFactor.read(text)) }

// Writes a weight as staff do. A sum of many weights may be more than one Weight can hold.
pub fn grams_as_kg(grams: i128) -> Text {
  require grams >= 0

  "{grams / 1000}.{Int(grams % 1000).zero_pad(3)}".without_trailing_zeros()
}

// Returns none if the weight is too large to hold.
pub fn Landed.whole_weight(self) -> WholeWeight? {
  claim (result is none) == (@weight.units * @factor.units > Int.max_value())
  claim if result is some(whole) { whole.units == @weight.units * @factor.units }

  WholeWeight.units(try @weight.units.checked_mul(@factor.units))
}

// The exact whole weight of some landings, in a WholeWeight's units.
pub spec fn exact_units(landed: [Landed]) -> Int {
  landed.sum(each => each.weight.units * each.factor.units)
}

// `kg` is the nearest kilogram to the whole weight, where a half goes up.
pub spec fn is_nearest_kg(kg: Int, landed: [Landed]) -> Bool {
  error = kg * whole_weight_units_per_kg - exact_units(landed)
  0 < 2 * error + whole_weight_units_per_kg <= 2 * whole_weight_units_per_kg
}

pub spec fn nearest_kg(landed: [Landed]) -> Int {
  (exact_units(landed) + whole_weight_units_per_kg / 2).floor_div(whole_weight_units_per_kg)
}

// Adds the forms up exactly and rounds once, so that splitting a catch across many landings gains
// and loses nothing. Returns none if the total is too large to hold.
pub fn convert(landed: [Landed]) -> Conversion? {
  claim if exact_units(landed) <= Int.max_value() { result is not none }
  claim if result is some(total) { total.exact.units == exact_units(landed) }
  claim if result is some(total) { is_nearest_kg(total.kg, landed) }

  var exact: WholeWeight = 0
  for each in landed { exact = try exact.checked_add(try each.whole_weight()) }

  Conversion { exact, kg: exact.to_int(:half_up) }
}
