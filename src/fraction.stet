// Exact fractions, which is how callers give lengths and coordinates.

import big
import ./whole { Whole }

// A fraction of any size. It's kept in its lowest terms, so `==` compares values.
pub type Fraction { internal readonly top: Whole, internal readonly bottom: Whole }
  where bottom.sign() > 0

pub Fraction is Equal

// Prints as "5" or "-7/2", which `parse` reads back.
Fraction is Shown {
  fn text(self) -> Text {
    if @bottom == Whole(1) { "{@top}" } else { "{@top}/{@bottom}" }
  }
}

// `Fraction(5)` is five, and `Fraction(7, 2)` is three and a half.
pub fn Fraction.new(numerator: Int, denominator: Int = 1) -> Fraction {
  require denominator != 0

  Fraction.reduced(Whole(numerator), Whole(denominator))
}

// The same as `new`, for numbers that don't fit an Int.
pub fn Fraction.from_big(numerator: big.Integer, denominator: big.Integer) -> Fraction {
  require not denominator.is_zero()

  Fraction.reduced(Whole.from_big(numerator), Whole.from_big(denominator))
}

internal fn Fraction.reduced(top: Whole, bottom: Whole) -> Fraction {
  require bottom.sign() != 0

  common = top.gcd(bottom).mul(Whole(bottom.sign()))
  Fraction { top: top.without_factor(common), bottom: bottom.without_factor(common) }
}

// Reads a number such as "12", "-0.125" or "22/7", with no rounding. Returns none for anything
// else, or if a numerator or a denominator has more than `max_digits` digits.
pub fn Fraction.parse(text: Str, max_digits: Size = big.max_decimal_digits) -> Fraction? {
  (above, below) = text.cut('/')
  if below is some(digits) {
    denominator = (try big.Nat.parse_decimal(digits, max_digits)).to_integer()
    if denominator.is_zero() { return none }
    return Fraction.from_big(try big.Integer.parse_decimal(above, max_digits), denominator)
  }

  (units, after_point) = text.cut('.')
  places = after_point else ""
  if not places.bytes.all(byte => byte.is_digit()) { return none }
  numerator = try big.Integer.parse_decimal("{units}{places}", max_digits)
  Fraction.from_big(numerator, big.Integer.from_int(10).pow(places.size))
}

// Returns the float's exact value, or none for an infinity or NaN. The float 0.1 isn't quite a
// tenth, so use `parse` for a number that was written in decimal.
pub fn Fraction.from_float(number: F64) -> Fraction? {
  (mantissa, exponent) = number.frexp()
  digits = try big.Integer.from_float(mantissa * F64(1 << 53))
  shift = exponent - 53
  Fraction.from_big(digits.shl(max(shift, 0)), big.Integer.from_int(1).shl(max(-shift, 0)))
}

pub fn Fraction.numerator(self) -> big.Integer { @top.to_big() }

// This is always positive.
pub fn Fraction.denominator(self) -> big.Integer { @bottom.to_big() }

// Returns the nearest float, or none if the number is too large for one.
pub fn Fraction.to_float(self) -> F64? { @numerator().divide_to_float(@denominator()) }

// Returns the smallest positive number that makes each of the fractions whole when it's multiplied
// by it.
internal fn common_denominator(fractions: [Fraction]) -> Whole {
  var common = Whole(1)
  for fraction in fractions {
    common = common.mul(fraction.bottom.without_factor(common.gcd(fraction.bottom)))
  }

  common
}

// Returns what the numerator would be over a multiple of the denominator.
internal fn Fraction.numerator_over(self, denominator: Whole) -> Whole {
  @top.mul(denominator.without_factor(@bottom))
}
