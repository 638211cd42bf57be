// Exact fractions, which is how callers give lengths and coordinates.
//
// Most are decimals of a few places, floats, or sums of those. They're kept as a number of
// billionths, which takes no division to make and no memory beyond the Fraction's own 16 bytes.

import big
import ./ratio { Ratio }
import ./whole { Whole }

internal const billion = 1_000_000_000

// A billion is 2^9 times this.
const fives = 1_953_125

// How many times a number of billionths is halved. A billion times 2^96 still fits an i128.
internal type Halvings = Int where 0 <= it <= 96

// A number always takes the first of these forms that it fits, so `==` compares values.
type Form =
  // A whole number of billionths.
  | decimal(Int)
  // Some halvings of an odd number of billionths, whose 112 bits are given from the highest down.
  | binary(u8, i16, u32, u64)
  | other(Box<Ratio>)

// A fraction of any size. `==` compares values.
pub type Fraction { form: Form }

pub Fraction is Equal

// Prints as "5" or "-7/2", which `parse` reads back.
Fraction is Shown {
  fn text(self) -> Text {
    Ratio { top, bottom } = @ratio()
    if bottom == Whole(1) { "{top}" } else { "{top}/{bottom}" }
  }
}

// `Fraction(5)` is five, and `Fraction(7, 2)` is three and a half.
pub inline fn Fraction.new(numerator: Int, denominator: Int = 1) -> Fraction {
  require denominator != 0

  if billion % denominator == 0 and numerator.checked_mul(billion / denominator) is some(count) {
    return Fraction { form: :decimal(count) }
  }

  Fraction.from_ints(numerator, denominator)
}

fn Fraction.from_ints(numerator: Int, denominator: Int) -> Fraction {
  require denominator != 0

  Fraction.reduced(Whole(numerator), Whole(denominator))
}

// The same as `new`, for numbers that don't fit an Int.
pub fn Fraction.from_big(numerator: big.Integer, denominator: big.Integer) -> Fraction {
  require not denominator.is_zero()

  Fraction.reduced(Whole.from_big(numerator), Whole.from_big(denominator))
}

internal inline fn Fraction.reduced(top: Whole, bottom: Whole) -> Fraction {
  require bottom.sign() != 0

  ratio = Ratio.reduced(top, bottom)
  if in_billionths(ratio.top, ratio.bottom) is some((count, halvings))
      and Fraction.from_billionths(count, halvings) is some(fraction) {
    return fraction
  }

  Fraction { form: :other(Box.of(ratio)) }
}

// Returns top / bottom as a number of billionths and its halvings, if it can be written so. The
// halvings depend only on `bottom`.
internal inline fn in_billionths(top: Whole, bottom: Whole) -> (i128, Halvings)? {
  require bottom.sign() > 0

  (:small(numerator), :small(denominator)) = (top, bottom) else return none
  twos = trailing_zeros(denominator)
  odd = try Int.of(denominator >> twos)
  if fives % odd != 0 { return none }
  (try numerator.checked_mul((fives / odd) << max(9 - twos, 0)), try Halvings.of(max(twos - 9, 0)))
}

// Returns none if the number has too many bits to be kept in billionths.
internal inline fn Fraction.from_billionths(count: i128, halvings: Halvings) -> Fraction? {
  twos = min(trailing_zeros(count), halvings)
  rest = count >> twos
  if twos == halvings { return Fraction { form: :decimal(try Int.of(rest)) } }
  high = try i16.of(rest >> 96)
  Fraction { form: :binary(u8(halvings - twos), high, u32.wrap(rest >> 64), u64.wrap(rest)) }
}

inline fn trailing_zeros(n: i128) -> Int {
  low = u64.wrap(n)
  if low != 0 { low.trailing_zeros() } else { 64 + u64.wrap(n >> 64).trailing_zeros() }
}

// Reads a number such as "12", "-0.125" or "22/7", with no rounding. Returns none for anything
// else, or if a numerator or a denominator has more than `max_digits` digits.
pub fn Fraction.parse(text: Str, max_digits: Size = big.max_decimal_digits) -> Fraction? {
  if text.size <= max_digits and parse_billionths(text) is some(count) {
    return Fraction { form: :decimal(count) }
  }

  parse_any_size(text, max_digits)
}

// Reads just the numbers that have up to nine digits on each side of the point.
fn parse_billionths(text: Str) -> Int? {
  is_negative = text.starts_with("-")
  (units, after_point) = text.bytes[Int(is_negative)..].cut('.')
  places = after_point else "0".bytes
  if units.size > 9 or places.size > 9 { return none }
  count = Int(try units.to_u64()) * billion + Int(try places.to_u64()) * 10.pow(9 - places.size)
  if is_negative { -count } else { count }
}

fn parse_any_size(text: Str, max_digits: Size) -> Fraction? {
  (above, below) = text.cut('/')
  if below is some(digits) {
    denominator = (try big.Nat.parse_decimal(digits, max_digits)).to_integer()
    if denominator.is_zero() { return none }
    return Fraction.from_big(try big.Integer.parse_decimal(above, max_digits), denominator)
  }

  (units, after_point) = text.cut('.')
  places = after_point else ""
  if not places.bytes.all(byte => byte.is_digit()) { return none }
  numerator = try big.Integer.parse_decimal("{units}{places}", max_digits)
  Fraction.from_big(numerator, big.Integer.from_int(10).pow(places.size))
}

// Returns the float's exact value, or none for an infinity or NaN. The float 0.1 isn't quite a
// tenth, so use `parse` for a number that was written in decimal.
pub fn Fraction.from_float(number: F64) -> Fraction? {
  (mantissa, exponent) = number.frexp()
  digits = try (mantissa * F64(1 << 53)).to_int()
  shift = exponent - 53
  if Halvings.of(-shift - 9) is some(halvings)
      and Fraction.from_billionths(i128(digits) * fives, halvings) is some(fraction) {
    return fraction
  }

  Fraction.from_big(
    big.Integer.from_int(digits).shl(max(shift, 0)),
    big.Integer.from_int(1).shl(max(-shift, 0)),
  )
}

// Returns the fraction in its lowest terms.
internal fn Fraction.ratio(self) -> Ratio {
  match @form {
    :decimal(count) => {
      if count % billion == 0 {
        return Ratio { top: Whole(count / billion), bottom: Whole(1) }
      }

      twos = min(count.trailing_zeros(), 9)
      var top = count >> twos, bottom = billion >> twos
      while top % 5 == 0 and bottom % 5 == 0 {
        decreases bottom

        (top, bottom) = (top / 5, bottom / 5)
      }

      Ratio { top: Whole(top), bottom: Whole(bottom) }
    }
    :binary(halvings, high, middle, low) => {
      count = (i128(high) << 96) + (i128(middle) << 64) + low
      common = Int(count % fives).gcd(fives)
      Ratio { top: Whole(count / common), bottom: Whole(i128(billion / common) << halvings) }
    }
    :other(ratio) => ratio.value
  }
}

internal inline fn Fraction.billionths(self) -> Int? {
  if @form is :decimal(count) { count } else { none }
}

internal fn Fraction.is_negative(self) -> Bool {
  match @form {
    :decimal(count) => count < 0
    :binary(_, high, _, _) => high < 0
    :other(ratio) => ratio.top.sign() < 0
  }
}

pub fn Fraction.numerator(self) -> big.Integer { @ratio().top.to_big() }

// This is always positive.
pub fn Fraction.denominator(self) -> big.Integer { @ratio().bottom.to_big() }

// Returns the nearest float, or none if the number is too large for one.
pub fn Fraction.to_float(self) -> F64? {
  Ratio { top, bottom } = @ratio()
  top.to_big().divide_to_float(bottom.to_big())
}

// Returns a float that's within three roundings of the number, unless it has too many digits.
internal fn Fraction.rough(self) -> F64? {
  if @form is :decimal(count) { return rough_billionths(count) }
  Ratio { top, bottom } = @ratio()
  (try top.rough()) / (try bottom.rough())
}

internal inline fn rough_billionths(count: Int) -> F64 { F64(count) * 1e-9 }
