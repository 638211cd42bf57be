// Exact fractions, which is how callers give lengths and coordinates.
//
// Most are decimals of a few places, floats, or sums of those. They're kept as a number of
// billionths, which takes no division to make and no memory beyond the Fraction's own 16 bytes.

part proofs/fraction

import big
import ./numbers/divisors {
  are_coprime, lowest_terms_are_unique, multiple_divides_evenly, terms_are_a_multiple,
}
import ./numbers/ratio { Ratio }
import ./numbers/whole { Whole, big_gcd_is_right, equal_by_value }

internal const billion = 1_000_000_000

// A billion is 2^9 times this.
const fives = 1_953_125

// How many times a number of billionths is halved. A billion times 2^96 still fits an i128.
internal type Halvings = Int where 0 <= it <= 96

// A number always takes the first of these forms that it fits, so `==` compares values.
type Form =
  // A whole number of billionths.
  | decimal(Int)
  // Some halvings of an odd number of billionths, whose 112 bits are given from the highest down.
  | binary(u8, i16, u32, u64)
  | other(Box<Ratio>)

// A fraction of any size. `==` compares values.
pub type Fraction { form: Form }
  claim match @form {
    :decimal(_) => true
    :binary(halvings, _, _, low) => 1 <= halvings <= 96 and low % 2 == 1
    :other(ratio) => if big_gcd_is_right() {
      ratio.value.is_lowest()
        and not fits_billionths(ratio.value.top.value(), ratio.value.bottom.value())
    }
  }

pub Fraction is Equal

// Prints as "5" or "-7/2", which `parse` reads back.
Fraction is Shown {
  fn text(self) -> Text {
    Ratio { top, bottom } = @ratio()
    if bottom == Whole(1) { "{top}" } else { "{top}/{bottom}" }
  }
}

// `Fraction(5)` is five, and `Fraction(7, 2)` is three and a half.
pub inline fn Fraction.new(numerator: Int, denominator: Int = 1) -> Fraction {
  require denominator != 0
  claim if big_gcd_is_right() { result.equals(numerator, denominator) }

  if billion % denominator == 0 and numerator.checked_mul(billion / denominator) is some(count) {
    return Fraction { form: :decimal(count) }
  }

  Fraction.from_ints(numerator, denominator)
}

fn Fraction.from_ints(numerator: Int, denominator: Int) -> Fraction {
  require denominator != 0
  claim if big_gcd_is_right() { result.equals(numerator, denominator) }

  Fraction.reduced(Whole(numerator), Whole(denominator))
}

// The same as `new`, for numbers that don't fit an Int.
pub fn Fraction.from_big(numerator: big.Integer, denominator: big.Integer) -> Fraction {
  require not denominator.is_zero()
  claim if big_gcd_is_right() { result.equals(numerator.value(), denominator.value()) }

  Fraction.reduced(Whole.from_big(numerator), Whole.from_big(denominator))
}

internal inline fn Fraction.reduced(top: Whole, bottom: Whole) -> Fraction {
  require bottom.sign() != 0
  claim if big_gcd_is_right() { result.equals(top.value(), bottom.value()) }

  ratio = Ratio.reduced(top, bottom)
  spec (above, below) = (ratio.top.value(), ratio.bottom.value())
  if in_billionths(ratio.top, ratio.bottom) is some((count, halvings)) {
    if Fraction.from_billionths(count, halvings) is some(fraction) {
      proof same_number(fraction.top(), fraction.bottom(), count, billion << halvings, above, below)
      return fraction
    }
  }

  Fraction { form: :other(Box.of(ratio)) }
}

// Returns top / bottom as a number of billionths and its halvings, if it can be written so. The
// halvings depend only on `bottom`.
internal inline fn in_billionths(top: Whole, bottom: Whole) -> (i128, Halvings)? {
  require bottom.sign() > 0
  claim match result {
    some((count, halvings)) => count * bottom.value() == top.value() * (billion << halvings)
    none => not (are_coprime(top.value(), bottom.value())
      and fits_billionths(top.value(), bottom.value()))
  }

  spec fits =
    are_coprime(top.value(), bottom.value()) and fits_billionths(top.value(), bottom.value())
  proof short_terms_are_small(top.value(), bottom.value())
  (:small(numerator), :small(denominator)) = (top, bottom) else return none
  twos = trailing_zeros(denominator)
  proof short_terms_are_billionths(numerator, denominator, denominator >> twos, twos)
  odd = try Int.of(denominator >> twos)
  if fives % odd != 0 { return none }
  proof billionths_are_right(numerator, odd, twos)
  (try numerator.checked_mul((fives / odd) << max(9 - twos, 0)), try Halvings.of(max(twos - 9, 0)))
}

// Returns none if the number has too many bits to be kept in billionths.
internal inline fn Fraction.from_billionths(count: i128, halvings: Halvings) -> Fraction? {
  claim match result {
    some(fraction) => fraction.equals(count, billion << halvings)
    none => not fits_billionths(count, billion << halvings)
  }

  zeros = trailing_zeros(count)
  twos = min(zeros, halvings)
  rest = count >> twos
  proof fewer_twos_come_off(count, zeros, twos)
  proof halvings_come_off(count, halvings, rest, twos)
  if twos == halvings { return Fraction { form: :decimal(try Int.of(rest)) } }
  high = try i16.of(rest >> 96)
  prove (i128(high) << 96) + (i128(u32.wrap(rest >> 64)) << 64) + u64.wrap(rest) == rest
  Fraction { form: :binary(u8(halvings - twos), high, u32.wrap(rest >> 64), u64.wrap(rest)) }
}

inline fn trailing_zeros(n: i128) -> Int {
  claim 0 <= result <= 128 and (result == 128) == (n == 0)
  claim if n != 0 { (n >> result) << result == n and (n >> result) & 1 == 1 }

  low = u64.wrap(n)
  proof zeros_come_off(low)
  proof zeros_come_off(u64.wrap(n >> 64))
  proof low_zeros_come_off(n)
  if low != 0 { low.trailing_zeros() } else { 64 + u64.wrap(n >> 64).trailing_zeros() }
}

// Reads a number such as "12", "-0.125" or "22/7", with no rounding. Returns none for anything
// else, or if a numerator or a denominator has more than `max_digits` digits.
pub fn Fraction.parse(text: Str, max_digits: Size = big.max_decimal_digits) -> Fraction? {
  if text.size <= max_digits and parse_billionths(text) is some(count) {
    return Fraction { form: :decimal(count) }
  }

  parse_any_size(text, max_digits)
}

// Reads just the numbers that have up to nine digits on each side of the point.
fn parse_billionths(text: Str) -> Int? {
  is_negative = text.starts_with("-")
  (units, after_point) = text.bytes[Int(is_negative)..].cut('.')
  places = after_point else "0".bytes
  if units.size > 9 or places.size > 9 { return none }
  count = Int(try units.to_u64()) * billion + Int(try places.to_u64()) * 10.pow(9 - places.size)
  if is_negative { -count } else { count }
}

fn parse_any_size(text: Str, max_digits: Size) -> Fraction? {
  (above, below) = text.cut('/')
  if below is some(digits) {
    denominator = (try big.Nat.parse_decimal(digits, max_digits)).to_integer()
    if denominator.is_zero() { return none }
    return Fraction.from_big(try big.Integer.parse_decimal(above, max_digits), denominator)
  }

  (units, after_point) = text.cut('.')
  places = after_point else ""
  if not places.bytes.all(byte => byte.is_digit()) { return none }
  numerator = try big.Integer.parse_decimal("{units}{places}", max_digits)
  Fraction.from_big(numerator, big.Integer.from_int(10).pow(places.size))
}

// Returns the float's exact value, or none for an infinity or NaN. The float 0.1 isn't quite a
// tenth, so use `parse` for a number that was written in decimal.
pub fn Fraction.from_float(number: F64) -> Fraction? {
  (mantissa, exponent) = number.frexp()
  digits = try (mantissa * F64(1 << 53)).to_int()
  shift = exponent - 53
  if Halvings.of(-shift - 9) is some(halvings)
      and Fraction.from_billionths(i128(digits) * fives, halvings) is some(fraction) {
    return fraction
  }

  Fraction.from_big(
    big.Integer.from_int(digits).shl(max(shift, 0)),
    big.Integer.from_int(1).shl(max(-shift, 0)),
  )
}

// Returns the fraction in its lowest terms.
internal fn Fraction.ratio(self) -> Ratio {
  claim result.equals(@top(), @bottom())

  match @form {
    :decimal(count) => {
      if count % billion == 0 {
        return Ratio { top: Whole(count / billion), bottom: Whole(1) }
      }

      twos = min(count.trailing_zeros(), 9)
      var top = count >> twos, bottom = billion >> twos
      prove top << twos == count by bits
      prove top * billion == count * bottom by { cases twos }
      while top % 5 == 0 and bottom % 5 == 0 {
        invariant top * billion == count * bottom
        decreases bottom

        (top, bottom) = (top / 5, bottom / 5)
      }

      Ratio { top: Whole(top), bottom: Whole(bottom) }
    }
    :binary(halvings, high, middle, low) => {
      count = (i128(high) << 96) + (i128(middle) << 64) + low
      common = Int(count % fives).gcd(fives)
      proof common_fives_come_off(count, common, halvings)
      Ratio { top: Whole(count / common), bottom: Whole(i128(billion / common) << halvings) }
    }
    :other(ratio) => ratio.value
  }
}

internal inline fn Fraction.billionths(self) -> Int? {
  if @form is :decimal(count) { count } else { none }
}

internal fn Fraction.is_negative(self) -> Bool {
  claim result == (@top() < 0)

  match @form {
    :decimal(count) => count < 0
    :binary(_, high, _, _) => high < 0
    :other(ratio) => ratio.top.sign() < 0
  }
}

pub fn Fraction.numerator(self) -> big.Integer { @ratio().top.to_big() }

pub fn Fraction.denominator(self) -> big.Integer {
  claim result.value() > 0

  @ratio().bottom.to_big()
}

// Returns the nearest float, or none if the number is too large for one.
pub fn Fraction.to_float(self) -> F64? {
  Ratio { top, bottom } = @ratio()
  top.to_big().divide_to_float(bottom.to_big())
}

// Returns a float that's within three roundings of the number, unless it has too many digits.
internal fn Fraction.rough(self) -> F64? {
  if @form is :decimal(count) { return rough_billionths(count) }
  Ratio { top, bottom } = @ratio()
  (try top.rough()) / (try bottom.rough())
}

internal inline fn rough_billionths(count: Int) -> F64 { F64(count) * 1e-9 }

// The fraction is `top()` over `bottom()`, though not in its lowest terms.
pub spec fn Fraction.top(self) -> Int {
  match @form {
    :decimal(count) => count
    :binary(_, high, middle, low) => (Int(high) << 96) + (Int(middle) << 64) + low
    :other(ratio) => ratio.value.top.value()
  }
}

pub spec fn Fraction.bottom(self) -> Int {
  claim result > 0

  match @form {
    :decimal(_) => billion
    :binary(halvings, _, _, _) => billion << halvings
    :other(ratio) => ratio.value.bottom.value()
  }
}

pub spec fn Fraction.equals(self, top: Int, bottom: Int) -> Bool {
  @top() * bottom == top * @bottom()
}

// Two fractions are `==` just when they're the same number.
pub proof fn equal_fractions_are_one_number(a: Fraction, b: Fraction) {
  require big_gcd_is_right()
  claim (a == b) == a.equals(b.top(), b.bottom())

  if a.form is :other(mine) and b.form is :other(yours) {
    equal_by_value(mine.value.top, yours.value.top)
    equal_by_value(mine.value.bottom, yours.value.bottom)
    if a.equals(b.top(), b.bottom()) {
      lowest_terms_are_unique(a.top(), a.bottom(), b.top(), b.bottom())
    }
  } else if a.equals(b.top(), b.bottom()) {
    if a.form is :other(_) {
      billionths_fit(a.top(), a.bottom(), b.billionths_form())
    } else if b.form is :other(_) {
      billionths_fit(b.top(), b.bottom(), a.billionths_form())
    } else {
      billionths_are_unique(a.billionths_form(), b.billionths_form())
    }
  }
}

// `numerator` over `denominator` is the fraction.
pub proof fn terms_are_the_fractions(fraction: Fraction) {
  claim fraction.equals(fraction.numerator().value(), fraction.denominator().value())
}
