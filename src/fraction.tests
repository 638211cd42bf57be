import random { Rng }
import ./numbers/ratio { over_one_denominator }

test "a fraction is kept in its lowest terms" {
  expect Fraction(6, -4) == Fraction(-3, 2) and "{Fraction(6, -4)}" == "-3/2"
  expect Fraction(0, -7) == Fraction(0) and "{Fraction(10, 2)}" == "5"
  expect "{Fraction(Int.min_value(), -1)}" == "9223372036854775808"
  expect Fraction(6, -4).numerator().to_int() == -3 and Fraction(6, -4).denominator().to_int() == 2
}

test "decimals and ratios are read exactly" {
  expect Fraction.parse("12") == Fraction(12)
  expect Fraction.parse("-0.125") == Fraction(-1, 8)
  expect Fraction.parse("-.5") == Fraction(-1, 2)
  expect Fraction.parse("+44/14") == Fraction(22, 7)
  expect Fraction.parse("0.1000000000000000000000000000000000000000000") == Fraction(1, 10)
  expect Fraction.parse("1234", max_digits: 3) is none
}

test "a text that's neither a decimal nor a ratio is refused" {
  text = each("", ".", "-", "1/0", "1/-2", "1.5/2", "1/2/3", "1.2.3", ".-5", "1e3", " 1", "1/")
  expect Fraction.parse(text) is none
}

test "a numerator or a denominator may have 5,000 digits, but no more" {
  (start, digit) = each(("", "1"), ("1/", "3"))
  expect Fraction.parse(start + digit.repeat(5_000)) is not none
  expect Fraction.parse(start + digit.repeat(5_001)) is none
}

test "a fraction reads back from its text" (numerator: Int, denominator: Int) {
  if denominator == 0 { return }
  fraction = Fraction(numerator, denominator)
  expect Fraction.parse("{fraction}") == fraction
}

test "a float is converted exactly" (number: F64) {
  expect Fraction.from_float(0.1) == Fraction(3_602_879_701_896_397, 1 << 55)
  if number.is_finite() {
    expect (try Fraction.from_float(number)).to_float() == number
  } else {
    expect Fraction.from_float(number) is none
  }
}

test "fractions are brought to their least common denominator" {
  ratios = [Fraction(1, 4).ratio(), Fraction(-5, 6).ratio(), Fraction(7).ratio()]
  expect over_one_denominator(ratios) == ([Whole(3), Whole(-10), Whole(84)], Whole(12))
}

// Any number of bits, times powers of 2, 3 and 5, which land on both sides of each form's limits.
fn any_product(edit rng: Rng) -> big.Integer {
  big.Nat.from_bytes(rng.bytes(16))
    .shr(if rng.chance(0.5) { 128 } else { rng.below(128) })
    .to_integer()
    .add_int(1)
    .shl(rng.below(1 + rng.below(120)))
    .mul_int(5.pow(rng.below(11)) * (if rng.chance(0.2) { 3 } else { 1 }))
}

test "each form gives back the ratio that it was made from, and has it alone" (seed: Int) {
  var rng = random.new(seed)
  for _ in 0..20 {
    top = any_product(edit rng).mul_int(rng.between(-1, 1))
    (bottom, factor) = (any_product(edit rng), any_product(edit rng))
    fraction = Fraction.from_big(top, bottom)
    expect fraction.ratio() == Ratio.reduced(Whole.from_big(top), Whole.from_big(bottom))
    expect fraction.is_negative() == (top.sign() < 0)
    expect fraction == Fraction.from_big(top.mul(factor), bottom.mul(factor))
  }
}

test "integers give the same fraction as big ones" (numerator: Int) {
  denominator = each(1, -1, 8, 1_000, -1_000, billion, 10 * billion, 3, 1 << 40, Int.min_value())
  expect Fraction(numerator, denominator)
    == Fraction.from_big(big.Integer.from_int(numerator), big.Integer.from_int(denominator))
}

test "a float gives the same fraction as its digits do" (digits: i32, more_digits: u16, shift: u8) {
  top = Int(digits) * (Int(more_digits) + 1)
  expect Fraction.from_float(F64(top).ldexp(-Int(shift)))
    == Fraction.from_big(big.Integer.from_int(top), big.Integer.from_int(1).shl(shift))
}

test "short decimals are read as long ones are" (seed: Int) {
  var rng = random.new(seed)
  for _ in 0..50 {
    var text = ""
    for _ in 0..rng.below(7) {
      text.add(try rng.choice(["-", "+", ".", ".", "0", "7", "05", "99999999", "1234", "_", "/"]))
    }

    max_digits = if rng.chance(0.5) { rng.below(12) } else { 100 }
    expect Fraction.parse(text, max_digits) == parse_any_size(text, max_digits)
  }
}
