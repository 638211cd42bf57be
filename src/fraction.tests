test "a fraction is kept in its lowest terms" {
  expect Fraction(6, -4) == Fraction(-3, 2) and "{Fraction(6, -4)}" == "-3/2"
  expect Fraction(0, -7) == Fraction(0) and "{Fraction(10, 2)}" == "5"
  expect "{Fraction(Int.min_value(), -1)}" == "9223372036854775808"
  expect Fraction(6, -4).numerator().to_int() == -3 and Fraction(6, -4).denominator().to_int() == 2
}

test "decimals and ratios are read exactly" {
  expect Fraction.parse("12") == Fraction(12)
  expect Fraction.parse("-0.125") == Fraction(-1, 8)
  expect Fraction.parse("-.5") == Fraction(-1, 2)
  expect Fraction.parse("+44/14") == Fraction(22, 7)
  expect Fraction.parse("0.1000000000000000000000000000000000000000000") == Fraction(1, 10)
  expect Fraction.parse("1234", max_digits: 3) is none
}

test "anything else is refused" {
  text = each("", ".", "-", "1/0", "1/-2", "1.5/2", "1/2/3", "1.2.3", ".-5", "1e3", " 1", "1/")
  expect Fraction.parse(text) is none
}

test "a fraction reads back from its text" (numerator: Int, denominator: Int) {
  if denominator == 0 { return }
  fraction = Fraction(numerator, denominator)
  expect Fraction.parse("{fraction}") == fraction
}

test "a float is converted exactly" (number: F64) {
  expect Fraction.from_float(0.1) == Fraction(3_602_879_701_896_397, 1 << 55)
  if number.is_finite() {
    expect (try Fraction.from_float(number)).to_float() == number
  } else {
    expect Fraction.from_float(number) is none
  }
}

test "fractions are brought to their least common denominator" {
  common = common_denominator([Fraction(1, 4), Fraction(-5, 6), Fraction(7)])
  expect common == Whole(12) and Fraction(-5, 6).numerator_over(common) == Whole(-10)
}
