// Integers that never overflow. They use machine arithmetic for as long as they fit an i128, and
// only allocate beyond that, so ordinary shapes are fast and extreme ones are still exact.

import big
import ./divisors { common_divisor, machine_gcd_is_the_same }

// `==` compares values, since a number is only ever in one of these forms.
pub type Whole = small(i128) | large(Box<Large>)

pub type Large { number: big.Integer }
  claim not (i128.min_value() <= @number.value() <= i128.max_value())

pub Large is Equal

Whole is Shown {
  fn text(self) -> Text { @to_big().decimal() }
}

pub spec fn Whole.value(self) -> Int {
  match self {
    :small(n) => n
    :large(n) => n.number.value()
  }
}

pub inline fn Whole.new(n: i128) -> Whole {
  claim result.value() == n

  :small(n)
}

pub fn Whole.from_big(take n: big.Integer) -> Whole {
  claim result.value() == (old n).value()

  if n.to_i128() is some(small) { :small(small) } else { :large(Box.of(Large { number: n })) }
}

pub fn Whole.to_big(self) -> big.Integer {
  claim result.value() == @value()

  match self {
    :small(n) => big.Integer.from_i128(n)
    :large(n) => n.number
  }
}

// Returns none if the number doesn't fit.
pub fn Whole.to_int(self) -> Int? {
  claim (result is not none) == (Int.min_value() <= @value() <= Int.max_value())
  claim if result is some(n) { n == @value() }

  match self {
    :small(n) => Int.of(n)
    :large(n) => n.number.to_int()
  }
}

// For a row, a column or a count that has been checked against the limits already.
pub fn Whole.expect_int(self) -> Int { @to_int() else panic("the shape was checked for overflow") }

// The same, for a column that may be just past a limit.
pub fn Whole.expect_i128(self) -> i128 {
  if self is :small(n) { n } else { panic("the shape was checked for overflow") }
}

// Returns the nearest float. Returns none for a number so large that products and quotients of a
// few such floats might overflow or underflow.
pub fn Whole.rough(self) -> F64? {
  match self {
    :small(n) => if Int.of(n) is some(short) { F64(short) } else { F64(n) }
    :large(n) => if n.number.magnitude.bit_length() <= 300 { n.number.to_float() } else { none }
  }
}

// Returns -1, 0 or 1, as this number is less than, equal to or greater than the other.
pub inline fn Whole.compare(self, other: Whole) -> Int {
  claim result == if @value() < other.value() { -1 } else { Int(@value() > other.value()) }

  if self is :small(a) and other is :small(b) {
    return if a < b { -1 } else { Int(a > b) }
  }

  @to_big().compare(other.to_big())
}

pub inline fn Whole.sign(self) -> Int {
  claim result == if @value() < 0 { -1 } else { Int(@value() > 0) }

  @compare(Whole(0))
}

pub inline fn Whole.add(self, other: Whole) -> Whole {
  claim result.value() == @value() + other.value()

  if self is :small(a) and other is :small(b) and a.checked_add(b) is some(sum) {
    return :small(sum)
  }

  Whole.from_big(@to_big().add(other.to_big()))
}

pub inline fn Whole.sub(self, other: Whole) -> Whole {
  claim result.value() == @value() - other.value()

  if self is :small(a) and other is :small(b) and a.checked_sub(b) is some(difference) {
    return :small(difference)
  }

  Whole.from_big(@to_big().sub(other.to_big()))
}

pub fn Whole.neg(self) -> Whole {
  claim result.value() == -@value()

  Whole(0).sub(self)
}

pub fn Whole.abs(self) -> Whole {
  claim result.value() == max(@value(), -@value())

  if @sign() < 0 { @neg() } else { self }
}

pub inline fn Whole.mul(self, other: Whole) -> Whole {
  claim result.value() == @value() * other.value()

  if self is :small(a) and other is :small(b) {
    // A product of two Ints always fits, and needs no test, which is slow for an i128.
    if Int.of(a) is some(x) and Int.of(b) is some(y) { return :small(i128(x) * y) }
    if a.checked_mul(b) is some(product) { return :small(product) }
  }

  Whole.from_big(@to_big().mul(other.to_big()))
}

// Divides, and rounds down.
pub fn Whole.floor_div(self, divisor: Whole) -> Whole {
  proved require divisor.value() > 0
  claim result.value() == @value().floor_div(divisor.value())

  if self is :small(a) and divisor is :small(b) {
    if Int.of(a) is some(x) and Int.of(b) is some(y) { return :small(x.floor_div(y)) }
    return :small(a.floor_div(b))
  }

  division = @to_big().div_rem_floor(divisor.to_big()) else panic("the divisor is positive")
  Whole.from_big(division.quotient)
}

// Divides, and rounds up.
pub fn Whole.ceil_div(self, divisor: Whole) -> Whole {
  proved require divisor.value() > 0
  claim result.value() == -(-@value()).floor_div(divisor.value())

  @neg().floor_div(divisor).neg()
}

// Divides by a number that's known to be a factor, such as one that `gcd` found.
pub fn Whole.without_factor(self, factor: Whole) -> Whole {
  require factor.sign() != 0
  claim result.value()
    == if factor.value() > 0 {
      @value().floor_div(factor.value())
    } else {
      (-@value()).floor_div(-factor.value())
    }

  if factor.sign() > 0 { @floor_div(factor) } else { @neg().floor_div(factor.neg()) }
}

// Returns the greatest common divisor, which is 0 only if both numbers are.
pub fn Whole.gcd(self, other: Whole) -> Whole {
  claim if big_gcd_is_right() {
    result.value() == common_divisor(max(@value(), -@value()), max(other.value(), -other.value()))
  }

  if @abs().to_int() is some(a) and other.abs().to_int() is some(b) {
    proof machine_gcd_is_the_same(a, b)
    return Whole(a.gcd(b))
  }

  Whole.from_big(@to_big().magnitude.gcd(other.to_big().magnitude).to_integer())
}

// The package `big` only tests its gcd, so the claims that rest on it say so.
pub spec fn big_gcd_is_right() -> Bool {
  every a: big.Nat {
    every b: big.Nat {
      if a.gcd(b) returns found { found.value() == common_divisor(a.value(), b.value()) }
    }
  }
}

// Returns the square root, rounded down.
pub fn Whole.isqrt(self) -> Whole {
  require @sign() >= 0
  claim is_root(result.value(), @value())

  if @to_int() is some(n) { return Whole(n.isqrt()) }

  // The package `big` only tests its square roots, and one is quick to check.
  root = Whole.from_big(@to_big().magnitude.sqrt().to_integer())
  rest = @sub(root.mul(root))
  if rest.sign() < 0 or rest.compare(root.add(root)) > 0 { panic("big's square root is right") }
  root
}

pub spec fn is_root(root: Int, n: Int) -> Bool {
  root >= 0 and root * root <= n < (root + 1) * (root + 1)
}

pub proof fn equal_by_value(a: Whole, b: Whole) {
  claim (a == b) == (a.value() == b.value())

  if a is :large(x) and b is :large(y) { x.number.equals_by_value(y.number) }
}
