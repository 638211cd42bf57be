// Facts about common divisors, for the proofs about fractions. None of this is ever run.

// Euclid's algorithm.
internal spec fn common_divisor(a: Int, b: Int) -> Int {
  require a >= 0, b >= 0
  decreases b
  claim result >= 0

  if b == 0 { a } else { common_divisor(b, a % b) }
}

// How many of each of two numbers to take.
pub spec data Mix { first: Int, second: Int }

// Some mix of the two makes 1, which is so just when they have no common factor.
pub spec fn are_coprime(a: Int, b: Int) -> Bool {
  any mix: Mix { mix.first * a + mix.second * b == 1 }
}

// The mix that makes the greatest common divisor.
spec fn bezout(a: Int, b: Int) -> Mix {
  require a >= 0, b >= 0
  decreases b
  claim result.first * a + result.second * b == common_divisor(a, b)

  if b == 0 { return Mix { first: 1, second: 0 } }
  rest = bezout(b, a % b)
  Mix { first: rest.second, second: rest.first - a / b * rest.second }
}

// What's left of each number once the greatest common divisor is taken out.
spec fn cofactors(a: Int, b: Int) -> Mix {
  require a >= 0, b >= 0
  decreases b
  claim result.first * common_divisor(a, b) == a and result.second * common_divisor(a, b) == b

  if b == 0 { return Mix { first: 1, second: 0 } }
  rest = cofactors(b, a % b)
  Mix { first: a / b * rest.first + rest.second, second: rest.first }
}

pub proof fn multiple_divides_evenly(n: Int, times: Int, divisor: Int) {
  require divisor > 0, n == times * divisor
  claim n.floor_div(divisor) == times and n / divisor == times and n % divisor == 0
}

pub proof fn mix_makes_one(a: Int, b: Int, mix: Mix) {
  require mix.first * a + mix.second * b == 1
  claim are_coprime(a, b)
}

internal proof fn machine_gcd_is_the_same(a: Int, b: Int) {
  require 0 <= a <= Int.max_value(), 0 <= b <= Int.max_value()
  claim a.gcd(b) == common_divisor(a, b)
}

// Dividing two numbers by their greatest common divisor leaves nothing over, and no common factor.
internal proof fn common_divisor_comes_out(a: Int, b: Int) {
  require a != 0 or b != 0

  spec divisor = common_divisor(max(a, -a), max(b, -b))
  claim divisor > 0
  claim a.floor_div(divisor) * divisor == a and b.floor_div(divisor) * divisor == b
  claim are_coprime(a.floor_div(divisor), b.floor_div(divisor))

  (mix, rest) = (bezout(max(a, -a), max(b, -b)), cofactors(max(a, -a), max(b, -b)))
  prove divisor > 0
  (top, bottom) =
    (if a < 0 { -rest.first } else { rest.first }, if b < 0 { -rest.second } else { rest.second })
  multiple_divides_evenly(a, top, divisor)
  multiple_divides_evenly(b, bottom, divisor)
  prove (mix.first * rest.first + mix.second * rest.second) * divisor == divisor
  prove mix.first * rest.first + mix.second * rest.second == 1
  mix_makes_one(top, bottom, Mix {
    first: if a < 0 { -mix.first } else { mix.first },
    second: if b < 0 { -mix.second } else { mix.second },
  })
}

// Any other terms for a number are a multiple of its lowest ones.
pub proof fn terms_are_a_multiple(top: Int, bottom: Int, other_top: Int, other_bottom: Int) {
  require are_coprime(top, bottom), bottom > 0, other_bottom > 0
  require top * other_bottom == other_top * bottom

  spec times = other_bottom / bottom
  claim times >= 1 and other_bottom == times * bottom and other_top == times * top
}

pub proof fn lowest_terms_are_unique(top: Int, bottom: Int, other_top: Int, other_bottom: Int) {
  require are_coprime(top, bottom),
    are_coprime(other_top, other_bottom),
    bottom > 0,
    other_bottom > 0
  require top * other_bottom == other_top * bottom
  claim top == other_top and bottom == other_bottom

  terms_are_a_multiple(top, bottom, other_top, other_bottom)
  terms_are_a_multiple(other_top, other_bottom, top, bottom)
}
