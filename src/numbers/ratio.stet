// A numerator over a denominator, of any size. It's the plain form of a fraction, which the exact
// geometry works in.

import ./divisors {
  are_coprime, common_divisor, common_divisor_comes_out, machine_gcd_is_the_same,
  multiple_divides_evenly,
}
import ./whole { Whole, big_gcd_is_right }

// Make these with `reduced`, unless they're known to be in their lowest terms.
pub data Ratio { top: Whole, bottom: Whole } where bottom.sign() > 0

pub inline fn Ratio.reduced(top: Whole, bottom: Whole) -> Ratio {
  require bottom.sign() != 0
  claim if big_gcd_is_right() {
    result.is_lowest() and result.equals(top.value(), bottom.value())
  }

  if top.to_int() is some(a) and bottom.to_int() is some(b) and a > Int.min_value() and b > 0 {
    factor = a.abs().gcd(b)
    proof machine_gcd_is_the_same(a.abs(), b)
    proof common_divisor_comes_out(a, b)
    proof multiple_divides_evenly(a, a.floor_div(factor), factor)
    return Ratio { top: Whole(a / factor), bottom: Whole(b / factor) }
  }

  spec sign = bottom.sign()
  proof common_divisor_comes_out(sign * top.value(), sign * bottom.value())
  common = top.gcd(bottom).mul(Whole(bottom.sign()))
  Ratio { top: top.without_factor(common), bottom: bottom.without_factor(common) }
}

pub spec fn Ratio.is_lowest(self) -> Bool { are_coprime(@top.value(), @bottom.value()) }

pub spec fn Ratio.equals(self, top: Int, bottom: Int) -> Bool {
  @top.value() * bottom == top * @bottom.value()
}

// Returns the ratios' numerators over their least common denominator, and that denominator.
pub fn over_one_denominator<n>(ratios: [Ratio; n]) -> ([Whole; n], Whole) {
  claim if big_gcd_is_right() {
    result.1.value() > 0
      and every at in 0..n { ratios[at].equals(result.0[at].value(), result.1.value()) }
  }

  var common = Whole(1)
  for at, ratio in ratios {
    invariant if big_gcd_is_right() {
      common.value() > 0
        and every done in 0..at { divides(ratios[done].bottom.value(), common.value()) }
    }

    if ratio.bottom == common { continue }
    proof common_multiple_grows(common.value(), ratio.bottom.value())
    common = common.mul(ratio.bottom.without_factor(common.gcd(ratio.bottom)))
  }

  var numerators = [Whole(0); n]
  for at, ratio in ratios {
    invariant if big_gcd_is_right() {
      every done in 0..at {
        ratios[done].equals(numerators[done].value(), common.value())
      }
    }

    numerators[at] = ratio.top.mul(common.without_factor(ratio.bottom))
  }

  (numerators, common)
}

spec fn divides(factor: Int, n: Int) -> Bool {
  opaque

  factor > 0 and n.floor_div(factor) * factor == n
}

// The least common multiple of two numbers has all the first one's factors, and the second too.
proof fn common_multiple_grows(a: Int, b: Int) {
  spec times = b.floor_div(max(common_divisor(max(a, 0), max(b, 0)), 1))
  claim if a > 0 and b > 0 {
    a * times > 0 and divides(b, a * times) and every factor: Whole {
      if divides(factor.value(), a) { divides(factor.value(), a * times) }
    }
  }

  if a > 0 and b > 0 {
    common_divisor_comes_out(a, b)
    multiple_divides_evenly(a * times, a.floor_div(common_divisor(a, b)), b)
    prove every factor: Whole {
      if divides(factor.value(), a) { divides(factor.value(), a * times) }
    } by {
      multiple_divides_evenly(a * times, a.floor_div(factor.value()) * times, factor.value())
    }
  }
}
