// A numerator over a denominator, of any size. It's the plain form of a fraction, which the exact
// geometry works in.

import ./divisors {
  are_coprime, common_divisor_comes_out, machine_gcd_is_the_same, multiple_divides_evenly,
}
import ./whole { Whole, big_gcd_is_right }

// Make these with `reduced`, unless they're known to be in their lowest terms.
internal data Ratio { top: Whole, bottom: Whole } where bottom.sign() > 0

internal inline fn Ratio.reduced(top: Whole, bottom: Whole) -> Ratio {
  require bottom.sign() != 0
  claim if big_gcd_is_right() {
    result.is_lowest() and result.equals(top.value(), bottom.value())
  }

  if top.to_int() is some(a) and bottom.to_int() is some(b) and a > Int.min_value() and b > 0 {
    factor = a.abs().gcd(b)
    proof machine_gcd_is_the_same(a.abs(), b)
    proof common_divisor_comes_out(a, b)
    proof multiple_divides_evenly(a, a.floor_div(factor), factor)
    return Ratio { top: Whole(a / factor), bottom: Whole(b / factor) }
  }

  spec sign = bottom.sign()
  proof common_divisor_comes_out(sign * top.value(), sign * bottom.value())
  common = top.gcd(bottom).mul(Whole(bottom.sign()))
  Ratio { top: top.without_factor(common), bottom: bottom.without_factor(common) }
}

internal spec fn Ratio.is_lowest(self) -> Bool { are_coprime(@top.value(), @bottom.value()) }

internal spec fn Ratio.equals(self, top: Int, bottom: Int) -> Bool {
  @top.value() * bottom == top * @bottom.value()
}

// Returns the ratios' numerators over their least common denominator, and that denominator.
internal fn over_one_denominator<n>(ratios: [Ratio; n]) -> ([Whole; n], Whole) {
  var common = Whole(1)
  for ratio in ratios {
    if ratio.bottom == common { continue }
    common = common.mul(ratio.bottom.without_factor(common.gcd(ratio.bottom)))
  }

  var numerators = [Whole(0); n]
  for at, ratio in ratios {
    numerators[at] = ratio.top.mul(common.without_factor(ratio.bottom))
  }

  (numerators, common)
}
