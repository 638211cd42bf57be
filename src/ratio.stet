// A numerator over a denominator, of any size. It's the plain form of a fraction, which the exact
// geometry works in.

import ./whole { Whole }

// Make these with `reduced`, unless they're known to be in their lowest terms.
internal data Ratio { top: Whole, bottom: Whole } where bottom.sign() > 0

internal inline fn Ratio.reduced(top: Whole, bottom: Whole) -> Ratio {
  require bottom.sign() != 0

  if top.to_int() is some(a) and bottom.to_int() is some(b) and a > Int.min_value() and b > 0 {
    factor = a.gcd(b)
    return Ratio { top: Whole(a / factor), bottom: Whole(b / factor) }
  }

  common = top.gcd(bottom).mul(Whole(bottom.sign()))
  Ratio { top: top.without_factor(common), bottom: bottom.without_factor(common) }
}

// Returns the ratios' numerators over their least common denominator, and that denominator.
internal fn over_one_denominator<n>(ratios: [Ratio; n]) -> ([Whole; n], Whole) {
  var common = Whole(1)
  for ratio in ratios {
    if ratio.bottom == common { continue }
    common = common.mul(ratio.bottom.without_factor(common.gcd(ratio.bottom)))
  }

  var numerators = [Whole(0); n]
  for at, ratio in ratios {
    numerators[at] = ratio.top.mul(common.without_factor(ratio.bottom))
  }

  (numerators, common)
}
