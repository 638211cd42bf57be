// Random numbers in each form that a Fraction can take, with digits enough to need rounding.

import gridpoints { Fraction, Grid, Point }
import random { Rng }
import ./exact { Steps }

// Returns a number that's within 2^bits of 0.
pub fn any_length(edit rng: Rng, bits: Int, form: Int) -> Fraction {
  length = (2.0 * rng.float() - 1.0).ldexp(bits)
  denominator = match form {
    0 => 1_000
    1 => 1_000_000_000
    2 => 1 + rng.below(1 << 16)
    else => return Fraction.from_float(length) else panic("finite")
  }

  Fraction(Int(length * F64(denominator)), denominator)
}

pub const forms = 4

pub fn any_point(edit rng: Rng, bits: Int, form: Int) -> Point {
  Point { x: any_length(edit rng, bits, form), y: any_length(edit rng, bits, form) }
}

pub fn any_grid(edit rng: Rng) -> (Grid, Steps) {
  loop {
    form = rng.below(forms)
    steps = Steps {
      origin: any_point(edit rng, rng.below(30), form),
      along: any_point(edit rng, rng.between(-4, 6), form),
      across: any_point(edit rng, rng.between(-4, 6), form),
    }

    grid = Grid(steps.origin, steps.along, steps.across) catch _ { continue }
    return (grid, steps)
  }
}
