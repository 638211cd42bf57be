// Random numbers in each form that a Fraction can take, with digits enough to need rounding.

import big
import gridpoints { Fraction, Grid, Point }
import random { Rng }
import ./exact { Steps }

pub type Form = whole | thousandths | billionths | any_denominator | float

pub fn any_form(edit rng: Rng) -> Form { Form.all[rng.below(Form.all.size)] }

// Returns a number that's within 2^bits of 0.
fn any_length(edit rng: Rng, bits: Int, form: Form) -> Fraction {
  length = (2.0 * rng.float() - 1.0).ldexp(bits)
  denominator = match form {
    :whole => 1
    :thousandths => 1_000
    :billionths => 1_000_000_000
    :any_denominator => 1 + rng.below(1 << 16)
    :float => return Fraction.from_float(length) else panic("finite")
  }

  // A far place in billionths may not fit an Int.
  top = Fraction.from_float((length * F64(denominator)).trunc()) else panic("finite")
  Fraction.from_big(top.numerator(), big.Integer.from_int(denominator))
}

// Unless a form is given, each coordinate gets one of its own.
pub fn any_point(edit rng: Rng, bits: Int, form: Form? = none) -> Point {
  Point {
    x: any_length(edit rng, bits, form else any_form(edit rng)),
    y: any_length(edit rng, bits, form else any_form(edit rng)),
  }
}

pub fn any_grid(edit rng: Rng) -> (Grid, Steps) {
  loop {
    form = any_form(edit rng)
    steps = Steps {
      origin: any_point(edit rng, rng.below(30), form),
      along: any_point(edit rng, rng.between(-4, 6), form),
      across: any_point(edit rng, rng.between(-4, 6), form),
    }

    grid = Grid(steps.origin, steps.along, steps.across) catch _ { continue }
    return (grid, steps)
  }
}
