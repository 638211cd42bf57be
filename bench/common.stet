// What the benchmarks have in common.

import gridpoints { Fraction, Grid, Point }

pub fn exact(length: F64) -> Fraction { Fraction.from_float(length) else panic("finite") }

pub fn to_the_millimetre(metres: F64) -> Fraction {
  Fraction(Int((metres * 1_000.0).round()), 1_000)
}

// The column step is turned by 17 degrees, and the row step by `degrees_apart` more. Both are
// `spacing` long, and `length` chooses their digits.
pub fn turned_grid(
  origin: Point,
  spacing: F64,
  length: fn(F64) -> Fraction,
  degrees_apart: F64 = 60.0,
) -> Grid {
  steps = [17.0, 17.0 + degrees_apart].map(degrees => {
    angle = degrees.to_radians()
    Point { x: length(spacing * angle.cos()), y: length(spacing * angle.sin()) }
  })

  Grid(origin, steps[0], steps[1])
}

// Each further try allows for a machine that got busy partway through the one before.
pub fn passes_in<E>(tries: Int, is_quick_enough: fn() -> Bool fails E) -> Bool fails E {
  for _ in 0..tries {
    if is_quick_enough() { return true }
  }

  false
}
