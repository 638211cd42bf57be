// Random polygons and grids like those of a map, for comparing the floats with exact arithmetic.

import gridpoints { Fraction, Grid, GridPoint, Point }
import math { tau }
import random { Rng }

pub data Survey { grid: Grid, corners: List<Point> }

fn in_any_form(edit rng: Rng, form: Int, length: F64) -> Fraction {
  match if form == 4 { rng.below(4) } else { form } {
    0 => Fraction(Int(length.round()))
    1 => Fraction(Int(length * 1_000.0), 1_000)
    2 => Fraction(Int(length * 7.0), 7)
    else => Fraction.from_float(length) else panic("finite")
  }
}

fn point_in(edit rng: Rng, form: Int, x: F64, y: F64) -> Point {
  Point { x: in_any_form(edit rng, form, x), y: in_any_form(edit rng, form, y) }
}

// Returns a place that's up to 2^-20 off this one, and usually much less.
fn a_hair_from(edit rng: Rng, point: Point) -> Point {
  shift = 20 + rng.below(30)
  [x, y] = [point.x, point.y].map(length => {
    top = length.numerator().shl(shift).add(length.denominator().mul_int(rng.between(-1, 1)))
    Fraction.from_big(top, length.denominator().shl(shift))
  }) else panic("there are two")

  Point { x, y }
}

// The corners make a ragged star, though rounding may spoil it. In some surveys, a share of them
// are on grid points or a hair away, and then so are points along their edges.
pub fn random_survey(edit rng: Rng, most_corners: Int, radius_bits: Int) -> Survey? {
  far = F64(rng.below(1 << rng.below(30)))
  (grid_form, corner_form) = (rng.below(5), rng.below(5))
  [along, across] = [0, 1].map(_ => {
    point_in(edit rng, grid_form, 6.0 * rng.float() - 3.0, 6.0 * rng.float() - 3.0)
  }) else panic("there are two")

  grid = Grid(point_in(edit rng, grid_form, far, -far), along, across) catch _ { return none }
  size = 3 + rng.below(most_corners - 2)
  radius = F64(4 << rng.below(radius_bits - 1))
  snapped = if rng.chance(0.5) { 0.0 } else { try rng.choice([0.1, 1.0]) }
  corners = List.filled_by(size, at => {
    angle = tau * (F64(at) + 0.4 * rng.float()) / F64(size)
    reach = radius * (0.2 + 0.8 * rng.float())
    (x, y) = (reach * angle.cos(), reach * angle.sin())
    if not rng.chance(snapped) { return point_in(edit rng, corner_form, far + x, y - far) }
    point = grid.locate(nearest(along, across, x, y))
    if rng.chance(0.5) { point } else { a_hair_from(edit rng, point) }
  })

  Survey { grid, corners }
}

fn nearest(along: Point, across: Point, x: F64, y: F64) -> GridPoint {
  [a, b, c, d] = [along.x, along.y, across.x, across.y].map(n => n.to_float() else panic("small"))
    else panic("there are four")
  GridPoint {
    column: ((x * d - y * c) / (a * d - b * c)).to_int_clamped(),
    row: ((y * a - x * b) / (a * d - b * c)).to_int_clamped(),
  }
}
