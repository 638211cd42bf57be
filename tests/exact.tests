// Slow, plain fractions, for measuring how far out a float is. They use none of the package's
// arithmetic.

import big
import gridpoints { Fraction, Point }

// It isn't reduced, so compare these with `is_at_most`.
pub data Exact { top: big.Integer, bottom: big.Integer } where bottom.sign() > 0

pub fn of_int(n: Int) -> Exact {
  Exact { top: big.Integer.from_int(n), bottom: big.Integer.from_int(1) }
}

pub fn of_fraction(n: Fraction) -> Exact { Exact { top: n.numerator(), bottom: n.denominator() } }

pub fn of_float(n: F64) -> Exact {
  (mantissa, exponent) = n.frexp()
  Exact {
    top: big.Integer.from_int(Int(mantissa.ldexp(53))).shl(max(exponent - 53, 0)),
    bottom: big.Integer.from_int(1).shl(max(53 - exponent, 0)),
  }
}

pub fn Exact.neg(self) -> Exact { Exact { top: @top.neg(), bottom: @bottom } }

pub fn Exact.add(self, other: Exact) -> Exact {
  Exact {
    top: @top.mul(other.bottom).add(other.top.mul(@bottom)),
    bottom: @bottom.mul(other.bottom),
  }
}

pub fn Exact.sub(self, other: Exact) -> Exact { @add(other.neg()) }

pub fn Exact.mul(self, other: Exact) -> Exact {
  Exact { top: @top.mul(other.top), bottom: @bottom.mul(other.bottom) }
}

pub fn Exact.div(self, other: Exact) -> Exact {
  @mul(Exact { top: other.bottom.mul_int(other.top.sign()), bottom: other.top.abs() })
}

pub fn Exact.squared(self) -> Exact { @mul(self) }

pub fn Exact.is_at_most(self, other: Exact) -> Bool { @sub(other).top.sign() <= 0 }

pub fn Exact.is_near(self, other: Exact, error: F64) -> Bool {
  gap = @sub(other)
  Exact { top: gap.top.abs(), bottom: gap.bottom }.is_at_most(of_float(error))
}

// A place or a step, by x and y or else by column and row.
pub data Pair { x: Exact, y: Exact }

pub fn of_point(point: Point) -> Pair { Pair { x: of_fraction(point.x), y: of_fraction(point.y) } }

pub fn Pair.sub(self, other: Pair) -> Pair { Pair { x: @x.sub(other.x), y: @y.sub(other.y) } }

pub fn Pair.plus(self, times: Exact, step: Pair) -> Pair {
  Pair { x: @x.add(times.mul(step.x)), y: @y.add(times.mul(step.y)) }
}

pub fn Pair.dot(self, other: Pair) -> Exact { @x.mul(other.x).add(@y.mul(other.y)) }
fn Pair.cross(self, other: Pair) -> Exact { @x.mul(other.y).sub(@y.mul(other.x)) }

// A grid, as the caller gave it.
pub data Steps { origin: Point, along: Point, across: Point }

// Returns a place's column and row, by Cramer's rule.
pub fn Steps.coordinates_of(self, place: Pair) -> Pair {
  (offset, along, across) = (place.sub(of_point(@origin)), of_point(@along), of_point(@across))
  area = along.cross(across)
  Pair { x: offset.cross(across).div(area), y: along.cross(offset).div(area) }
}

pub fn Steps.place_at(self, coordinates: Pair) -> Pair {
  of_point(@origin).plus(coordinates.x, of_point(@along)).plus(coordinates.y, of_point(@across))
}
