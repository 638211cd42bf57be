// The change to a grid's columns and rows, in floats.
//
// Floats are only ever used to tell which side of an outline a point is on, and each comes with a
// bound on its error. A point that's closer than that is left to exact arithmetic, so rounding can
// cost time but never changes an answer.

import ../plane { Vector }
import ./whole { Whole }

// The most that one operation on floats is out by, as a share of its result.
pub const rounding = F64.epsilon() / 2.0

// Floats aren't used for columns or rows beyond this. A disk's may be counted from beside it.
pub const float_reach = F64(1 << 31)

// A place in the caller's coordinates. Each is within three roundings of the true one.
pub data Rough { x: F64, y: F64 }

pub inline fn Rough.sub(self, other: Rough) -> Rough { Rough { x: @x - other.x, y: @y - other.y } }

pub inline fn Rough.dot(self, other: Rough) -> F64 { @x * other.x + @y * other.y }
pub inline fn Rough.length(self) -> F64 { @dot(self).sqrt() }

// Gives a place's column, or its row. Each number is within three roundings of the true one.
pub data Axis { per_x: F64, per_y: F64, at_zero: F64 }

pub inline fn Axis.at(self, x: F64, y: F64) -> F64 {
  @per_x.mul_add(x, @per_y.mul_add(y, @at_zero))
}

// Returns the axis for places that are whole numbers of billionths. Those have only one rounding,
// which leaves room for the two that this adds.
pub fn Axis.per_billionth(self) -> Axis {
  Axis { ..self, per_x: @per_x * 1e-9, per_y: @per_y * 1e-9 }
}

// Bounds what `at` gives, for any place that's no further out along x or y than this one.
pub fn Axis.reach(self, furthest: Rough) -> F64 {
  (@per_x * furthest.x).abs() + (@per_y * furthest.y).abs() + @at_zero.abs()
}

// Bounds the error of `at` for those places. Each term has six roundings from its factors, and
// at most three from being multiplied and added.
pub fn Axis.error(self, furthest: Rough) -> F64 { 12.0 * rounding * @reach(furthest) }

pub data Frame {
  column: Axis,
  row: Axis,
  // How many steps along a row make one of the caller's units, and how many rows do.
  columns_per_unit: F64,
  rows_per_unit: F64,
  // How many columns are gained for each row, on a line at right angles to the rows.
  lean: F64,
}

// Takes a grid's vectors multiplied by `scale`. Returns none if they have too many digits.
pub fn Frame.of(origin: Vector, along: Vector, across: Vector, scale: Whole) -> Frame? {
  (unit, area) = (try scale.rough(), try along.cross(across).rough())
  spacing = try along.dot(along).rough()
  Frame {
    column: Axis {
      per_x: try across.y.mul(scale).rough() / area,
      per_y: -(try across.x.mul(scale).rough()) / area,
      at_zero: try across.cross(origin).rough() / area,
    },
    row: Axis {
      per_x: -(try along.y.mul(scale).rough()) / area,
      per_y: try along.x.mul(scale).rough() / area,
      at_zero: try origin.cross(along).rough() / area,
    },
    columns_per_unit: unit / spacing.sqrt(),
    rows_per_unit: spacing.sqrt() * unit / area.abs(),
    lean: -(try along.dot(across).rough()) / spacing,
  }
}
