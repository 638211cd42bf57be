// A disk and a grid in whole numbers, for the questions that have to be answered exactly.

part proofs/circle

import ../fraction { Fraction, ratio_stands_in }
import ../grid { Grid, GridPoint }
import ../numbers/geometry { Place }
import ../numbers/ratio { over_one_denominator }
import ../numbers/whole { Whole, big_gcd_is_right }
import ../plane { Point, Vector, ratios_stand_in }
import ../terms { Part }
import ./arc { Arc, Cell }
import ./chords { Stretch }

// The disk's center is at 0.
pub type Circle { radius_squared: Whole, origin: Vector, column_step: Vector, row_step: Vector }

internal fn Circle.new(center: Point, radius: Fraction, grid: Grid) -> Circle {
  claim if big_gcd_is_right() { result.is_of(center, radius, grid) }

  ([x, y, length], scale) =
    over_one_denominator([center.x.ratio(), center.y.ratio(), radius.ratio()])
  reach = length.mul(grid.scale)
  circle = Circle {
    radius_squared: reach.mul(reach),
    origin: grid.origin.times(scale).sub(Vector { x, y }.times(grid.scale)),
    column_step: grid.column_step.times(scale),
    row_step: grid.row_step.times(scale),
  }

  proof ratios_stand_in(center, x, y, scale)
  proof ratio_stands_in(radius, length.value(), scale.value())
  prove if big_gcd_is_right() { circle.is_of(center, radius, grid) } by {
    scaling_keeps_the_points(
      circle,
      center,
      radius,
      grid,
      Vector { x, y }.over(scale),
      length.value(),
    )
  }

  circle
}

internal fn Circle.transposed(self) -> Circle {
  Circle { ..self, column_step: @row_step, row_step: @column_step }
}

// Turns the plane so that the rows are level, and flips it if they'd go downward. It's also
// magnified by the column step's length, which keeps the numbers whole.
internal fn Circle.arc(self) -> Arc {
  claim @is_turned_to(result)

  spacing = @column_step.dot(@column_step)
  rise = @column_step.cross(@row_step)
  height = @column_step.cross(@origin).mul(Whole(rise.sign()))
  arc = Arc {
    radius_squared: @radius_squared.mul(spacing),
    origin: Vector { x: @column_step.dot(@origin), y: height },
    spacing,
    skew: @column_step.dot(@row_step),
    rise: rise.abs(),
  }

  prove every cell: Cell { sign_of(arc.excess(cell)) == @side_of(cell) } by {
    turning_keeps_the_side(self, arc, cell)
  }

  arc
}

fn Circle.place(self, point: GridPoint) -> Vector {
  @origin.add(@column_step.times(Whole(point.column))).add(@row_step.times(Whole(point.row)))
}

// The half-open rule keeps the circle's left half, and its lowest point.
internal fn Circle.keeps(self, point: GridPoint) -> Bool {
  claim result == is_in_part(:half_open, 0, @x_of(cell_of(point)), @y_of(cell_of(point)))

  place = @place(point)
  (place.x.sign(), place.y.sign()) < (0, 0)
}

// Returns -1 for a point inside the circle, 0 for one that's on it, and 1 for one outside.
fn Circle.side(self, point: GridPoint) -> Int {
  claim result == @side_of(cell_of(point))

  place = @place(point)
  place.dot(place).compare(@radius_squared)
}

// Drops the points at a stretch's ends that are outside, and calls `touch` with each that's exactly
// on the circle.
internal fn Circle.trim(self, stretch: Stretch, touch: fn(GridPoint)) -> Stretch {
  var first = stretch.size, end = stretch.size
  for at in 0..stretch.size {
    side = @side(stretch.point(at))
    if side == 0 { touch(stretch.point(at)) }
    if side <= 0 {
      first = at
      break
    }
  }

  for at in reverse first + 1..stretch.size {
    side = @side(stretch.point(at))
    if side == 0 { touch(stretch.point(at)) }
    if side <= 0 { break }
    end = at
  }

  Stretch { ..stretch, first: stretch.point(first), size: end - first }
}

internal spec fn cell_of(point: GridPoint) -> Cell { Cell { column: point.column, row: point.row } }

internal spec fn Circle.x_of(self, cell: Cell) -> Int {
  @origin.x.value() + @column_step.x.value() * cell.column + @row_step.x.value() * cell.row
}

internal spec fn Circle.y_of(self, cell: Cell) -> Int {
  @origin.y.value() + @column_step.y.value() * cell.column + @row_step.y.value() * cell.row
}

// The same as `side`, for a point of any size.
internal spec fn Circle.side_of(self, cell: Cell) -> Int {
  opaque

  sign_of(@x_of(cell) * @x_of(cell) + @y_of(cell) * @y_of(cell) - @radius_squared.value())
}

internal spec fn Circle.is_empty(self) -> Bool {
  every cell: Cell { @side_of(cell) > 0 }
}

// The list has each point that's exactly on the circle just once, and no other.
internal spec fn Circle.has_border(self, points: [GridPoint]) -> Bool {
  every point: GridPoint {
    times_listed(points, point) == Int(@side_of(cell_of(point)) == 0)
  }
}

internal spec fn times_listed(points: [GridPoint], point: GridPoint) -> Int {
  points.count(each => each == point)
}

pub spec fn Circle.has(self, part: Part, point: GridPoint) -> Bool {
  cell = cell_of(point)
  is_in_part(part, @side_of(cell), @x_of(cell), @y_of(cell))
}

internal spec fn Circle.is_of(self, center: Point, radius: Fraction, grid: Grid) -> Bool {
  every point: GridPoint {
    every part: Part {
      @has(part, point) == is_in_disk(center, radius, part, grid.site_of(point))
    }
  }
}

// Whether a part of a disk has a place, in the caller's fractions with their denominators cleared.
internal spec fn is_in_disk(center: Point, radius: Fraction, part: Part, site: Place) -> Bool {
  opaque

  (under_x, under_y) = (center.x.bottom(), center.y.bottom())
  x = (site.x * under_x - center.x.top() * site.scale) * under_y * radius.bottom()
  y = (site.y * under_y - center.y.top() * site.scale) * under_x * radius.bottom()
  reach = radius.top() * site.scale * under_x * under_y
  is_in_part(part, sign_of(x * x + y * y - reach * reach), x, y)
}

// Whether a part of a disk has a point that's on this side of its circle, this far from its center.
internal spec fn is_in_part(part: Part, side: Int, x: Int, y: Int) -> Bool {
  match part {
    :interior => side < 0
    :border => side == 0
    :closed => side <= 0
    :half_open => side < 0 or (side == 0 and (x < 0 or (x == 0 and y < 0)))
  }
}

// Each point is on the same side of the arc's circle as of this one.
internal spec fn Circle.is_turned_to(self, arc: Arc) -> Bool {
  every cell: Cell { sign_of(arc.excess(cell)) == @side_of(cell) }
}

spec fn sign_of(n: Int) -> Int {
  if n < 0 { -1 } else { Int(n > 0) }
}
