// A disk and a grid in whole numbers, for the questions that have to be answered exactly.

import ./arc { Arc }
import ./chords { Stretch }
import ./fraction { Fraction }
import ./grid { Grid, GridPoint }
import ./plane { Point, Vector }
import ./ratio { over_one_denominator }
import ./whole { Whole }

// The disk's center is at 0.
internal type Circle {
  radius_squared: Whole,
  origin: Vector,
  column_step: Vector,
  row_step: Vector,
}

internal fn Circle.new(center: Point, radius: Fraction, grid: Grid) -> Circle {
  ([x, y, length], scale) =
    over_one_denominator([center.x.ratio(), center.y.ratio(), radius.ratio()])
  reach = length.mul(grid.scale)
  Circle {
    radius_squared: reach.mul(reach),
    origin: grid.origin.times(scale).sub(Vector { x, y }.times(grid.scale)),
    column_step: grid.column_step.times(scale),
    row_step: grid.row_step.times(scale),
  }
}

internal fn Circle.transposed(self) -> Circle {
  Circle { ..self, column_step: @row_step, row_step: @column_step }
}

// Turns the plane so that the rows are level, and flips it if they'd go downward. It's also
// magnified by the column step's length, which keeps the numbers whole.
internal fn Circle.arc(self) -> Arc {
  spacing = @column_step.dot(@column_step)
  rise = @column_step.cross(@row_step)
  height = @column_step.cross(@origin).mul(Whole(rise.sign()))
  Arc {
    radius_squared: @radius_squared.mul(spacing),
    origin: Vector { x: @column_step.dot(@origin), y: height },
    spacing,
    skew: @column_step.dot(@row_step),
    rise: rise.abs(),
  }
}

fn Circle.place(self, point: GridPoint) -> Vector {
  @origin.add(@column_step.times(Whole(point.column))).add(@row_step.times(Whole(point.row)))
}

// The half-open rule keeps the circle's left half, and its lowest point.
internal fn Circle.keeps(self, point: GridPoint) -> Bool {
  place = @place(point)
  (place.x.sign(), place.y.sign()) < (0, 0)
}

// Returns -1 for a point inside the circle, 0 for one that's on it, and 1 for one outside.
fn Circle.side(self, point: GridPoint) -> Int {
  place = @place(point)
  place.dot(place).compare(@radius_squared)
}

// Drops the points at a stretch's ends that are outside, and calls `touch` with each that's exactly
// on the circle.
internal fn Circle.trim(self, stretch: Stretch, touch: fn(GridPoint)) -> Stretch {
  var first = stretch.size, end = stretch.size
  for at in 0..stretch.size {
    side = @side(stretch.point(at))
    if side == 0 { touch(stretch.point(at)) }
    if side <= 0 {
      first = at
      break
    }
  }

  for at in reverse first + 1..stretch.size {
    side = @side(stretch.point(at))
    if side == 0 { touch(stretch.point(at)) }
    if side <= 0 { break }
    end = at
  }

  Stretch { ..stretch, first: stretch.point(first), size: end - first }
}
