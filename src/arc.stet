// The right half of a circle, on a grid whose rows are level.

import ./cut { Path }
import ./plane { Vector }
import ./whole { Whole }

// The circle is centered on 0. A grid point is at x = origin.x + column * spacing + row * skew,
// and y = origin.y + row * rise.
internal data Arc {
  radius_squared: Whole,
  origin: Vector,
  spacing: Whole,
  skew: Whole,
  rise: Whole,
} where radius_squared.sign() >= 0 and spacing.sign() > 0 and rise.sign() > 0

// Returns the left half, flipped to be a right one. Its columns are the negatives of this one's.
internal fn Arc.mirrored(self) -> Arc {
  Arc { ..self, origin: Vector { x: @origin.x.neg(), y: @origin.y }, skew: @skew.neg() }
}

internal fn Arc.step(self, columns: i128, rows: i128) -> Vector {
  Vector { x: @spacing.mul(Whole(columns)).add(@skew.mul(Whole(rows))), y: @rise.mul(Whole(rows)) }
}

// Returns the first and last rows whose y is within `distance` of 0.
internal fn Arc.rows_within(self, distance: Whole) -> (Whole, Whole) {
  (distance.neg().sub(@origin.y).ceil_div(@rise), distance.sub(@origin.y).floor_div(@rise))
}

// Returns the first and last rows that meet the circle.
internal fn Arc.rows(self) -> (Whole, Whole) { @rows_within(@radius_squared.isqrt()) }

// Follows the last point of each row that isn't to the right of x.
internal fn Arc.path_to(self, x: Whole) -> Path {
  Path { slope: @skew.neg(), offset: x.sub(@origin.x), divisor: @spacing }
}

// Returns the last column that isn't to the right of the arc, in a row that meets the circle.
internal fn Arc.last_column(self, row: Int) -> i128 {
  y = @origin.y.add(@rise.mul(Whole(row)))
  @path_to(@radius_squared.sub(y.mul(y)).isqrt()).column(row).expect_i128()
}

// Whether a place is in the disk, or directly to the left of it. That region is convex, and unlike
// the disk it has a point in each row that meets the circle.
internal fn Arc.holds(self, place: Vector) -> Bool {
  distance_squared = if place.x.sign() > 0 { place.dot(place) } else { place.y.mul(place.y) }
  distance_squared.compare(@radius_squared) <= 0
}

// Whether going on from a place outside that region would bring it no closer.
internal fn is_leaving(place: Vector, direction: Vector) -> Bool {
  growth = if place.x.sign() > 0 { place.dot(direction) } else { place.y.mul(direction.y) }
  growth.sign() >= 0
}
