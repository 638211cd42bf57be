// The right half of a circle, on a grid whose rows are level.

part proofs/arc

import ../lazy/stair { Path }
import ../numbers/whole { Whole, is_root }
import ../plane { Vector }

// The circle is centered on 0. A grid point is at x = origin.x + column * spacing + row * skew,
// and y = origin.y + row * rise.
internal data Arc {
  radius_squared: Whole,
  origin: Vector,
  spacing: Whole,
  skew: Whole,
  rise: Whole,
} where radius_squared.sign() >= 0 and spacing.sign() > 0 and rise.sign() > 0

// Returns the left half, flipped to be a right one. Its columns are the negatives of this one's.
internal fn Arc.mirrored(self) -> Arc {
  claim result.mirrors(self)

  Arc { ..self, origin: Vector { x: @origin.x.neg(), y: @origin.y }, skew: @skew.neg() }
}

internal fn Arc.step(self, columns: i128, rows: i128) -> Vector {
  claim @is_step(result, Cell { column: columns, row: rows })

  Vector { x: @spacing.mul(Whole(columns)).add(@skew.mul(Whole(rows))), y: @rise.mul(Whole(rows)) }
}

// Returns the first and last rows whose y is within `distance` of 0.
internal fn Arc.rows_within(self, distance: Whole) -> (Whole, Whole) {
  (distance.neg().sub(@origin.y).ceil_div(@rise), distance.sub(@origin.y).floor_div(@rise))
}

// Returns the first and last rows that meet the circle.
internal fn Arc.rows(self) -> (Whole, Whole) {
  claim every cell: Cell {
    @meets(cell.row) == (result.0.value() <= cell.row <= result.1.value())
  }

  reach = @radius_squared.isqrt()
  rows = @rows_within(reach)
  prove every cell: Cell {
    @meets(cell.row) == (rows.0.value() <= cell.row <= rows.1.value())
  } by {
    quotient_is_the_limit(reach.value() - @origin.y.value(), @rise.value(), cell.row)
    quotient_is_the_limit(reach.value() + @origin.y.value(), @rise.value(), -cell.row)
  }

  rows
}

// Follows the last point of each row that isn't to the right of x.
internal fn Arc.path_to(self, x: Whole) -> Path {
  Path { slope: @skew.neg(), offset: x.sub(@origin.x), divisor: @spacing }
}

// Returns two paths that have the whole circle's points between them, after the first and up to the
// second. Returns none if they're a column or more apart, so that no row is ruled out.
internal fn Arc.narrow_sides(self) -> (Path, Path)? {
  claim if result is some((left, right)) { @is_between(left, right) }

  reach = @radius_squared.isqrt()
  if reach.add(reach).compare(@spacing) >= 0 { return none }
  (left, right) = (@path_to(reach.neg().sub(Whole(1))), @path_to(reach))
  prove every cell: Cell {
    if @excess(cell) <= 0 {
      left.exact_column(cell.row) < cell.column <= right.exact_column(cell.row)
    }
  } by {
    disk_is_within_reach(self, reach.value(), cell)
    start = @origin.x.value() + @skew.value() * cell.row
    quotient_is_the_limit(reach.value() - start, @spacing.value(), cell.column)
  }

  (left, right)
}

// Returns the last column that isn't to the right of the arc, in a row that meets the circle.
internal fn Arc.last_column(self, row: Int) -> i128 {
  claim @meets(row) and result == @edge(row)

  @path_to(@reach_in(row)).column(row).expect_i128()
}

// Returns the x at which a row meets the arc, rounded down.
internal fn Arc.reach_in(self, row: Int) -> Whole {
  claim @meets(row) and result.value() == root_of(@room(row))

  y = @origin.y.add(@rise.mul(Whole(row)))
  @radius_squared.sub(y.mul(y)).isqrt()
}

// Returns the first column of a row that's in the whole circle, and the column after its last.
internal fn Arc.columns(self, row: Int) -> (i128, i128) {
  reach = @reach_in(row)
  middle = @skew.mul(Whole(row)).add(@origin.x)
  (
    -reach.add(middle).floor_div(@spacing).expect_i128(),
    reach.sub(middle).floor_div(@spacing).expect_i128() + 1,
  )
}

// Whether a place is in the disk, or directly to the left of it. That region is convex, and unlike
// the disk it has a point in each row that meets the circle.
internal fn Arc.holds(self, place: Vector) -> Bool {
  claim every cell: Cell {
    if @is_place(place, cell) { result == @has(cell) }
  }

  distance_squared = if place.x.sign() > 0 { place.dot(place) } else { place.y.mul(place.y) }
  distance_squared.compare(@radius_squared) <= 0
}

// Whether a place is exactly on the arc, whose top and bottom only count if it has its ends.
internal fn Arc.passes_through(self, place: Vector, has_ends: Bool) -> Bool {
  claim every cell: Cell {
    if @is_place(place, cell) { result == @touches(cell, has_ends) }
  }

  place.x.sign() >= Int(not has_ends) and place.dot(place).compare(@radius_squared) == 0
}

// Whether going on from a place outside that region would bring it no closer, or would only take it
// further above the circle. A very flat line may go on getting closer for any number of rows there.
internal fn Arc.is_leaving(self, place: Vector, direction: Vector) -> Bool {
  claim result
    == @leaves_from(place.x.value(), place.y.value(), direction.x.value(), direction.y.value())

  change = if place.x.sign() > 0 { place.dot(direction) } else { place.y.mul(direction.y) }
  if change.sign() >= 0 { return true }
  place.y.sign() > 0
    and direction.y.sign() >= 0
    and place.y.mul(place.y).compare(@radius_squared) > 0
}

// A grid point of any size, or a step between two.
internal spec data Cell { column: Int, row: Int }

internal spec fn Cell.plus(self, times: Int, step: Cell) -> Cell {
  Cell { column: @column + times * step.column, row: @row + times * step.row }
}

internal spec fn Arc.x_step(self, step: Cell) -> Int {
  opaque

  @spacing.value() * step.column + @skew.value() * step.row
}

internal spec fn Arc.y_step(self, step: Cell) -> Int {
  opaque

  @rise.value() * step.row
}

internal spec fn Arc.x_of(self, cell: Cell) -> Int { @origin.x.value() + @x_step(cell) }
internal spec fn Arc.y_of(self, cell: Cell) -> Int { @origin.y.value() + @y_step(cell) }

internal spec fn Arc.is_step(self, vector: Vector, step: Cell) -> Bool {
  vector.x.value() == @x_step(step) and vector.y.value() == @y_step(step)
}

internal spec fn Arc.is_place(self, vector: Vector, cell: Cell) -> Bool {
  vector.x.value() == @x_of(cell) and vector.y.value() == @y_of(cell)
}

internal spec fn Arc.mirrors(self, other: Arc) -> Bool {
  @radius_squared.value() == other.radius_squared.value()
    and @origin.x.value() == -other.origin.x.value()
    and @origin.y.value() == other.origin.y.value()
    and @spacing.value() == other.spacing.value()
    and @skew.value() == -other.skew.value()
    and @rise.value() == other.rise.value()
}

// This is negative inside the whole circle, 0 on it, and positive outside.
internal spec fn Arc.excess(self, cell: Cell) -> Int {
  opaque

  @x_of(cell) * @x_of(cell) + @y_of(cell) * @y_of(cell) - @radius_squared.value()
}

internal spec fn Arc.is_between(self, left: Path, right: Path) -> Bool {
  every cell: Cell {
    if @excess(cell) <= 0 {
      left.exact_column(cell.row) < cell.column <= right.exact_column(cell.row)
    }
  }
}

internal spec fn Arc.touches(self, cell: Cell, has_ends: Bool) -> Bool {
  @excess(cell) == 0 and (@x_of(cell) > 0 or (has_ends and @x_of(cell) == 0))
}

// The square of a place's distance from the center, or from the y axis if it's left of that.
internal spec fn level(x: Int, y: Int) -> Int { max(x, 0) * max(x, 0) + y * y }

// Half the rate at which the level grows in a direction.
internal spec fn growth(x: Int, y: Int, along_x: Int, along_y: Int) -> Int {
  max(x, 0) * along_x + y * along_y
}

internal spec fn Arc.has(self, cell: Cell) -> Bool {
  opaque

  level(@x_of(cell), @y_of(cell)) <= @radius_squared.value()
}

internal spec fn Arc.leaves(self, cell: Cell, step: Cell) -> Bool {
  opaque

  @leaves_from(@x_of(cell), @y_of(cell), @x_step(step), @y_step(step))
}

internal spec fn Arc.leaves_from(self, x: Int, y: Int, along_x: Int, along_y: Int) -> Bool {
  growth(x, y, along_x, along_y) >= 0
    or (y > 0 and along_y >= 0 and y * y > @radius_squared.value())
}

// The square of the x at which a row meets the arc.
internal spec fn Arc.room(self, row: Int) -> Int {
  y = @origin.y.value() + @rise.value() * row
  @radius_squared.value() - y * y
}

internal spec fn Arc.meets(self, row: Int) -> Bool { @room(row) >= 0 }

// A row's last column that the arc holds.
internal spec fn Arc.edge(self, row: Int) -> Int {
  opaque

  (root_of(@room(row)) - @origin.x.value() - @skew.value() * row).floor_div(@spacing.value())
}

// Adds up the last columns of the rows from `first` up to `end`, one by one.
internal spec fn Arc.edges(self, first: Int, end: Int) -> Int {
  decreases end - first

  if end <= first { 0 } else { @edges(first, end - 1) + @edge(end - 1) }
}

spec fn root_of(n: Int) -> Int {
  decreases n
  claim if n >= 0 { is_root(result, n) }

  if n <= 0 { return 0 }
  lower = root_of(n - 1)
  if (lower + 1) * (lower + 1) <= n { lower + 1 } else { lower }
}
