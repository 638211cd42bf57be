// Grids, and the change of coordinates that makes any of them square.

import ./fraction { Fraction, Halvings, billion, in_billionths }
import ./numbers/frame { Frame }
import ./numbers/geometry { Place }
import ./numbers/ratio { over_one_denominator }
import ./numbers/whole { Whole, big_gcd_is_right }
import ./plane { Point, Vector, Vertex, ratios_stand_in }

// Names the point at `origin + column * column_step + row * row_step`.
pub data GridPoint { column: Int, row: Int }

internal inline fn GridPoint.plus(self, times: Int, step: GridPoint) -> GridPoint {
  GridPoint { column: @column + times * step.column, row: @row + times * step.row }
}

// An endless grid. Its three vectors have been multiplied by `scale`, to make them whole.
pub type Grid {
  internal readonly origin: Vector,
  internal readonly column_step: Vector,
  internal readonly row_step: Vector,
  internal readonly scale: Whole,
  // Whether the change to columns and rows swaps clockwise and counterclockwise.
  internal readonly is_mirrored: Bool,
  internal readonly frame: Frame?,
  along_x: Locator?,
  along_y: Locator?,
} where scale.sign() > 0 and column_step.cross(row_step).sign() != 0
  claim @is_mirrored
    == (@column_step.x.value() * @row_step.y.value() < @column_step.y.value() * @row_step.x.value())
  claim if @along_x is some(locator) {
    locator.is_of(@origin.x, @column_step.x, @row_step.x, @scale)
  }
  claim if @along_y is some(locator) {
    locator.is_of(@origin.y, @column_step.y, @row_step.y, @scale)
  }

// The steps are parallel, or one is zero, so all the points would be on one line.
pub data FlatGrid {}

FlatGrid is Shown {
  fn text(self) -> Text { "a grid's steps can't be zero or parallel" }
}

// Makes a grid that has a point at `origin`. `column_step` goes from any point to the next in its
// row, and `row_step` goes to the same column of the next row. They may point in any direction.
pub fn Grid.new(origin: Point, column_step: Point, row_step: Point) -> Grid fails FlatGrid {
  claim if big_gcd_is_right() { fails == are_parallel(column_step, row_step) }
  claim if succeeds and big_gcd_is_right() {
    origin.is_at(result.origin.over(result.scale))
      and column_step.is_at(result.column_step.over(result.scale))
      and row_step.is_at(result.row_step.over(result.scale))
  }

  ([x, y, along_x, along_y, across_x, across_y], scale) = over_one_denominator([
    origin.x.ratio(),
    origin.y.ratio(),
    column_step.x.ratio(),
    column_step.y.ratio(),
    row_step.x.ratio(),
    row_step.y.ratio(),
  ])

  // The whole numbers are the ratios, and so they're the caller's points.
  proof ratios_stand_in(origin, x, y, scale)
  proof ratios_stand_in(column_step, along_x, along_y, scale)
  proof ratios_stand_in(row_step, across_x, across_y, scale)

  along = Vector { x: along_x, y: along_y }
  across = Vector { x: across_x, y: across_y }
  turn = along.cross(across).sign()
  proof scaling_keeps_parallels(column_step, row_step, along.over(scale), across.over(scale))
  if turn == 0 { fail FlatGrid {} }
  Grid {
    is_mirrored: turn < 0,
    frame: Frame.of(Vector { x, y }, along, across, scale),
    along_x: Locator.of(x, along.x, across.x, scale),
    along_y: Locator.of(y, along.y, across.y, scale),
    origin: Vector { x, y },
    column_step: along,
    row_step: across,
    scale,
  }
}

// Makes a grid whose columns go along x and whose rows go along y, `spacing` apart.
pub fn Grid.square(spacing: Fraction, origin: Point = Point(0, 0)) -> Grid fails FlatGrid {
  claim if big_gcd_is_right() { fails == (spacing.top() == 0) }
  claim if succeeds and big_gcd_is_right() {
    origin.is_at(result.origin.over(result.scale))
      and spacing.equals(result.column_step.x.value(), result.scale.value())
      and spacing.equals(result.row_step.y.value(), result.scale.value())
      and result.column_step.y.value() == 0
      and result.row_step.x.value() == 0
  }

  Grid(origin, Point { x: spacing, y: Fraction(0) }, Point { x: Fraction(0), y: spacing })
}

// Returns the grid of integer points, where a point's column is its x and its row is its y.
pub fn Grid.integers() -> Grid { integer_grid }

const integer_grid = Grid.square(Fraction(1)) catch _ { panic("its steps are at right angles") }

// Returns exactly where a grid point is.
pub fn Grid.locate(self, point: GridPoint) -> Point {
  claim if big_gcd_is_right() { result.is_at(@site_of(point)) }

  if @along_x?.coordinate(point) is some(x) and @along_y?.coordinate(point) is some(y) {
    proof locator_is_right(@along_x, x, point, @origin.x, @column_step.x, @row_step.x, @scale)
    proof locator_is_right(@along_y, y, point, @origin.y, @column_step.y, @row_step.y, @scale)
    return Point { x, y }
  }

  @plain_locate(point)
}

fn Grid.plain_locate(self, point: GridPoint) -> Point {
  place =
    @origin.add(@column_step.times(Whole(point.column))).add(@row_step.times(Whole(point.row)))
  Point { x: Fraction.reduced(place.x, @scale), y: Fraction.reduced(place.y, @scale) }
}

// Gives the x or the y of a grid's points in machine arithmetic. Its numbers are billionths, before
// their halvings, and their ranges leave room for any column and row that fit an i32.
data Locator { origin: Offset, per_column: Stride, per_row: Stride, halvings: Halvings }

type Offset = i128 where -(1 << 125) <= it <= 1 << 125
type Stride = i128 where -(1 << 94) <= it <= 1 << 94

fn Locator.of(origin: Whole, per_column: Whole, per_row: Whole, scale: Whole) -> Locator? {
  require scale.sign() > 0
  claim if result is some(locator) { locator.is_of(origin, per_column, per_row, scale) }

  (start, halvings) = try in_billionths(origin, scale)
  Locator {
    origin: try Offset.of(start),
    per_column: try Stride.of((try in_billionths(per_column, scale)).0),
    per_row: try Stride.of((try in_billionths(per_row, scale)).0),
    halvings,
  }
}

inline fn Locator.coordinate(self, point: GridPoint) -> Fraction? {
  (column, row) = (try i32.of(point.column), try i32.of(point.row))
  Fraction.from_billionths(@origin + @per_column * column + @per_row * row, @halvings)
}

// Returns the same place with its column as x and its row as y, neither of which need be whole.
internal fn Grid.coordinates_of(self, place: Vertex) -> Vertex {
  claim @leads_to(result, place)
  claim result.place() == @place_of(place.place())

  offset = Vector { x: place.x, y: place.y }.times(@scale).sub(@origin.times(place.scale))
  x = offset.cross(@row_step)
  y = @column_step.cross(offset)
  scale = @column_step.cross(@row_step).mul(place.scale)
  if scale.sign() < 0 {
    Vertex { x: x.neg(), y: y.neg(), scale: scale.neg() }
  } else {
    Vertex { x, y, scale }
  }
}

// One of the steps is a multiple of the other, as a step of zero always is.
spec fn are_parallel(a: Point, b: Point) -> Bool {
  (a.x.top() * b.y.top()) * (a.y.bottom() * b.x.bottom())
    == (a.y.top() * b.x.top()) * (a.x.bottom() * b.y.bottom())
}

proof fn scaling_keeps_parallels(a: Point, b: Point, along: Place, across: Place) {
  claim if along.scale == across.scale > 0 and a.is_at(along) and b.is_at(across) {
    are_parallel(a, b) == (along.x * across.y == along.y * across.x)
  }

  if along.scale == across.scale > 0 and a.is_at(along) and b.is_at(across) {
    (first, second) = (a.x.bottom() * b.y.bottom(), a.y.bottom() * b.x.bottom())
    area = along.scale * along.scale
    same_over_one_denominator(
      a.x.top() * b.y.top(),
      first,
      along.x * across.y,
      a.y.top() * b.x.top(),
      second,
      along.y * across.x,
      area,
    )
  }
}

proof fn same_over_one_denominator(
  top: Int,
  bottom: Int,
  scaled: Int,
  other_top: Int,
  other_bottom: Int,
  other_scaled: Int,
  scale: Int,
) {
  require bottom > 0, other_bottom > 0, scale > 0
  require top * scale == scaled * bottom, other_top * scale == other_scaled * other_bottom
  claim (top * other_bottom == other_top * bottom) == (scaled == other_scaled)
}

// Where a grid point is, in the caller's x and y.
internal spec fn Grid.site_of(self, point: GridPoint) -> Place {
  Place {
    x: @origin.x.value() + @column_step.x.value() * point.column + @row_step.x.value() * point.row,
    y: @origin.y.value() + @column_step.y.value() * point.column + @row_step.y.value() * point.row,
    scale: @scale.value(),
  }
}

spec fn Locator.is_of(
  self,
  origin: Whole,
  per_column: Whole,
  per_row: Whole,
  scale: Whole,
) -> Bool {
  unit = billion << @halvings
  @origin * scale.value() == origin.value() * unit
    and @per_column * scale.value() == per_column.value() * unit
    and @per_row * scale.value() == per_row.value() * unit
}

proof fn locator_is_right(
  along: Locator?,
  found: Fraction,
  point: GridPoint,
  origin: Whole,
  per_column: Whole,
  per_row: Whole,
  scale: Whole,
) {
  require along is some(locator)
    and locator.is_of(origin, per_column, per_row, scale)
    and found.equals(locator.billionths(point), billion << locator.halvings)

  spec wanted = origin.value() + per_column.value() * point.column + per_row.value() * point.row
  claim found.equals(wanted, scale.value())
}

spec fn Locator.billionths(self, point: GridPoint) -> Int {
  @origin + @per_column * point.column + @per_row * point.row
}

// Whether taking that many column steps and row steps from the origin ends at the place.
internal spec fn Grid.leads_to(self, steps: Vertex, place: Vertex) -> Bool {
  (columns, rows, parts) = (steps.x.value(), steps.y.value(), steps.scale.value())
  x = @origin.x.value() * parts + @column_step.x.value() * columns + @row_step.x.value() * rows
  y = @origin.y.value() * parts + @column_step.y.value() * columns + @row_step.y.value() * rows
  x * place.scale.value() == place.x.value() * @scale.value() * parts
    and y * place.scale.value() == place.y.value() * @scale.value() * parts
}

// The same change of coordinates, for claims.
internal spec fn Grid.place_of(self, place: Place) -> Place {
  (along_x, along_y) = (@column_step.x.value(), @column_step.y.value())
  (across_x, across_y) = (@row_step.x.value(), @row_step.y.value())
  x = place.x * @scale.value() - @origin.x.value() * place.scale
  y = place.y * @scale.value() - @origin.y.value() * place.scale
  (column, row) = (x * across_y - y * across_x, along_x * y - along_y * x)
  scale = (along_x * across_y - along_y * across_x) * place.scale
  if scale < 0 {
    Place { x: -column, y: -row, scale: -scale }
  } else {
    Place { x: column, y: row, scale }
  }
}
