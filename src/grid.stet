// Grids, and the change of coordinates that makes any of them square.

import ./fraction { Fraction, common_denominator }
import ./plane { Point, Vector, Vertex }
import ./whole { Whole }

// Names the point at `origin + column * column_step + row * row_step`.
pub data GridPoint { column: Int, row: Int }

// An endless grid. Its three vectors have been multiplied by `scale`, to make them whole.
pub type Grid {
  internal readonly origin: Vector,
  internal readonly column_step: Vector,
  internal readonly row_step: Vector,
  internal readonly scale: Whole,
} where scale.sign() > 0 and column_step.cross(row_step).sign() != 0

// The steps are parallel, or one is zero, so all the points would be on one line.
pub data FlatGrid {}

FlatGrid is Shown {
  fn text(self) -> Text { "a grid's steps can't be zero or parallel" }
}

// Makes a grid that has a point at `origin`. `column_step` goes from any point to the next in its
// row, and `row_step` goes to the same column of the next row. They may point in any direction.
pub fn Grid.new(origin: Point, column_step: Point, row_step: Point) -> Grid fails FlatGrid {
  scale =
    common_denominator([origin.x, origin.y, column_step.x, column_step.y, row_step.x, row_step.y])
  along = column_step.scaled(scale)
  across = row_step.scaled(scale)
  if along.cross(across).sign() == 0 { fail FlatGrid {} }
  Grid { origin: origin.scaled(scale), column_step: along, row_step: across, scale }
}

// Makes a grid whose columns go along x and whose rows go along y, `spacing` apart.
pub fn Grid.square(spacing: Fraction, origin: Point = Point(0, 0)) -> Grid fails FlatGrid {
  Grid(origin, Point { x: spacing, y: Fraction(0) }, Point { x: Fraction(0), y: spacing })
}

// Returns the grid of integer points, where a point's column is its x and its row is its y.
pub fn Grid.integers() -> Grid {
  Grid {
    origin: Vector { x: Whole(0), y: Whole(0) },
    column_step: Vector { x: Whole(1), y: Whole(0) },
    row_step: Vector { x: Whole(0), y: Whole(1) },
    scale: Whole(1),
  }
}

// Returns exactly where a grid point is.
pub fn Grid.locate(self, point: GridPoint) -> Point {
  place =
    @origin.add(@column_step.times(Whole(point.column))).add(@row_step.times(Whole(point.row)))
  Point { x: Fraction.reduced(place.x, @scale), y: Fraction.reduced(place.y, @scale) }
}

// Whether the change to columns and rows swaps clockwise and counterclockwise.
internal fn Grid.is_mirrored(self) -> Bool { @column_step.cross(@row_step).sign() < 0 }

// Returns the same place with its column as x and its row as y, neither of which need be whole.
internal fn Grid.coordinates_of(self, place: Vertex) -> Vertex {
  claim @leads_to(result, place)

  offset = Vector { x: place.x, y: place.y }.times(@scale).sub(@origin.times(place.scale))
  x = offset.cross(@row_step)
  y = @column_step.cross(offset)
  scale = @column_step.cross(@row_step).mul(place.scale)
  if @is_mirrored() {
    Vertex { x: x.neg(), y: y.neg(), scale: scale.neg() }
  } else {
    Vertex { x, y, scale }
  }
}

// Whether taking that many column steps and row steps from the origin ends at the place.
internal spec fn Grid.leads_to(self, steps: Vertex, place: Vertex) -> Bool {
  (columns, rows, parts) = (steps.x.value(), steps.y.value(), steps.scale.value())
  x = @origin.x.value() * parts + @column_step.x.value() * columns + @row_step.x.value() * rows
  y = @origin.y.value() * parts + @column_step.y.value() * columns + @row_step.y.value() * rows
  x * place.scale.value() == place.x.value() * @scale.value() * parts
    and y * place.scale.value() == place.y.value() * @scale.value() * parts
}
