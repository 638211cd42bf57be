// Plans an orchard: how many trees fit, where the millionth goes, and who gets those on a fence.
import gridpoints { Fraction, Grid, GridPoint, Point, PointSet, Shape }

fn main() {
  // Trees are 3 m apart in rows that are 2.6 m apart, and each row is shifted by half a gap.
  grid = Grid(origin: Point(0, 0), column_step: Point(3, 0), row_step: Point(15, 26, 10))
  field =
    Shape.polygon([Point(0, 0), Point(60_005, 0, 10), Point(5_000, 4_000), Point(-1, 9_001, 3)])
  counts = field.count(grid)
  Console.print("{counts.interior} trees fit inside the fence, and {counts.border} on it")

  trees = field.points(grid, :closed)
  if trees.point_at(999_999) is some(tree) {
    Console.print(
      "the millionth is in row {tree.row}, column {tree.column}, at {grid.locate(tree)}"
    )
  }

  // Two gardens share a slanting fence, and each tree on it goes to just one of them.
  bed = Grid.integers()
  west =
    Shape.polygon([Point(0, 0), Point(20, 0), Point(4, 8), Point(0, 8)]).points(bed, :half_open)
  east =
    Shape.polygon([Point(20, 0), Point(24, 0), Point(24, 8), Point(4, 8)]).points(bed, :half_open)
  pond = Shape.disk(Point(61, 7, 2), Fraction(4)).points(bed, :closed)
  Console.print("west has {west.count}, east has {east.count} and the pond covers {pond.count}")
  for row in reverse 0..8 {
    var line = ""
    for column in 0..35 {
      line.add(letter(GridPoint { column, row }, west, east, pond))
    }

    Console.print(line)
  }
}

fn letter(point: GridPoint, west: PointSet, east: PointSet, pond: PointSet) -> Str {
  if west.has(point) {
    "w"
  } else if east.has(point) {
    "E"
  } else if pond.has(point) {
    "o"
  } else {
    "."
  }
}
