// Times the package on the largest shapes that it's meant for.
import gridpoints { Fraction, Grid, Point, Shape }
import math { tau }

const questions = 100
const listed_runs = 100_000

fn measure<E>(name: Str, grid: Grid, make: fn() -> Shape fails E) fails E {
  start = Clock.monotonic()
  shape = make()
  made = Clock.monotonic()
  set = shape.points(grid, :closed) catch e { panic("{e}") }
  counted = Clock.monotonic()
  for question in 0..questions {
    position = set.count / questions * question
    point = set.point_at(position) else panic("position {position} has no point")
    if set.position_of(point) != position { panic("position {position} didn't come back") }
  }

  asked = Clock.monotonic()
  var runs = 0
  for _ in set.runs() {
    runs += 1
    if runs == listed_runs { break }
  }

  listed = Clock.monotonic()
  Console.print("{name}: {set.count.with_commas()} points")
  Console.print("  made in {made - start}, and counted in {counted - made}")
  Console.print("  a position there and back in {(asked - counted) / questions}")
  Console.print("  {runs.with_commas()} runs in {listed - asked}")
}

// A ring with a rough edge, and corners that are given to three decimal places.
fn coastline(corners: Int) -> Shape {
  Shape.polygon(List.filled_by(corners, at => {
    angle = tau * F64(at) / F64(corners)
    reach = 1e12 + 1e7 * F64(at * 7_919 % 101)
    Point(
      (reach * angle.cos()).to_int() else panic("finite"),
      (reach * angle.sin()).to_int() else panic("finite"),
      1_000,
    )
  }))
}

// Every row crosses every tooth, which is the worst case for a question about one row.
fn comb(teeth: Int) -> Shape {
  var corners: List<Point> = [Point(teeth * 2_000, -1), Point(0, -1)]
  for tooth in 0..teeth {
    corners.extend([Point(tooth * 2_000, 1_000_000_007), Point(tooth * 2_000 + 999, 0)])
  }

  Shape.polygon(corners)
}

fn main() {
  square = Grid.integers()
  skewed = Grid(Point(250, 125, 1_000), Point(1, 0), Point(500, 866, 1_000))
  fine = Grid(
    Point(0, 0),
    Point(1, 0),
    Point(500_000_000_000_000, 866_025_403_784_439, 1_000_000_000_000_000),
  )
  measure("triangle", skewed, () => Shape.polygon([
    Point(1, 2, 3),
    Point(21_000_000_001, 5, 7),
    Point(9, 33_000_000_001, 11),
  ]))
  measure("coastline of 1,000,000 corners", skewed, () => coastline(1_000_000))
  measure("comb of 1,000 teeth", square, () => comb(1_000))
  measure("disk of radius 10^6", square, () => Shape.disk(Point(0, 0), Fraction(1_000_000)))
  measure("disk of radius 10^9", square, () => Shape.disk(Point(0, 0), Fraction(1_000_000_000)))
  measure("largest disk", square, () => Shape.disk(Point(0, 0), Fraction(1_713_444_047)))
  measure(
    "skewed disk of radius 10^9",
    skewed,
    () => Shape.disk(Point(1, 2, 3), Fraction(1_000_000_000)),
  )
  measure(
    "disk of radius 10^8 on a grid with 15 places",
    fine,
    () => Shape.disk(Point(0, 0), Fraction(100_000_000)),
  )
}
