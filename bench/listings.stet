// Times listings of sets that have few points for their rows and edges. It fails if one gives the
// wrong points, or takes too long.

import gridpoints { Fraction, Grid, GridPoint, Point, PointSet, Run, Shape }
import math { tau }

// What a listing gave.
data Listed { points: Int, runs: Int, first: GridPoint, last: GridPoint }

fn Listed.new(points: Int, runs: Int, first: (Int, Int), last: (Int, Int)) -> Listed {
  Listed {
    points,
    runs,
    first: GridPoint { column: first.0, row: first.1 },
    last: GridPoint { column: last.0, row: last.1 },
  }
}

// Gives up once the time has passed.
fn list_within(name: Str, set: PointSet, most_time: Duration) -> Listed? {
  start = Clock.monotonic()
  var runs = List<Run>()
  for run in set.runs() {
    runs.push(run)
    if runs.size % 16 == 0 and Clock.monotonic() - start > most_time { break }
  }

  time = Clock.monotonic() - start
  points = runs.sum(run => run.size())
  Console.print("{name}: {points.with_commas()} of {set.count.with_commas()} points in {time}")
  if time > most_time { return none }
  (first, last) = (runs[0], runs[runs.size - 1])
  Listed(points, runs.size, (first.first_column, first.row), (last.last_column, last.row))
}

fn expect_listing(name: Str, set: PointSet, most_time: Duration, wanted: Listed) {
  // A second try allows for a machine that got busy partway through the first.
  listed = list_within(name, set, most_time)
    else list_within(name, set, most_time)
    else panic("a listing takes too long")
  if listed != wanted { panic("{listed} isn't {wanted}") }
}

fn exact(length: F64) -> Fraction { Fraction.from_float(length) else panic("finite") }

fn box(low: Int, high: Int, denominator: Int) -> Shape {
  corners = [(low, low), (high, low), (high, high), (low, high)]
  Shape.polygon(corners.map(((x, y)) => Point(x, y, denominator)))
}

fn list_staggered_grids() {
  golden =
    Grid(Point(0, 0), Point(1, 0), Point { x: exact(0.6180339887498949), y: exact(0.000001) })
  expect_listing(
    "disk on the golden-ratio lattice",
    Shape.disk(Point(1, 1, 2), Fraction(1, 4)).points(golden, :closed),
    8s,
    Listed(196_327, 196_327, (-154_563, 250_089), (-463_491, 749_945)),
  )
  expect_listing(
    "box on the golden-ratio lattice",
    box(1, 3, 4).points(golden, :closed),
    4s,
    Listed(250_000, 250_000, (-154_509, 250_002), (-463_525, 750_000)),
  )

  long_steps = Grid(Point(0, 0), Point(987, 610), Point(610, 377))
  expect_listing(
    "disk on long steps",
    Shape.disk(Point(0, 0), Fraction(100)).points(long_steps, :closed),
    1s,
    Listed(31_417, 31_417, (71_687, -115_992), (-71_687, 115_992)),
  )
}

fn ragged_fence(corners: Int, denominator: Int = 1) -> Shape {
  Shape.polygon(List.filled_by(corners, at => {
    angle = tau * F64(at) / F64(corners)
    reach = F64(500_000 - 7_919 * at * at % 100_003)
    Point(Int((reach * angle.cos()).round()), Int((reach * angle.sin()).round()), denominator)
  }))
}

fn list_ragged_fence() {
  expect_listing(
    "border of a ragged fence",
    ragged_fence(50_000).points(Grid.integers(), :border),
    4s,
    Listed(336_575, 306_930, (-10_241, -499_880), (-2_639, 499_936)),
  )
}

fn main() {
  list_staggered_grids()
  list_ragged_fence()
}
