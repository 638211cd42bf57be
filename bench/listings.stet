// Times listings of sets that have few points for their rows and edges. It fails if one gives the
// wrong points, or takes too long.

import gridpoints { Fraction, Grid, GridPoint, Part, Point, PointSet, Run, Shape }
import math { tau }
import random { Rng }
import ./common { exact, passes_in }

// What a listing gave.
data Listed { points: Int, runs: Int, first: GridPoint, last: GridPoint }

fn Listed.new(points: Int, runs: Int, first: (Int, Int), last: (Int, Int)) -> Listed {
  Listed {
    points,
    runs,
    first: GridPoint { column: first.0, row: first.1 },
    last: GridPoint { column: last.0, row: last.1 },
  }
}

// Gives up once the time has passed.
fn list_within(name: Str, set: PointSet, most_time: Duration) -> Listed? {
  start = Clock.monotonic()
  var runs = List<Run>()
  for run in set.runs() {
    runs.push(run)
    if runs.size % 16 == 0 and Clock.monotonic() - start > most_time { break }
  }

  time = Clock.monotonic() - start
  points = runs.sum(run => run.size())
  Console.print("{name}: {points.with_commas()} of {set.count.with_commas()} points in {time}")
  if time > most_time { return none }
  (first, last) = (runs[0], runs[runs.size - 1])
  Listed(points, runs.size, (first.first_column, first.row), (last.last_column, last.row))
}

fn list_in_time(name: Str, set: PointSet, most_time: Duration) -> Listed {
  var listed: Listed? = none
  _ = passes_in(tries: 2, () => {
    listed = list_within(name, set, most_time)
    listed is not none
  })

  listed else panic("a listing takes too long")
}

fn expect_listing(name: Str, set: PointSet, most_time: Duration, wanted: Listed) {
  listed = list_in_time(name, set, most_time)
  if listed != wanted { panic("{listed} isn't {wanted}") }
}

fn box(low: Int, high: Int, denominator: Int) -> Shape {
  corners = [(low, low), (high, low), (high, high), (low, high)]
  Shape.polygon(corners.map(((x, y)) => Point(x, y, denominator)))
}

fn list_staggered_grids() {
  golden =
    Grid(Point(0, 0), Point(1, 0), Point { x: exact(0.6180339887498949), y: exact(0.000001) })
  expect_listing(
    "disk on the golden-ratio lattice",
    Shape.disk(Point(1, 1, 2), Fraction(1, 4)).points(golden, :closed),
    8s,
    Listed(196_327, 196_327, (-154_563, 250_089), (-463_491, 749_945)),
  )
  expect_listing(
    "box on the golden-ratio lattice",
    box(1, 3, 4).points(golden, :closed),
    4s,
    Listed(250_000, 250_000, (-154_509, 250_002), (-463_525, 750_000)),
  )

  long_steps = Grid(Point(0, 0), Point(987, 610), Point(610, 377))
  expect_listing(
    "disk on long steps",
    Shape.disk(Point(0, 0), Fraction(100)).points(long_steps, :closed),
    1s,
    Listed(31_417, 31_417, (71_687, -115_992), (-71_687, 115_992)),
  )
}

// It's moved to the right by `shift` thousandths.
fn ragged_fence(corners: Int, denominator: Int = 1, shift: Int = 0) -> Shape {
  Shape.polygon(List.filled_by(corners, at => {
    angle = tau * F64(at) / F64(corners)
    reach = F64(500_000 - 7_919 * at * at % 100_003)
    (x, y) = (Int((reach * angle.cos()).round()), Int((reach * angle.sin()).round()))
    Point(1_000 * x + shift, 1_000 * y, 1_000 * denominator)
  }))
}

fn list_ragged_fence() {
  expect_listing(
    "border of a ragged fence",
    ragged_fence(50_000).points(Grid.integers(), :border),
    4s,
    Listed(336_575, 306_930, (-10_241, -499_880), (-2_639, 499_936)),
  )
}

// However many rows are empty, and however many edges cross them, a listing has this long for each
// run and each corner.
const time_for_each = 100us

fn expect_quick_listing(name: Str, set: PointSet, corners: Int) {
  if set.count == 0 { return }
  listed = list_in_time(name, set, 50ms + time_for_each * (set.count + corners))
  if listed.points != set.count
      or listed.first != set.point_at(0)
      or listed.last != set.point_at(set.count - 1) {
    panic("a listing has the set's points")
  }
}

// Describes the integers by steps of at least this length, whose rows are as many times closer.
fn any_long_steps(edit rng: Rng, length: Int) -> Grid {
  var along = (1, 0), across = (0, 1)
  while along.0 < length {
    times = 1 + rng.below(1 << rng.below(5))
    (along, across) = ((across.0 + times * along.0, across.1 + times * along.1), along)
  }

  Grid(Point(0, 0), Point(along.0, along.1), Point(across.0, across.1))
}

fn ponds(count: Int) -> List<Shape> {
  List.filled_by(count, at => Shape.disk(Point(at % 10 * 7 - 31, at / 10 * 7 - 31), Fraction(5, 2)))
}

// Each has about 10,000 points.
fn modest_shapes() -> List<(Text, Shape)> {
  disk = Shape.disk(Point(0, 0), Fraction(65))
  yard = Shape.polygon([Point(-40, -30), Point(41, -7), Point(3, 50)])
  [
    ("disk", disk),
    ("box", box(-50, 50, 1)),
    ("star", ragged_fence(300, denominator: 8_000)),
    ("disk with a yard", disk.without([yard])),
    ("disk with 100 ponds", disk.without(ponds(100))),
    ("box with 100 ponds", box(-50, 50, 1).without(ponds(100))),
    ("thin frame", box(-1_000, 1_000, 1).without([box(-1_997, 1_997, 2)])),
  ]
}

fn list_any_steps() {
  var rng = random.new(17)
  for (name, shape) in modest_shapes() {
    for digits in [2, 4, 8, 13] {
      grid = any_long_steps(edit rng, 10.pow(digits))
      for part in Part.all {
        expect_quick_listing("{name}, {part}, steps of 10^{digits}", shape.points(grid, part), 500)
      }
    }
  }
}

fn list_other_fences() {
  (fence, integers) = (ragged_fence(50_000), Grid.integers())
  road = Shape.polygon([Point(-600_000, 7), Point(600_000, 90_001), Point(600_000, 95_000)])
  cut = fence.without(ponds(100) + [road])
  expect_quick_listing("fence with cut-outs", cut.points(integers, :border), 0)

  sparse = ragged_fence(50_000, denominator: 7).points(integers, :border)
  expect_quick_listing("fence with few corners on the grid", sparse, 50_000)

  // It's a ribbon, a thousandth of a column wide.
  ribbon = ragged_fence(5_000).without([ragged_fence(5_000, shift: 1)])
  expect_quick_listing("ribbon along a fence", ribbon.points(integers, :interior), 5_000)
}

fn main() {
  list_staggered_grids()
  list_ragged_fence()
  list_any_steps()
  list_other_fences()
}
