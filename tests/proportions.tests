// Disks whose width, height and slant in columns and rows are each of any size that fits.

import gridpoints { Counts, Fraction, Grid, GridPoint, Point, Shape }
import random { Rng }
import ./exact { Pair, Steps }

// Returns a number from 1 to 2, times two to this power.
fn about(edit rng: Rng, power: Int) -> F64 { (1.0 + F64(rng.below(8)) / 8.0).ldexp(power) }

// Returns a power that's at most `highest`, and may be hundreds less.
fn any_power(edit rng: Rng, highest: Int) -> Int { highest - rng.below(1 << rng.between(2, 9)) }

fn point_of(x: F64, y: F64) -> Point {
  Point {
    x: Fraction.from_float(x) else panic("finite"),
    y: Fraction.from_float(y) else panic("finite"),
  }
}

// The disk has a radius of 1, and lies within this many rows of row 0.
const furthest_row = 8

data Sample { steps: Steps, center: Point }

fn any_sample(edit rng: Rng) -> Sample {
  (columns, rows, slant) =
    (any_power(edit rng, 56), any_power(edit rng, 2), any_power(edit rng, 56))
  skew = F64(rng.between(-1, 1)) * about(edit rng, min(slant - columns - rows, 1_000))
  Sample {
    steps: Steps {
      origin: Point(0, 0),
      along: point_of(about(edit rng, -columns), 0.0),
      across: point_of(skew, about(edit rng, -rows)),
    },
    center: Point(rng.between(-5, 5), rng.between(-5, 5), 5),
  }
}

// Returns -1 for a point inside the disk, 0 for one that's on its circle, and 1 for one outside.
fn Sample.side(self, column: Int, row: Int) -> Int {
  place = @steps.place_at(Pair { x: exact.of_int(column), y: exact.of_int(row) })
  offset = place.sub(exact.of_point(@center))
  offset.dot(offset).sub(exact.of_int(1)).top.sign()
}

// Returns one of a row's points in the disk, if it has any. The nearest to the center is best.
fn Sample.any_column(self, row: Int) -> Int? {
  start = @steps.place_at(Pair { x: exact.of_int(0), y: exact.of_int(row) })
  to_center = exact.of_point(@center).sub(start)
  if not to_center.y.squared().is_at_most(exact.of_int(1)) { return none }

  middle = to_center.x.div(exact.of_fraction(@steps.along.x))
  left =
    middle.top.div_rem_floor(middle.bottom)?.quotient.to_int() else panic("the disk's columns fit")
  [left, left + 1].first_where(column => @side(column, row) <= 0)
}

// Goes from a point in the disk to the last that's in it, in this direction along its row.
fn Sample.end_of_row(self, column: Int, row: Int, direction: Int) -> Int {
  var end = column
  for bit in reverse 0..58 {
    further = end + direction * (1 << bit)
    if @side(further, row) <= 0 { end = further }
  }

  end
}

// With its steps swapped, the same disk has few columns, and up to 2^58 rows.
test "a disk of any proportions has its points, by rows and by columns" (seed: Int) {
  var rng = random.new(seed)
  sample = any_sample(edit rng)
  Steps { origin, along, across } = sample.steps
  (grid, swapped) = (Grid(origin, along, across), Grid(origin, across, along))
  disk = Shape.disk(sample.center, Fraction(1))
  (set, swapped_set) = (disk.points(grid, :closed), disk.points(swapped, :closed))
  var count = 0, border = 0
  for row in -furthest_row..=furthest_row {
    runs = set.runs_in_row(row).map(run => (run.first_column, run.last_column))
    inside = sample.any_column(row) else {
      expect runs == []
      continue
    }

    (first, last) = (sample.end_of_row(inside, row, -1), sample.end_of_row(inside, row, 1))
    expect runs == [(first, last)]
    for column in [first - 1, first, last, last + 1] {
      expect swapped_set.has(GridPoint { column: row, row: column }) == (first <= column <= last)
    }

    count += last - first + 1
    border += Set.of([first, last]).count(column => sample.side(column, row) == 0)
  }

  counts = Counts { interior: count - border, border }
  expect set.count == count and swapped_set.count == count
  expect disk.count(grid) == counts and disk.count(swapped) == counts
}
