// Shapes on both sides of each limit at which the package changes its way of working. They go
// through every power of two, so that they still find a limit that has been moved.

import big
import gridpoints { Counts, Fraction, Grid, GridPoint, Point, PointSet, Run, Shape }
import random
import ./model { Spot }
import ./scenes
import ./shapes { box }

// On the integer grid, its points are in these columns and rows, and none is on its border.
fn loose_box(first: GridPoint, columns: Int, rows: Int) -> Shape {
  (left, bottom) = (2 * first.column - 1, 2 * first.row - 1)
  box(left, bottom, left + 2 * columns, bottom + 2 * rows, denominator: 2)
}

fn expect_box(set: PointSet, first: GridPoint, columns: Int, rows: Int) {
  last = GridPoint { column: first.column + columns - 1, row: first.row + rows - 1 }
  expect set.count == columns * rows and set.count_before(last.row) == set.count - columns
  expect set.point_at(0) == first and set.position_of(first) == 0
  expect set.point_at(set.count - 1) == last and set.position_of(last) == set.count - 1
  expect not set.has(GridPoint { ..last, column: last.column + 1 })
  run = Run { row: first.row, first_column: first.column, last_column: last.column }
  expect set.runs().first() == run and set.runs_in_row(last.row) == [Run { ..run, row: last.row }]
}

test "a box that's just too wide for 16 bits has all its columns" {
  wide = loose_box(GridPoint { column: 1, row: 1 }, 65_600, 2)
  expect wide.points(Grid.integers(), :closed).runs().list()
    == [1, 2].map(row => Run { row, first_column: 1, last_column: 65_600 })
}

test "a box of any width has all its columns" {
  first = GridPoint { column: each(1, -70_000), row: 1 }
  for bits in 4..=40 {
    for columns in (1 << bits) - 6..=(1 << bits) + 2 {
      expect_box(loose_box(first, columns, 2).points(Grid.integers(), :closed), first, columns, 2)
    }
  }
}

test "a box of any height has all its rows" {
  first = GridPoint { column: 3, row: -5 }
  for bits in 3..=40 {
    for rows in (1 << bits) - 3..=(1 << bits) + 1 {
      expect_box(loose_box(first, 7, rows).points(Grid.integers(), :interior), first, 7, rows)
    }
  }
}

// Each side adds up its column for every row, and that sum has to be exact.
test "a tall box is counted exactly, however far out it is" {
  for far in 20..=50 {
    for tall in 10..=26 {
      // A finer grid takes the same corners to further columns.
      fine = 1 << max(far - 31, 0)
      grid = Grid(Point(-1, 0, 2 * fine), Point(1, 0, fine), Point(0, 1))
      (right, top) = ((1 << min(far, 31)) - 2, (1 << (tall + 1)) - 1)
      shape = box(2 * (right - 3), 1, 2 * right, top, denominator: 2)
      expect shape.count(grid) == Counts { interior: 3 * fine * ((1 << tall) - 1), border: 0 }
    }
  }
}

// Its edges go up and down by turns, so the sums of every other one are added together first.
test "a tall comb whose edges fill a block is counted exactly, however far out it is" {
  (far, teeth) = (each(1 << 24, 1 << 31, 1 << 32), 9)
  for tall in 10..=26 {
    (left, top) = (2 * (far - 40) + 1, (1 << (tall + 1)) - 1)
    var corners = [Point(left + 8 * teeth, -3, 2), Point(left, -3, 2)].list()
    for tooth in 0..teeth {
      corners.extend([Point(left + 8 * tooth, top, 2), Point(4 * (left + 8 * tooth) + 1, 4, 8)])
    }

    comb = Shape.polygon(corners)
    swapped = Grid(Point(far, 0), Point(0, 1), Point(1, 0))
    expect comb.count(Grid.integers()) == comb.count(swapped)
  }
}

test "a row of any number of runs is searched to the right one" {
  (teeth, gap) = (each(1, 2, 31, 32, 33, 63, 64, 65, 66, 129, 200), each(5, 70_000))
  var corners = [Point(2 * gap * (teeth - 1) + 5, -3, 2), Point(-1, -3, 2)].list()
  for tooth in 0..teeth {
    left = 2 * gap * tooth - 1
    if tooth > 0 { corners.push(Point(left, -1, 2)) }
    corners.extend([Point(left, 1, 2), Point(left + 6, 1, 2)])
    if tooth < teeth - 1 { corners.push(Point(left + 6, -1, 2)) }
  }

  set = Shape.polygon(corners).points(Grid.integers(), :half_open)
  base = gap * (teeth - 1) + 3
  expect set.count == base + 3 * teeth
  for offset in 0..3 * teeth {
    point = GridPoint { column: offset / 3 * gap + offset % 3, row: 0 }
    expect set.point_at(base + offset) == point and set.position_of(point) == base + offset
    expect not set.has(GridPoint { column: offset / 3 * gap + 3, row: 0 })
  }
}

// The same scene in other units, and at any place, has the same points.
fn rescaled(length: i128, shift: big.Integer, bits: Int) -> Fraction {
  Fraction.from_big(
    shift.add_int(Int(length)).shl(max(bits, 0)),
    big.Integer.from_int(1).shl(max(-bits, 0)),
  )
}

fn expect_the_models_points(seed: Int, shift: big.Integer, bits: Int) {
  var rng = random.new(seed)
  zero = big.Integer.from_int(0)
  lattice = scenes.random_scene(edit rng).lattice
  grid = Grid(
    moved(lattice.origin, shift, bits),
    moved(lattice.across, zero, bits),
    moved(lattice.up, zero, bits),
  )
  (sites, corners) = (lattice.sites(scenes.reach), scenes.random_corners(edit rng))
  polygon =
    Shape.polygon(corners.map(corner => moved(corner, shift, bits))).points(grid, :half_open)
  scenes.expect_same_points(polygon, sites, spot => model.nudge_is_in_polygon(spot, corners))

  center = scenes.random_spot(edit rng, 3)
  disk = Shape.disk(moved(center, shift, bits), rescaled(5, zero, bits)).points(grid, :half_open)
  scenes.expect_same_points(disk, sites, spot => model.nudge_is_in_disk(spot, center, 5))
}

fn moved(spot: Spot, shift: big.Integer, bits: Int) -> Point {
  Point { x: rescaled(spot.x, shift, bits), y: rescaled(spot.y, shift.neg(), bits) }
}

// These go past the limits of billionths, their halvings, an i128, and the floats' exponents.
test "a scene in huge or tiny units has the model's points" {
  sign = each(1, -1)
  for bits in [
    9, 10, 28, 29, 30, 31, 60, 105, 106, 127, 148, 151, 298, 301, 510, 540, 1_020, 1_080,
  ] {
    expect_the_models_points(bits, big.Integer.from_int(0), sign * bits)
  }
}

test "a scene that's far from 0 has the model's points" {
  for bits in 20..=66 {
    expect_the_models_points(bits, big.Integer.from_int(1).shl(bits), 0)
  }

  // These are where billionths stop fitting 62 bits, and then 63.
  for limit in [4_611_686_018, 9_223_372_036] {
    expect_the_models_points(limit, big.Integer.from_int(limit), 0)
  }
}

// With corners as far apart as billionths can be, their differences only just fit.
test "a triangle that spans the range of billionths obeys Pick's theorem" {
  reach = each(4_611_686_018, 4_611_686_019, 9_223_372_036, 9_223_372_037)
  counts =
    Shape.polygon([Point(-reach, 0), Point(reach, 0), Point(reach, 6)]).count(Grid.integers())
  expect counts.border == 2 * reach + 6 + (2 * reach).gcd(6)
  expect 2 * counts.interior + counts.border - 2 == 12 * reach
}
