// Shapes and grids whose numbers are of any size, so that the working outgrows an i128.

import big
import gridpoints { Fraction, Grid, GridPoint, Overflow, Part, Point, Shape }
import random { Rng }
import ./model { Spot }
import ./scenes

fn any_size(edit rng: Rng) -> Int { rng.below(1 << rng.below(63)) * (2 * rng.below(2) - 1) }

fn point_of_any_size(edit rng: Rng) -> Point {
  denominator = if rng.below(2) == 0 { 1 } else { 1 + any_size(edit rng).abs() }
  Point(any_size(edit rng), any_size(edit rng), denominator)
}

// A radius at which a disk covers about 30,000 cells, however long and thin they are.
fn modest_radius(column_step: Point, row_step: Point) -> Fraction? {
  (a, b) = (try column_step.x.to_float(), try column_step.y.to_float())
  (c, d) = (try row_step.x.to_float(), try row_step.y.to_float())
  Fraction.from_float(100.0 * (a * d - b * c).abs().sqrt())
}

test "swapping rows with columns keeps the same points" (seed: Int) {
  var rng = random.new(seed)
  (origin, along, across) =
    (point_of_any_size(edit rng), point_of_any_size(edit rng), point_of_any_size(edit rng))
  _ = Grid(origin, along, across) catch _ { return }
  shape = if rng.below(2) == 0 {
    Shape.disk(point_of_any_size(edit rng), try modest_radius(along, across))
  } else {
    Shape.polygon(List.filled_by(4, _ => point_of_any_size(edit rng))) catch _ { return }
  }

  _ = expect_same_when_swapped(edit rng, shape, try rng.choice(Part.all), origin, along, across)
}

// Random shapes seldom have too many points without also reaching too far.
test "swapping rows with columns keeps the same overflow" {
  var rng = random.new(1)
  shape = each(
    Shape.disk(Point(1, 2, 3), Fraction(1 << 40)),
    Shape.polygon([Point(0, 0), Point(1 << 40, 5), Point(7, 1 << 40)]),
  )

  for (denominator, overflow) in [(1, Overflow.too_many_points), (1 << 30, :too_far)] {
    (along, across) = (Point(3, 1, denominator), Point(-1, 2))
    expect expect_same_when_swapped(edit rng, shape, :closed, Point(0, 0), along, across)
      == overflow
  }
}

// Returns the overflow that both grids gave, if any.
fn expect_same_when_swapped(
  edit rng: Rng,
  shape: Shape,
  part: Part,
  origin: Point,
  along: Point,
  across: Point,
) -> Overflow? {
  (grid, other) = (Grid(origin, along, across), Grid(origin, across, along))
  set = shape.points(grid, part) catch overflow {
    match overflow {
      :too_far => expect shape.points(other, part) fails :too_far
      :too_many_points => expect shape.points(other, part) fails :too_many_points
    }

    return overflow
  }

  swapped = shape.points(other, part)
  expect swapped.count == set.count
  if set.count == 0 { return none }
  position = rng.below(set.count)
  point = set.point_at(position) else panic("the position is in range")
  expect set.position_of(point) == position
  expect swapped.has(GridPoint { column: point.row, row: point.column })
  none
}

// The same scene in other units has the same points, so the model still applies.
fn in_odd_units(length: i128) -> Fraction {
  unit = big.Integer.from_int(7).pow(60)
  Fraction.from_big(unit.mul_int(Int(length)), unit.add_int(1))
}

fn odd_point(spot: Spot) -> Point { Point { x: in_odd_units(spot.x), y: in_odd_units(spot.y) } }

test "coordinates with fifty digits give the model's points" (seed: Int) {
  var rng = random.new(seed)
  lattice = scenes.random_scene(edit rng).lattice
  grid = Grid(odd_point(lattice.origin), odd_point(lattice.across), odd_point(lattice.up))
  sites = lattice.sites(scenes.reach)
  corners = scenes.random_corners(edit rng)
  polygon = Shape.polygon(corners.map(odd_point)).points(grid, :half_open)
  scenes.expect_same_points(polygon, sites, spot => model.nudge_is_in_polygon(spot, corners))

  center = scenes.random_spot(edit rng, 3)
  disk = Shape.disk(odd_point(center), in_odd_units(5)).points(grid, :half_open)
  scenes.expect_same_points(disk, sites, spot => model.nudge_is_in_disk(spot, center, 5))
}
