import gridpoints { Counts, Fraction, Grid, GridPoint, NegativeRadius, Part, Point, Shape }
import random
import ./model
import ./scenes
import ./shapes { disk }

test "each part of a disk has the points that testing each one finds" (seed: Int) {
  var rng = random.new(seed)
  scene = scenes.random_scene(edit rng)
  radius = rng.below(scenes.reach + 1)
  center = scenes.random_spot(edit rng, scenes.reach - radius)
  shape = Shape.disk(scene.point(center), Fraction(radius, scene.denominator))
  sites = scene.lattice.sites(scenes.reach)
  for part in Part.all {
    scenes.expect_same_points(shape.points(scene.grid(), part), sites, spot => {
      scenes.is_in_part(
        part,
        model.place_in_disk(spot, center, radius),
        model.nudge_is_in_disk(spot, center, radius),
      )
    })
  }

  places = sites.map(site => model.place_in_disk(site.spot, center, radius))
  expect shape.count(scene.grid()) == Counts {
    interior: places.count(place => place is :inside),
    border: places.count(place => place is :on_border),
  }
}

// The totals are the known values for Gauss's circle problem, and a radius of 10^n has 8n + 4
// points on its circle.
test "disks have the published counts" {
  for power, total in [5, 317, 31_417, 3_141_549, 314_159_053, 31_415_925_457, 3_141_592_649_625] {
    border = 8 * power + 4
    expect disk(0, 0, 10.pow(power)).count(Grid.integers())
      == Counts { interior: total - border, border }
  }
}

test "other steps that give the same points give the same counts" (shear: i32, skew: u8) {
  column_step = Point(1, shear)
  row_step = Point(skew, Int(shear) * skew + 1)
  expect disk(0, 0, 1_000).count(Grid(Point(5, -7), column_step, row_step))
    == Counts { interior: 3_141_521, border: 28 }
}

test "positions in a large disk go there and back" (position: u32) {
  grid = Grid(Point(1, 2, 7), Point(5, 1, 3), Point(-2, 4, 5))
  set = Shape.disk(Point(-1, 1, 2), Fraction(5_001, 2)).points(grid, :half_open)
  wanted = Int(position) % set.count
  expect set.position_of(try set.point_at(wanted)) == wanted
}

test "disks that touch don't both claim the point" {
  beside = each(Point(10, 0), Point(0, 10), Point(6, 8), Point(-6, 8))
  mine = disk(0, 0, 5).points(Grid.integers(), :half_open)
  yours = Shape.disk(beside, Fraction(5)).points(Grid.integers(), :half_open)
  expect mine.iter().all(point => not yours.has(point))
}

test "a negative radius is refused" { expect disk(0, 0, -1) fails NegativeRadius {} }

test "a disk that's far too large overflows at once" {
  expect disk(0, 0, each(2_200_000_000, Int.max_value()))
    .count(Grid.integers()) fails :too_many_points
  expect disk(0, 0, Int.max_value()).count(Grid.square(Fraction(1, 2))) fails :too_far
}

// Its only row is too long by two points, and the square inside it isn't.
test "a disk that's just too large overflows" {
  one_row = Grid(Point(0, 0), Point(1, 0), Point(0, Int.max_value()))
  expect disk(0, 0, (1 << 62) - 1).points(one_row, :closed).count == Int.max_value()
  expect disk(0, 0, 1 << 62).points(one_row, :closed) fails :too_many_points
}

test "a disk may reach the last row and column, but no further" {
  (low, high) = (Int.min_value(), Int.max_value())
  corner = disk(low + 1, high - 1, 1)
  set = corner.points(Grid.integers(), :closed)
  expect set.count == 5 and set.point_at(1) == GridPoint { column: low, row: high - 1 }
  expect set.iter().last() == GridPoint { column: low + 1, row: high }
  expect corner.count(Grid.square(Fraction(1), each(Point(1, 0), Point(0, -1)))) fails :too_far
}

test "a disk on a grid whose columns are 10^40 apart has the points of one column" {
  column_step = Point { x: try Fraction.from_float(1e40), y: Fraction(0) }
  grid = Grid(Point(0, 0), column_step, Point(-1, 1))
  expect disk(0, 0, 10_000).count(grid) == Counts { interior: 14_143, border: 0 }
  expect disk(0, 0, 10_000).points(grid, :closed).iter().list()
    == List.filled_by(14_143, at => GridPoint { column: 0, row: at - 7_071 })
}

test "a disk that lies between two rows has no points" {
  between = Shape.disk(Point(0, 1, 2), Fraction(1, 4))
  expect between.count(Grid.integers()) == Counts { interior: 0, border: 0 }
  set = between.points(Grid.integers(), :closed)
  expect set.count == 0 and set.runs().list() == []
  expect set.point_at(0) is none and set.count_before(5) == 0
}
