import gridpoints { Counts, Fraction, Grid, Point, Shape }
import random
import ./model
import ./scenes

fn box(left: Int, bottom: Int, right: Int, top: Int) -> Shape {
  Shape.polygon([Point(left, bottom), Point(right, bottom), Point(right, top), Point(left, top)])
}

test "a polygon's counts are what testing each point gives" (seed: Int) {
  var rng = random.new(seed)
  scene = scenes.random_scene(edit rng)
  corners = scenes.random_corners(edit rng)
  places = scene.lattice.sites(scenes.reach).map(site => model.place_in_polygon(site.spot, corners))
  expect scene.polygon(corners).count(scene.grid()) == Counts {
    interior: places.count(place => place is :inside),
    border: places.count(place => place is :on_border),
  }
}

test "a huge triangle obeys Pick's theorem" (a: i32, b: i32, c: i32, d: i32, shift: i32) {
  twice_area = (i128(a) * d - i128(b) * c).abs()
  if twice_area == 0 { return }
  x = Int(shift) * 1_000_000_007
  triangle = Shape.polygon([Point(x, -x), Point(x + a, b - x), Point(x + c, d - x)])
  counts = triangle.count(Grid.integers())
  expect counts.border == Int(a).gcd(b) + Int(c).gcd(d) + (Int(a) - c).gcd(Int(b) - d)
  expect i128(counts.interior) * 2 + counts.border - 2 == twice_area
}

test "the largest count is given, and one more is an overflow" {
  rows = Int.max_value() / 7
  expect box(-1, -1, 7, rows).count(Grid.integers()).interior == Int.max_value()
  expect box(-1, -1, 8, 1 << 60).count(Grid.integers()) fails :too_many_points
}

test "a shape may reach the last row and column, but no further" {
  (low, high) = (Int.min_value(), Int.max_value())
  expect box(high - 2, high - 2, high, high).count(Grid.integers())
    == Counts { interior: 1, border: 8 }
  expect box(low, low, low + 2, low + 2).count(Grid.integers()) == Counts { interior: 1, border: 8 }
  expect box(high - 2, 0, high, 2).count(Grid.square(Fraction(1), Point(-1, 0))) fails :too_far
  expect box(0, low, 2, low + 2).count(Grid.square(Fraction(1), Point(0, 1))) fails :too_far
}
