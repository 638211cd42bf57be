import gridpoints { Counts, Fraction, Grid, GridPoint, Part, Point, Run, Shape }
import random
import ./model
import ./scenes
import ./shapes { box, polygon }
import ./surveys { random_survey }

test "a polygon's counts are what testing each point gives" (seed: Int) {
  var rng = random.new(seed)
  scene = scenes.random_scene(edit rng)
  corners = scenes.random_corners(edit rng)
  places = scene.lattice.sites(scenes.reach).map(site => model.place_in_polygon(site.spot, corners))
  expect scene.polygon(corners).count(scene.grid()) == Counts {
    interior: places.count(place => place is :inside),
    border: places.count(place => place is :on_border),
  }
}

test "a huge triangle obeys Pick's theorem" (a: i32, b: i32, c: i32, d: i32, shift: i32) {
  twice_area = (i128(a) * d - i128(b) * c).abs()
  if twice_area == 0 { return }
  x = Int(shift) * 1_000_000_007
  triangle = Shape.polygon([Point(x, -x), Point(x + a, b - x), Point(x + c, d - x)])
  counts = triangle.count(Grid.integers())
  expect counts.border == Int(a).gcd(b) + Int(c).gcd(d) + (Int(a) - c).gcd(Int(b) - d)
  expect i128(counts.interior) * 2 + counts.border - 2 == twice_area
}

test "the largest count is given, and one more is an overflow" {
  rows = Int.max_value() / 7
  expect box(-1, -1, 7, rows).count(Grid.integers()).interior == Int.max_value()
  expect box(-1, -1, 8, 1 << 60).count(Grid.integers()) fails :too_many_points
}

test "a shape may reach the last row and column, but no further" {
  (low, high) = (Int.min_value(), Int.max_value())
  expect box(high - 2, high - 2, high, high).count(Grid.integers())
    == Counts { interior: 1, border: 8 }
  expect box(low, low, low + 2, low + 2).count(Grid.integers()) == Counts { interior: 1, border: 8 }
  expect box(high - 2, 0, high, 2).count(Grid.square(Fraction(1), Point(-1, 0))) fails :too_far
  expect box(0, low, 2, low + 2).count(Grid.square(Fraction(1), Point(0, 1))) fails :too_far
}

test "each part of a polygon has the points that testing each one finds" (seed: Int) {
  var rng = random.new(seed)
  scene = scenes.random_scene(edit rng)
  corners = scenes.random_corners(edit rng)
  sites = scene.lattice.sites(scenes.reach)
  for part in Part.all {
    scenes.expect_same_points(scene.polygon(corners).points(scene.grid(), part), sites, spot => {
      scenes.is_in_part(
        part,
        model.place_in_polygon(spot, corners),
        model.nudge_is_in_polygon(spot, corners),
      )
    })
  }
}

test "a half-open box keeps its left and bottom edges, whichever way the grid's steps go" {
  grid = Grid(Point(0, 0), Point(each(1, -1), 0), Point(each(0, 5), each(1, -1)))
  set = box(0, 0, 2, 2).points(grid, :half_open)
  var places = List<Text>()
  for row in -3..=3 {
    for run in set.runs_in_row(row) {
      for column in run.first_column..=run.last_column {
        places.push("{grid.locate(GridPoint { column, row })}")
      }
    }
  }

  expect places.sorted() == ["(0, 0)", "(0, 1)", "(1, 0)", "(1, 1)"]
}

// Jittering a mesh of squares gives triangles that tile the same box, and share edges and corners.
test "half-open polygons that tile a box claim each of its points once" (seed: Int) {
  var rng = random.new(seed), mesh = List<model.Spot>()
  scene = scenes.random_scene(edit rng)
  for at in 0..16 {
    (across, up) = (at % 4, at / 4)
    x = 6 * across - 9 + if across is 1 | 2 { rng.below(3) - 1 } else { 0 }
    y = 6 * up - 9 + if up is 1 | 2 { rng.below(3) - 1 } else { 0 }
    mesh.push(model.Spot { x, y })
  }

  tiles = [0, 1, 2, 4, 5, 6, 8, 9, 10]
    .flat_map(at => [[at, at + 1, at + 5], [at, at + 4, at + 5]])
    .map(tile => scene.polygon(tile.map(at => mesh[at])).points(scene.grid(), :half_open))
  for site in scene.lattice.sites(scenes.reach) {
    claims = tiles.count(tile => tile.has(GridPoint { column: site.column, row: site.row }))
    expect claims == Int(site.spot.x < 9 and site.spot.y < 9)
  }
}

// A line between two corners makes three outlines, and the largest is the other two put together.
test "half-open neighbors in map coordinates share out their points" (seed: Int) {
  var rng = random.new(seed)
  survey = random_survey(edit rng, most_corners: 12, radius_bits: 8) else return
  corners = survey.corners
  if corners.size < 4 { return }
  split = rng.between(2, corners.size - 2)
  shapes = [copy corners, copy corners[..=split], corners[split..].list() + [corners[0]]].map(
    outline => Shape.polygon(outline)
  ) catch _ {
    return
  }

  [mine, yours, both] = shapes
      .map(shape => shape.points(survey.grid, :half_open))
      .sorted_by(set => set.count)
    else panic("there are three")
  expect mine.count + yours.count == both.count
  for run in mine.runs() {
    expect yours.runs_in_row(run.row)
      .all(other => other.last_column < run.first_column or run.last_column < other.first_column)
  }
}

test "a run can end in the last column" {
  last = Int.max_value()
  set = box(last - 2, last - 2, last, last).points(Grid.integers(), :closed)
  expect set.runs_in_row(last) == [Run { row: last, first_column: last - 2, last_column: last }]
  expect set.iter().last() == GridPoint { column: last, row: last }
}

test "a position in a huge box is found by division" (position: Int) {
  width = 3_000_000_019
  set = box(0, 0, width, 3_000_000_000).points(Grid.integers(), :half_open)
  if not (0 <= position < set.count) {
    expect set.point_at(position) is none
    return
  }

  point = GridPoint { column: position % width, row: position / width }
  expect set.point_at(position) == point and set.position_of(point) == position
}

// Its long edges pass through every row that an Int can name, and never reach a point in between.
test "a sliver that spans all the rows is indexed and listed" {
  (low, high) = (Int.min_value(), Int.max_value())
  sliver = Shape.polygon([Point(0, low), Point(1, high), Point(1, 0, 3)])
  set = sliver.points(Grid.integers(), :closed)
  expect set.count == 2 and set.point_at(0) == GridPoint { column: 0, row: low }
  expect set.point_at(1) == GridPoint { column: 1, row: high }
  expect set.position_of(GridPoint { column: 1, row: high }) == 1
  expect set.runs().map(run => run.row) == [low, high]
}

test "every outline of up to five corners on a small board is accepted just if it's simple" {
  size = each(3, 4, 5)
  for code in 0..9.pow(size) {
    corners = List.filled_by(size, at => model.Spot {
      x: code / 9.pow(at) % 3,
      y: code / 9.pow(at) / 3 % 3,
    })

    distinct = List.filled_by(size, at => at).filter(at => corners[at] != corners[(at + 1) % size])
    outline = distinct.map(at => corners[at])

    // Thirds have to be rounded, so they're checked by other code than whole numbers are.
    _ = Shape.polygon(
      corners.map(spot => Point(Int(spot.x), Int(spot.y), 1 + code % 2 * 2))
    ) catch refusal {
      match refusal {
        :too_few_corners => expect outline.size < 3
        :edges_meet(first, second) =>
          expect model.edges_meet(outline, try distinct.find(first), try distinct.find(second))
      }

      continue
    }

    expect model.is_simple(outline)
  }
}

test "row order goes down the page if the row step does" {
  grid = Grid(Point(0, 0), Point(1, 0), Point(0, -1))
  (triangle, tip) = (polygon([(0, 0), (4, 0), (0, 4)]), GridPoint { column: 0, row: -4 })
  expect triangle.count(grid) == Counts { interior: 3, border: 12 }

  closed = triangle.points(grid, :closed)
  expect closed.point_at(0) == tip and grid.locate(tip) == Point(0, 4)
  expect closed.point_at(14) == GridPoint { column: 4, row: 0 } and closed.count_before(0) == 10

  half_open = triangle.points(grid, :half_open)
  expect half_open.count == 10 and half_open.point_at(0) == GridPoint { column: 0, row: -3 }
  expect half_open.position_of(tip) is none
}
