import random { Rng }
import /tests/surveys { random_survey }
import ../fraction { Fraction }
import ../plane { Point }

fn lazy_points(polygon: Polygon, grid: Grid, part: Part) -> PointSet {
  PointSet.of_sum(Sum { stairs: stairs_along(polygon, grid, part, all_edges(polygon)) })
}

fn expect_same_answers(edit rng: Rng, fast: PointSet, plain: PointSet) {
  runs = plain.runs().list()
  expect fast.count == plain.count and fast.runs().list() == runs
  for _ in 0..10 {
    position = rng.between(-1, plain.count)
    expect fast.point_at(position) == plain.point_at(position)
    run = rng.choice(runs) else return
    row = run.row + rng.between(-1, 1)
    expect fast.runs_in_row(row) == plain.runs_in_row(row)
    expect fast.count_before(row) == plain.count_before(row)
    for column in [run.first_column - 1, run.first_column, run.last_column, run.last_column + 1] {
      point = GridPoint { column, row }
      expect fast.position_of(point) == plain.position_of(point)
      expect fast.has(point) == plain.has(point)
    }
  }
}

test "a table gives the answers that exact stairs do" (seed: Int) {
  var rng = random.new(seed)
  survey = random_survey(edit rng, most_corners: 40, radius_bits: 8) else return
  polygon = Polygon(survey.corners) catch _ { return }
  part = try rng.choice(Part.all)
  plain = lazy_points(polygon, survey.grid, part)
  expect_same_answers(edit rng, polygon_points(polygon, survey.grid, part), plain)
}

// The columns are packed closely enough to be on either side of 2^16, and the rows of 1,024.
test "a wide or tall table, in any number of strips, gives the answers of exact stairs" (
  seed: Int,
) {
  var rng = random.new(seed)
  corners = List.filled_by(12, at => {
    height = 100_001 * (if at < 6 { at } else { 11 - at }) + rng.below(50_000)
    Point(if at < 6 { rng.below(240_000) } else { 250_000 + rng.below(250_000) }, height, 1_000)
  })

  row_step = Point(rng.below(9), if rng.chance(0.1) { 450 } else { 9_000 }, 1_000)
  grid = Grid(Point(1, 1, 7), Point(rng.between(1, 12), 0, 1_000), row_step)
  polygon = Polygon(corners)
  spots = try polygon.spots()
  placing = try Placing.of(spots, try grid.frame)
  var tracks = try Tracks.of(spots, placing)
  unclear = EdgeSums.of(spots, placing, grid.is_mirrored).unclear
  tracks.replace(unclear, stairs_along(polygon, grid, :closed, unclear))
  table = PointSet.of_table(RunTable.in_strips(tracks, rng.between(1, 16)))
  expect_same_answers(edit rng, table, lazy_points(polygon, grid, :closed))
}

test "a table has nothing in the furthest rows and columns" {
  set = polygon_points(Polygon([Point(-3, -3), Point(5, 0), Point(0, 5)]), Grid.integers(), :closed)
  far = each(Int.min_value(), Int.max_value())
  expect set.layout is :table(_) and set.runs_in_row(far) == []
  expect set.count_before(far) == if far < 0 { 0 } else { set.count }
  expect not set.has(GridPoint { column: far, row: each(0, far) })
}

test "a comb with hundreds of edges that start in one row is put in order" {
  var corners = [Point(1_000, -1), Point(0, -1)].list(), rng = random.new(1)
  for tooth in 0..200 {
    corners.extend([Point(5 * tooth, 20 + tooth % 7), Point(15 * tooth + 7, 1, 3)])
  }

  (polygon, grid) = (Polygon(corners), Grid.square(Fraction(1), Point(1, 1, each(1, 11))))
  set = polygon_points(polygon, grid, :half_open)
  expect set.layout is :table(_)
  expect_same_answers(edit rng, set, lazy_points(polygon, grid, :half_open))
}

// The time and the memory for a table are bounded by the number of edges.
test "a table is made just when it's little work for each edge" {
  for bits in 2..=40 {
    size = 1 << bits
    loose = Polygon([Point(1, 1, 3), Point(29, 2, 3), Point(2, 3 * size + 1, 3)])
    is_table = polygon_points(loose, Grid.integers(), :closed).layout is :table(_)
    expect is_table == (size <= 512)
  }
}

// An exact track only covers a row or so when its stair has a large divisor.
test "exact tracks count toward the work that a table may take" {
  (odd, rows) = (999_999_937, each(20, 500))
  corners = [Point(0, 0), Point(9, 0), Point(1, rows * odd + 1, odd)]
  is_table = polygon_points(Polygon(corners), Grid.integers(), :closed).layout is :table(_)
  expect is_table == (rows == 20)
}

// Each long edge starts at a point, and passes as close as its divisor allows to the left of
// others.
test "exact tracks don't drift over a column, whatever their divisor" (seed: Int) {
  var rng = random.new(seed)
  bottom = 3 + rng.below(1 << rng.between(4, 40))
  (rows, lean) = (rng.between(2, 400), rng.between(-3, 3))
  top = Point(rows * (lean * bottom - 1), rows * bottom, bottom)
  var corners = [Point(0, 0), top, Point(-2_000, rows)].list()
  for step in 1..20 { corners.push(Point(-40_000, rows * (20 - step), 20)) }
  polygon = Polygon(corners)
  part = try rng.choice([Part.interior, :closed, :half_open])
  plain = lazy_points(polygon, Grid.integers(), part)
  expect_same_answers(edit rng, polygon_points(polygon, Grid.integers(), part), plain)
}

// A table of it would take 400 MB for its rows, beside 70 MB for its runs.
test "a strip with millions of rows gets no table, however short its edges are" {
  (bends, rows_per_edge) = (60_000, 300)
  side = List.filled_by(bends + 1, at => (1 + at % 2, 3 * rows_per_edge * at + 1))
  strip = Polygon(
    side.map(((x, y)) => Point(x + 30, y, 3)) + side.reversed().map(((x, y)) => Point(x, y, 3))
  )

  set = polygon_points(strip, Grid.integers(), :closed)
  is_table = set.layout is :table(_)
  expect set.count == 10 * bends * rows_per_edge and not is_table
}
