// Worked examples of cut-outs, and where what's left overflows.

import gridpoints { BadCutOut, Counts, Fraction, Grid, GridPoint, Part, Point, Shape }
import ./shapes { box, disk }

fn field() -> Shape { box(0, 0, 10, 10) }

// The text has the corners, as in "0,0 2.5,0 0,1/3".
fn parsed_polygon(corners: Str) -> Shape {
  Shape.polygon(corners.words().map(corner => {
    (x, y) = corner.cut(',')
    Point { x: number(x), y: number(y else panic("a corner has a comma")) }
  }))
}

fn number(text: Str) -> Fraction { Fraction.parse(text) else panic("it's a number") }

// Returns the counts of the interior, the border and the half-open part.
fn counts(shape: Shape, grid: Grid = Grid.integers()) -> (Int, Int, Int) {
  Counts { interior, border } = shape.count(grid)
  expect shape.points(grid, :interior).count == interior
  expect shape.points(grid, :border).count == border
  expect shape.points(grid, :closed).count == interior + border
  (interior, border, shape.points(grid, :half_open).count)
}

fn runs(shape: Shape, part: Part, row: Int, grid: Grid = Grid.integers()) -> List<(Int, Int)> {
  shape.points(grid, part).runs_in_row(row).map(run => (run.first_column, run.last_column))
}

fn parts_with(shape: Shape, column: Int, row: Int) -> List<Part> {
  Part.all.filter(part => shape.points(Grid.integers(), part).has(GridPoint { column, row }))
}

test "a yard's edges become border, and its inside is lost" {
  left = field().without([box(3, 3, 6, 7)])
  expect counts(left) == (61, 54, 88)
  expect runs(left, :interior, 5) == [(1, 2), (7, 9)]
  expect runs(left, :closed, 5) == [(0, 3), (6, 10)]
  expect runs(left, :half_open, 5) == [(0, 2), (6, 9)]
  (set, point) = (left.points(Grid.integers(), :half_open), GridPoint { column: 6, row: 3 })
  expect set.point_at(33) == point and set.position_of(point) == 33
}

test "a seam between two yards, and the fence that they cover, are in no part" {
  left = field().without([box(0, 0, 4, 4), box(4, 0, 7, 2)])
  expect counts(left) == (59, 40, 78)
  for (column, row) in [(0, 0), (2, 0), (4, 0), (4, 1)] {
    expect parts_with(left, column, row) == []
  }

  for (column, row) in [(4, 2), (7, 0), (0, 4)] {
    expect parts_with(left, column, row) == [:border, :closed, :half_open]
  }
}

test "crossing roads leave the same points, in any order and however long they are" {
  far = "1" + "0".repeat(30)
  (up, across) = (parsed_polygon("4,-{far} 6,-{far} 6,{far} 4,{far}"), box(-5, 4, 15, 6))
  left = each(
    field().without([up, across]),
    field().without([across, up]),
    field().without([up]).without([across]),
  )

  expect counts(left) == (36, 64, 64)
  for part in Part.all { expect runs(left, part, 5) == [] }
  expect runs(left, :border, 6) == [(0, 4), (6, 10)]
  expect runs(left, :half_open, 6) == [(0, 3), (6, 9)]
}

test "what's left keeps the right half of a pond's bank by the half-open rule" {
  left = field().without([disk(5, 5, 2)])
  expect counts(left) == (68, 44, 89)
  expect parts_with(left, 7, 5).has(:half_open) and parts_with(left, 5, 7).has(:half_open)
  expect not parts_with(left, 3, 5).has(:half_open) and not parts_with(left, 5, 3).has(:half_open)

  ring = disk(0, 0, 5).without([disk(0, 0, 3)])
  expect counts(ring) == (40, 16, 48) and runs(ring, :half_open, 0) == [(-5, -4), (3, 4)]
}

test "the README's field, with a pond and a road, has the counts that it shows" {
  grid = Grid(origin: Point(0, 0), column_step: Point(3, 0), row_step: Point(15, 26, 10))
  whole = parsed_polygon("0,0 600,0 500,400 50,350")
  left = whole.without([disk(400, 300, 45), parsed_polygon("-50,100 700,250 700,258 -50,108")])
  expect left.count(grid).interior == 23_858 and whole.count(grid).interior == 25_220
}

test "a road, a yard and a pond are cut out on a skewed grid" {
  grid = Grid(Point(5, 0, 10), Point(3, 0), Point(15, 26, 10))
  left = parsed_polygon("0,0 60.5,0 50,40 5,35").without([
    parsed_polygon("-5,10 70,25 70,28.5 -5,13.5"),
    parsed_polygon("20,0 32,0 32,15.6 20,15.6"),
    Shape.disk(Point(40, 30), Fraction(9, 2)),
  ])

  expect counts(left, grid) == (185, 27, 208)
  expect runs(left, :interior, 6, grid) == [(-2, -2), (8, 15)]
  expect runs(left, :border, 6, grid) == [(5, 7)]
  point = try left.points(grid, :half_open).point_at(100)
  expect point == GridPoint { column: 15, row: 6 } and grid.locate(point) == Point(545, 156, 10)
}

test "a thin frame is counted even if its box has too many points" {
  side = 10.pow(10)
  expect box(0, 0, side, side).count(Grid.integers()) fails :too_many_points
  frame = box(0, 0, side, side).without([box(1, 1, side - 1, side - 1)])
  expect counts(frame) == (0, 79_999_999_992, 39_999_999_996)
  expect frame.points(Grid.integers(), :half_open).point_at(10_000_000_001)
    == GridPoint { column: 9_999_999_999, row: 1 }
}

test "cut-outs that cover a shape leave nothing, and those that miss it leave everything" {
  nothing = field().without(each([box(0, 0, 5, 10), box(5, 0, 10, 10)].list(), [disk(5, 5, 100)]))
  expect counts(nothing) == (0, 0, 0)
  for part in Part.all {
    expect nothing.points(Grid.integers(), part).runs().list() == []
  }

  expect counts(field().without([box(10, 0, 20, 10), disk(50, 50, 3)])) == (81, 40, 100)
}

test "a refused cut names the circle that meets an outline, or the cut-out that has cut-outs" {
  expect field().without([box(20, 20, 21, 21), disk(5, 5, 5)]) fails :circle_meets(
    :shape,
    :cut_out(1),
  )
  expect field().without([field().without([box(3, 3, 6, 7)])]) fails :has_cut_outs(0)
  expect "{BadCutOut.circle_meets(:shape, :cut_out(1))}"
    == "the shape and cut-out 1 cross or touch, and one is a disk"
  expect "{BadCutOut.has_cut_outs(0)}" == "cut-out 0 has cut-outs of its own"
}

test "a second cut is refused as one long list would be" {
  left = field().without([box(1, 1, 2, 2), box(20, 20, 21, 21)])
  expect left.without([disk(5, 5, 1), disk(22, 21, 1)]) fails :circle_meets(
    :cut_out(1),
    :cut_out(3),
  )
  expect left.without([disk(5, 5, 5), left]) fails :has_cut_outs(3)
}

test "a cut-out that missed is still in a later refusal" {
  left = field().without([box(3, 3, 6, 7), box(100, 100, 110, 110)])
  expect left.without([disk(100, 105, 2)]) fails :circle_meets(:cut_out(1), :cut_out(2))
}

test "an empty list changes nothing, so the result can still be cut out" {
  expect counts(field().without([box(3, 3, 6, 7).without([])]).without([])) == (61, 54, 88)
}

test "a disk of radius 0 is a point of border, whether it's cut out or cut from" {
  pricked = field().without([disk(5, 5, 0)])
  expect counts(pricked) == (80, 41, 100)
  expect parts_with(pricked, 5, 5) == [:border, :closed, :half_open]
  expect counts(disk(5, 5, 0).without([box(6, 6, 7, 7), disk(0, 0, 1)])) == (0, 1, 0)
  expect counts(disk(5, 5, 0).without([each(field(), disk(5, 5, 1))])) == (0, 0, 0)
  expect disk(5, 5, 0).without([each(box(5, 0, 7, 7), disk(5, 5, 0))]) fails :circle_meets(
    :shape,
    :cut_out(0),
  )
}

test "a shape may reach beyond the last row, if what's left doesn't" {
  far = "1" + "0".repeat(30)
  strip = parsed_polygon("0,0 10,0 10,{far} 0,{far}")
  expect counts(strip.without([parsed_polygon("0,10 10,10 10,{far} 0,{far}")])) == (81, 40, 100)
  expect strip.without([field()]).count(Grid.integers()) fails :too_far
  expect strip.without([field()]).points(Grid.integers(), each(Part.all)) fails :too_far
}

test "what's left may have the largest count, but no more" {
  (rows, grid) = (1 << 60, Grid.integers())
  large = box(-1, -1, 8, rows)
  expect large.without([disk(3, 3, 0)]).count(grid).interior == Int.max_value()
  expect large.without([disk(3, 3, 0)]).points(grid, :interior).count == Int.max_value()
  missed = large.without([disk(30, 3, 0)])
  expect missed.count(grid) fails :too_many_points
  expect missed.points(grid, :interior) fails :too_many_points
  expect missed.points(grid, :border).count == 2 * rows + 20
}

test "a disk that overflows alone does so only if its circle borders what's left" {
  set_time_limit(120s)
  (radius, grid) = (1_800_000_000, Grid.integers())
  huge = disk(0, 0, radius)
  around = box(-radius - 1, -radius - 1, radius + 1, radius + 1)
  for left in [huge.without([disk(0, 0, radius - 1)]), around.without([huge])] {
    expect left.count(grid) fails :too_many_points
    for part in Part.all { expect left.points(grid, part) fails :too_many_points }
  }

  beside = disk(2 * radius, 0, radius)
  expect counts(field().without([beside])) == (81, 40, 100)
  expect counts(huge.without([around])) == (0, 0, 0)
  expect counts(field().without([huge])) == (0, 0, 0)
}

// Both ponds fit an Int, and the box has twice as many points as would.
test "ponds may have more points between them than an Int holds" {
  (radius, grid) = (1_500_000_000, Grid.integers())
  ponds = [disk(-radius - 1, 0, radius), disk(radius + 1, 0, radius)]
  set = box(-2 * radius - 2, -radius - 1, 2 * radius + 2, radius + 1)
    .without(ponds)
    .points(grid, :half_open)
  expect set.count
    == i128(4 * radius + 4) * (2 * radius + 2) - i128(2) * ponds[0].points(grid, :half_open).count
  for position in [0, set.count / 3, set.count - 1] {
    expect set.position_of(try set.point_at(position)) == position
  }
}

test "cut-outs that lie under a pond change nothing, but the same pond twice is refused" {
  pond = disk(5, 5, 3)
  left = field().without(each([pond].list(), [pond, disk(5, 5, 1), box(8, 6, 12, 7, 2)]))
  expect counts(left) == (52, 44, 73) and runs(left, :half_open, 5) == [(0, 1), (8, 9)]
  expect field().without([pond, pond]) fails :circle_meets(:cut_out(0), :cut_out(1))
}

test "a ring that's far from the origin has the points of one that's near it" {
  far = 1 << 40
  ring = disk(far, -far, 5).without([disk(far, -far, 3)])
  expect counts(ring) == (40, 16, 48)
  set = ring.points(Grid.integers(), :half_open)
  expect set.point_at(0) == GridPoint { column: far, row: -far - 5 }
  expect set.point_at(47) == GridPoint { column: far + 2, row: -far + 4 }
}
