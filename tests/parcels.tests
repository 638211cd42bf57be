// Worked examples of sorting points into parcels.

import gridpoints { Fraction, Grid, GridPoint, Point, Shape, Shares }

fn box(left: Int, bottom: Int, right: Int, top: Int, denominator: Int = 1) -> Shape {
  corners = [(left, bottom), (right, bottom), (right, top), (left, top)]
  Shape.polygon(corners.map(((x, y)) => Point(x, y, denominator)))
}

fn disk(x: Int, y: Int, radius: Int) -> Shape { Shape.disk(Point(x, y), Fraction(radius)) }
fn west() -> Shape { box(0, 0, 10, 10) }
fn east() -> Shape { box(10, 0, 20, 10) }

// The text has columns and rows, as in "15,5 0,0".
fn grid_points(text: Str) -> List<GridPoint> {
  text.words().map(word => {
    [column, row] = word.split(',').filter_map(part => part.to_int()) else panic("it's a pair")
    GridPoint { column, row }
  })
}

fn sort(parcels: [Shape], points: Str, grid: Grid = Grid.integers()) -> Shares {
  Shares.of(grid, parcels, grid_points(points))
}

fn shares(claimed: [Str], unclaimed: Str = "") -> Shares {
  Shares { claimed: claimed.map(grid_points), unclaimed: grid_points(unclaimed) }
}

test "two parcels" {
  expect sort([west(), east()], "15,5 5,5 10,5 25,5 0,0 5,5")
    == shares(["5,5 0,0 5,5", "15,5 10,5"], unclaimed: "25,5")
}

test "empty lists" {
  expect sort([], "1,1 0,0") == shares([], unclaimed: "1,1 0,0")
  expect sort([west(), east()], "") == shares(["", ""])
  expect sort([], "") == shares([])
}

const far_points = "1000000000,1000000000 1000000001,0"

test "a parcel that's too large overflows, whatever the points" {
  side = 10.pow(10)
  expect sort([box(0, 0, side, side)], each(far_points, "")) fails :too_many_points
}

test "a parcel overflows by its closed part, even if its half-open one fits" {
  tall = box(0, 0, 7, 1 << 60)
  expect tall.points(Grid.integers(), :half_open).count == 7 << 60
  expect sort([west(), tall], each("1,1", "")) fails :too_many_points
}

test "the first parcel that overflows is the one that's reported" {
  (large, far) = (box(0, 0, 7, 1 << 60), disk(Int.max_value(), 0, 1))
  expect sort([west(), large, far], "1,1") fails :too_many_points
  expect sort([west(), far, large], "1,1") fails :too_far
}
