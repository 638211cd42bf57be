// Worked examples of sorting points into parcels.

import gridpoints { Fraction, Grid, GridPoint, Point, Shape, Shares }
import ./shapes { box, disk }

fn west() -> Shape { box(0, 0, 10, 10) }
fn east() -> Shape { box(10, 0, 20, 10) }

// The text has columns and rows, as in "15,5 0,0".
fn grid_points(text: Str) -> List<GridPoint> {
  text.words().map(word => {
    [column, row] = word.split(',').filter_map(part => part.to_int()) else panic("it's a pair")
    GridPoint { column, row }
  })
}

fn sort(parcels: [Shape], points: Str, grid: Grid = Grid.integers()) -> Shares {
  Shares.of(grid, parcels, grid_points(points))
}

fn shares(claimed: [Str], unclaimed: Str = "") -> Shares {
  Shares { claimed: claimed.map(grid_points), unclaimed: grid_points(unclaimed) }
}

test "two parcels get their own points, in the order given and with repeats" {
  expect sort([west(), east()], "15,5 5,5 10,5 25,5 0,0 5,5")
    == shares(["5,5 0,0 5,5", "15,5 10,5"], unclaimed: "25,5")
}

test "a point of the outer fence goes to the parcel that has it on its border" {
  expect sort([west(), east()], "5,10 20,5 0,10 20,10 20,11")
    == shares(["5,10 0,10", "20,5 20,10"], unclaimed: "20,11")
}

test "a short neighbor takes only the stretch of fence that it shares" {
  points = "10,1 10,5 10,9 15,7"
  expect sort([west(), box(10, 3, 20, 7)], points) == shares(["10,1 10,9", "10,5 15,7"])
  expect sort([west()], points) == shares(["10,1 10,5 10,9"], unclaimed: "15,7")
}

test "a yard's edges go to the field around it, unless the yard is a parcel that keeps them" {
  (yard, points) = (box(3, 3, 6, 7), "3,5 4,5 6,5")
  expect sort([west().without([yard])], points) == shares(["3,5 6,5"], unclaimed: "4,5")
  expect sort([west().without([yard]), yard], points) == shares(["6,5", "3,5 4,5"])
}

test "a disk and a box that overlap both claim the points that they have in common" {
  expect sort([disk(0, 0, 5), west()], "1,1 -5,0 4,-3 3,4 -4,-4")
    == shares(["1,1 -5,0 4,-3", "1,1 3,4"], unclaimed: "-4,-4")
}

test "points are sorted into parcels on a skewed grid" {
  grid = Grid(Point(5, 0, 10), Point(3, 0), Point(15, 26, 10))
  parcels = [box(0, 0, 125, 156, 10), box(125, 0, 305, 156, 10)]
  expect sort(parcels, "3,2 5,6 0,6 9,2 10,2 2,2", grid)
    == shares(["0,6 2,2", "3,2 5,6 9,2"], unclaimed: "10,2")

  // This is the top of the edge that they share.
  expect sort(parcels, "1,6", grid) == shares(["1,6", ""])
}

test "where a shared edge meets the outer fence, only the first parcel claims the point" {
  expect sort([west(), east()], "10,10 10,0 10,10") == shares(["10,10 10,10", "10,0"])
  expect sort([east(), west()], "10,10 10,0") == shares(["10,10 10,0", ""])
  expect sort([west(), box(0, 10, 10, 20)], "10,10") == shares(["10,10", ""])
  expect sort([west(), box(10, 3, 20, 7)], "10,3 10,7") == shares(["10,7", "10,3"])

  yard = box(3, 7, 6, 10)
  expect sort([west().without([yard]), yard], "3,10 4,10 6,10") == shares(["3,10 6,10", "4,10"])
}

test "three neighbors around a corner of the outer fence claim it once" {
  north = box(0, 10, 10, 20)
  expect sort([east(), north, west()], "10,10") == shares(["10,10", "", ""])
}

test "of the parcels that only touch at a point of the outer fence, the first claims it" {
  (south_east, points) = (box(10, -10, 20, 0), "10,0 10,5 15,0")
  expect sort([west(), south_east], points) == shares(["10,0 10,5", "15,0"])
  expect sort([south_east, west()], points) == shares(["10,0 15,0", "10,5"])

  tips = [(0, 4), (6, 10)].map(((left, right)) => {
    Shape.polygon([Point(left, 0), Point(right, 0), Point(5, 5)])
  })

  expect sort(each(tips, tips.reversed()), "5,5") == shares(["5,5", ""])
  expect sort([disk(10, 10, 0), west(), east(), disk(10, 8, 2)], "10,10")
    == shares(["10,10", "", "", ""])
}

test "parcels that overlap each keep their half-open points, but only the first its fence" {
  expect sort([west(), west()], "5,5 5,10") == shares(["5,5 5,10", "5,5"])
}

test "a point in a half-open part never goes to an earlier parcel's fence" {
  expect sort([east(), west()], "10,10 10,5") == shares(["10,10 10,5", ""])
  expect sort([west(), east()], "10,10 10,5") == shares(["10,10", "10,5"])
  expect sort([west(), disk(5, 15, 5)], "5,10") == shares(["", "5,10"])
}

test "the README's dead trees go to the parcels that it shows" {
  expect sort([west(), east()], "5,10 10,5 20,5 25,5")
    == shares(["5,10", "10,5 20,5"], unclaimed: "25,5")
}

test "there may be no parcels, or no points to sort" {
  expect sort([], "1,1 0,0") == shares([], unclaimed: "1,1 0,0")
  expect sort([west(), east()], "") == shares(["", ""])
  expect sort([], "") == shares([])
}

const far_points = "1000000000,1000000000 1000000001,0"

test "a parcel of 10^18 points claims its far corner, and no point beyond" {
  side = 10.pow(9)
  expect sort([box(0, 0, side, side)], far_points)
    == shares(["1000000000,1000000000"], unclaimed: "1000000001,0")
}

test "points may be in the first and last rows and columns" {
  (low, high) = (Int.min_value(), Int.max_value())
  parcels = [
    box(low, low, low + 1, low + 1),
    box(high - 1, high - 1, high, high),
    west(),
    disk(0, 0, 5),
  ]
  expect sort(parcels, "{high},{high} {low},{low} {low},1 {high},1 1,{low} 1,{high}") == shares(
    ["{low},{low}", "{high},{high}", "", ""],
    unclaimed: "{low},1 {high},1 1,{low} 1,{high}",
  )
}

test "a parcel that's too large overflows, whatever the points" {
  side = 10.pow(10)
  expect sort([box(0, 0, side, side)], each(far_points, "")) fails :too_many_points
}

test "a parcel overflows by its closed part, even if its half-open one fits" {
  tall = box(0, 0, 7, 1 << 60)
  expect tall.points(Grid.integers(), :half_open).count == 7 << 60
  expect sort([west(), tall], each("1,1", "")) fails :too_many_points
}

test "the first parcel that overflows is the one that's reported" {
  (large, far) = (box(0, 0, 7, 1 << 60), disk(Int.max_value(), 0, 1))
  expect sort([west(), large, far], "1,1") fails :too_many_points
  expect sort([west(), far, large], "1,1") fails :too_far
}

test "a parcel with no ground claims nothing, and a lone point only what no other keeps" {
  (covered, dot) = (west().without([box(-1, -1, 11, 11)]), disk(5, 5, 0))
  notched = west().without([box(0, 0, 4, 4), box(4, 0, 7, 2)])
  points = "5,5 4,1 2,0 4,2 10,10"
  expect sort([covered, dot, notched], points)
    == shares(["", "", "5,5 4,2 10,10"], unclaimed: "4,1 2,0")
  expect sort([covered, dot], points) == shares(["", "5,5"], unclaimed: "4,1 2,0 4,2 10,10")
}
