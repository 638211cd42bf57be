import ./fraction { Fraction }
import ./plane { Point }

fn polygon(corners: [(Int, Int)]) -> Shape { Shape.polygon(corners.map(((x, y)) => Point(x, y))) }

fn box(left: Int, bottom: Int, right: Int, top: Int) -> Shape {
  polygon([(left, bottom), (right, bottom), (right, top), (left, top)])
}

// Returns the columns and rows of all the points that are on an edge of both, in row order.
fn shared_by(first: Shape, second: Shape, grid: Grid = Grid.integers()) -> List<(Int, Int)> {
  borders = [first, second].map(shape => shape.points(grid, :border).iter().list())
  found = on_shared_edges(grid, [first, second], borders)
  expect found[0] == found[1]
  borders[0].filter(point => found[0].has(point)).map(point => (point.column, point.row))
}

test "a shared stretch has both its ends, even if it's only part of an edge" {
  expect shared_by(box(0, 0, 4, 9), box(4, 3, 8, 5)) == [(4, 3), (4, 4), (4, 5)]
  expect shared_by(box(0, 0, 4, 4), box(3, 4, 8, 5)) == [(3, 4), (4, 4)]
}

test "corners may be repeated, lie on a straight stretch or go clockwise" {
  below = polygon([(0, 0), (6, 0), (6, 3), (6, 3), (2, 1), (0, 0)])
  expect shared_by(below, polygon([(0, 0), (0, 4), (8, 4)])) == [(0, 0), (2, 1), (4, 2), (6, 3)]
}

test "a mirrored grid finds the same places" {
  swapped = Grid(Point(0, 0), Point(0, 1), Point(1, 0))
  expect shared_by(box(0, 0, 4, 9), box(4, 3, 8, 5), swapped) == [(3, 4), (4, 4), (5, 4)]
}

test "what's left shares the edges that a cut-out gave it, and not the fence that it lost" {
  yard = box(1, 3, 3, 4)
  expect shared_by(box(0, 0, 4, 4).without([yard]), yard)
    == [(1, 3), (2, 3), (3, 3), (1, 4), (3, 4)]
}

test "shapes that touch at a point or overlap share no edge" {
  other = each(box(4, 4, 8, 8), Shape.disk(Point(6, 2), Fraction(2)), box(2, 0, 4, 4))
  expect shared_by(box(0, 0, 4, 4), other) == []
}
