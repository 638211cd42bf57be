// Listings of sets that have few points for their rows and edges.

import gridpoints { Grid, Part, Point, Run, Shape }

test "a listing gets past a trillion empty rows" {
  far = 10.pow(12)
  sliver = Shape.polygon([Point(0, 0), Point(1, far), Point(1, far + 1)])
  points = sliver.points(Grid.integers(), each(Part.closed, :border)).iter()
  expect points.map(point => (point.column, point.row)) == [(0, 0), (1, far), (1, far + 1)]
}

test "a listing of a huge border starts at once" {
  side = 10.pow(9)
  box = Shape.polygon([Point(0, 0), Point(side, 0), Point(side, side), Point(0, side)])
  border = box.points(Grid.integers(), :border)
  var runs = border.runs()
  for (row, first_column, last_column) in [(0, 0, side), (1, 0, 0), (1, side, side)] {
    expect runs.next() == Run { row, first_column, last_column }
  }
}
