import random
import /tests/surveys { random_survey }
import ../plane { Point }

test "floats give the counts that exact stairs do" (seed: Int) {
  var rng = random.new(seed)
  for _ in 0..5 {
    survey = random_survey(edit rng, most_corners: 40, radius_bits: 18) else continue
    polygon = Polygon(survey.corners) catch _ { continue }
    expect count_polygon(polygon, survey.grid)
      == count_edges(polygon, survey.grid, all_edges(polygon), 0).checked()
  }
}

// Its ends are between rows, and all that's close is the one point in its middle.
test "a point on a long edge, or a billionth from it, is noticed" (width: u16, height: u16) {
  (x, y) = (Int(width) * 400_000_007 + 1, Int(height) * 200_000_011 + 1)
  (hair, far) = (each(-1, 0, 1), each(0, 5_400_000_000_000_000))
  corners = [(hair - x, -y), (hair + x, y), (-x - 7, y + 3)]
  polygon = Polygon(corners.map(((east, north)) => Point(far + east, far + north, 1_000_000_000)))
  expect count_polygon(polygon, Grid.integers())
    == count_edges(polygon, Grid.integers(), all_edges(polygon), 0).checked()
}
