import random
import /tests/exact
import /tests/lengths { any_form, any_grid, any_point }

test "a place's column and row are within their error bounds" (seed: Int) {
  var rng = random.new(seed)
  for _ in 0..10 {
    (grid, steps) = any_grid(edit rng)
    point = any_point(edit rng, rng.below(31), any_form(edit rng))
    (frame, wanted) = (try grid.frame, steps.coordinates_of(exact.of_point(point)))
    for rough in [try point.rough(), try point.vertex().rough()] {
      for (axis, coordinate) in [(frame.column, wanted.x), (frame.row, wanted.y)] {
        expect exact.of_float(axis.at(rough.x, rough.y)).is_near(coordinate, axis.error(rough))
      }
    }
  }
}

fn shrunk(n: F64) -> exact.Exact {
  exact.of_float(n).mul(exact.of_int(1).sub(exact.of_float(3.0 * rounding)))
}

// Random roundings seldom all go one way, so this takes the most that the factors may be out by.
test "a place's error bound still holds if each factor is three roundings too large" (seed: Int) {
  var rng = random.new(seed)
  [a, b, c, x, y] = List.filled_by(5, _ => 1.0 + rng.float()) else panic("there are five")
  (axis, place) = (Axis { per_x: a, per_y: b, at_zero: c.ldexp(-rng.below(9)) }, Rough { x, y })
  wanted = shrunk(a).mul(shrunk(x)).add(shrunk(b).mul(shrunk(y))).add(shrunk(axis.at_zero))
  expect exact.of_float(axis.at(x, y)).is_near(wanted, axis.error(place))
}
