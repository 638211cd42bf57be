import random
import /tests/exact { Pair }
import /tests/lengths { any_form, any_grid, any_point }
import ../fraction { Fraction, billion }
import ../grid { GridPoint }
import ../plane { Point }

fn spots_of(corners: [Point]) -> Spots? {
  Spots.exact(corners) else Spots.rounded(corners.map(corner => corner.vertex()))
}

fn point_of(place: Pair) -> Point {
  Point {
    x: Fraction.from_big(place.x.top, place.x.bottom),
    y: Fraction.from_big(place.y.top, place.y.bottom),
  }
}

// Checks all that Crossings says of a usable edge. The ends are the true columns and rows.
fn expect_true(edge: Crossings, start: Pair, end: Pair) {
  (low, high) = if edge.goes_down { (end, start) } else { (start, end) }
  for (corner, above) in [(low, edge.first_row), (high, edge.first_row + edge.rows)] {
    expect not corner.y.is_at_most(exact.of_float(above - 1.0))
    expect not exact.of_float(above).is_at_most(corner.y)
  }

  if edge.rows == 0.0 { return }

  // The edge and its bounds are straight, so the rows between these two can't be further out.
  for number in [0.0, edge.rows - 1.0] {
    share = exact.of_float(edge.first_row + number).sub(low.y).div(high.y.sub(low.y))
    found =
      low.plus(share, high.sub(low)).x.sub(exact.of_float(edge.column)).mul(exact.of_float(parts))
    least = exact.of_float(edge.offset).add(exact.of_float(edge.slope).mul(exact.of_float(number)))
    expect least.is_at_most(found) and found.is_at_most(least.add(exact.of_float(edge.spread)))
  }
}

test "each corner and each crossing is within its error bounds" (seed: Int) {
  var rng = random.new(seed)
  for _ in 0..5 {
    (grid, steps) = any_grid(edit rng)
    (form, bits) = (any_form(edit rng), rng.below(17))
    center = exact.of_point(any_point(edit rng, rng.below(30), form))
    places = List.filled_by(3, _ => center.sub(exact.of_point(any_point(edit rng, bits, form))))
    spots = spots_of(places.map(point_of)) else continue
    placing = Placing.of(spots, try grid.frame) else continue
    for at, place in places {
      (spot, wanted) = (spots.ring()[at], steps.coordinates_of(place))
      expect exact.of_int(spot.x).is_near(place.x.mul(exact.of_int(billion)), spots.blur)
      expect exact.of_int(spot.y).is_near(place.y.mul(exact.of_int(billion)), spots.blur)

      (x, y) = (F64(spot.x), F64(spot.y))
      expect exact.of_float(placing.column.at(x, y)).is_near(wanted.x, placing.column_error)
      expect exact.of_float(placing.row.at(x, y)).is_near(wanted.y, placing.row_error)
      edge = placing.crossings(spot, spots.ring()[at + 1])
      if edge.is_usable {
        expect_true(edge, wanted, steps.coordinates_of(places[(at + 1) % 3]))
      }
    }
  }
}

// With no errors in the ends, all that's left is the rounding to parts.
test "the crossings of an edge whose ends are exact are within the spread" (seed: Int) {
  var rng = random.new(seed)
  step = 1.0.ldexp(-20)
  placing = Placing {
    column: Axis { per_x: step, per_y: 0.0, at_zero: 0.0 },
    row: Axis { per_x: 0.0, per_y: step, at_zero: 0.0 },
    column_error: 1e-14,
    row_error: 0.0,
  }

  for _ in 0..10 {
    [start, end] = List.filled_by(2, _ => Spot {
      x: rng.below(1 << 22),
      y: rng.below(1 << rng.between(20, 35)),
    }) else panic("there are two")

    edge = placing.crossings(start, end)
    if edge.is_usable {
      expect_true(edge, in_steps(start, step), in_steps(end, step))
    }
  }
}

fn in_steps(spot: Spot, step: F64) -> Pair {
  Pair { x: exact.of_float(F64(spot.x) * step), y: exact.of_float(F64(spot.y) * step) }
}

test "an edge that ends on a row is left to exact arithmetic" (seed: Int) {
  var rng = random.new(seed)
  (grid, steps) = any_grid(edit rng)
  on_row = grid.locate(GridPoint {
    column: rng.below(1 << rng.below(24)),
    row: rng.below(1 << rng.below(24)),
  })

  others = List.filled_by(
    2,
    _ => point_of(exact.of_point(on_row).sub(exact.of_point(any_point(edit rng, 6, :billionths)))),
  )
  spots = spots_of([on_row].list() + others) else return
  placing = Placing.of(spots, try grid.frame) else return
  expect not placing.crossings(spots.ring()[0], spots.ring()[1]).is_usable
  expect not placing.crossings(spots.ring()[2], spots.ring()[0]).is_usable
}
