import random

// The sizes are drawn by their numbers of bits, to get thin and sharply skewed grids too.
test "the hull's sums are those of going row by row" (seed: Int) {
  var rng = random.new(seed)
  radius = rng.below(1 << rng.below(30))
  rise = radius / 1_500 + 1 + rng.below(1 << rng.below(20))
  spacing = 1 + rng.below(1 << rng.below(30))
  skew = rng.below(1 << rng.below(30)) - rng.below(1 << rng.below(30))
  (x, y) = (rng.below(spacing), rng.below(rise))
  radius_squared = radius * radius + rng.below(2)
  arc = Arc {
    radius_squared: Whole(radius_squared),
    origin: Vector { x: Whole(x), y: Whole(y) },
    spacing: Whole(spacing),
    skew: Whole(skew),
    rise: Whole(rise),
  }

  rows =
    List.filled_by(3_003, at => at - 1_501).filter(row => (y + row * rise).pow(2) <= radius_squared)
  if rows.is_empty() { return }
  expect arc.rows() == (Whole(rows[0]), Whole(rows[rows.size - 1]))
  var on_arc = List<Touch>(), sum = 0
  hull = Hull(arc, rows[0], rows[rows.size - 1], has_ends: true)
  for row in rows {
    if rng.below(rows.size) < 20 { expect hull.sum_before(row) == Whole(sum) }
    room = radius_squared - (y + row * rise).pow(2)
    column = (room.isqrt() - x - row * skew).floor_div(spacing)
    across = x + row * skew + column * spacing
    if across >= 0 and across * across == room { on_arc.push(Touch { column, row }) }
    sum += column
  }

  expect hull.sum == Whole(sum) and hull.touches == on_arc
}
