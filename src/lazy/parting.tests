import random

fn path(slope: Int, offset: Int, divisor: Int) -> Path {
  Path { slope: Whole(slope), offset: Whole(offset), divisor: Whole(divisor) }
}

fn expect_as_row_by_row(a: Path, b: Path, first: Int, end: Int) {
  var row = first
  while row < end and a.column(row) == b.column(row) { row += 1 }
  expect parting_row(a, b, first, end) == row
}

test "every two small paths part where going row by row says" {
  (divisor, other) = (each(1..=5), each(1..=5))
  for slope in -divisor..=divisor {
    for other_slope in -other..=other {
      for offset in 0..divisor * other {
        (a, b) =
          (path(slope, offset % divisor, divisor), path(other_slope, offset / divisor, other))
        for end in [0, 1, 2, 5, 40] { expect_as_row_by_row(a, b, 0, end) }
      }
    }
  }
}

test "close paths that spread or cross part where going row by row says" (seed: Int) {
  var rng = random.new(seed)
  for _ in 0..10 {
    divisor = 1 + rng.below(1 << rng.below(50))
    (slope, offset) = (rng.below(8 * divisor) - 4 * divisor, rng.below(divisor))
    (gap, drift) = (divisor >> rng.below(12), divisor >> rng.between(8, 24))
    a = path(slope, offset, divisor)
    b = path(
      3 * slope + rng.between(-drift, drift),
      3 * offset + rng.between(-gap, gap),
      3 * divisor,
    )
    first = rng.between(-100, 100)
    expect_as_row_by_row(a, b, first, first + rng.below(1_000))
  }
}

// The line goes through a grid point only where the row is a multiple of the divisor.
test "the two sides of a line stay together for any number of rows" {
  (slope, divisor) = (4_660_046_610_375_530_309, 7_540_113_804_746_346_429)
  (a, b) = (path(slope, -1, divisor), path(slope, 0, divisor))
  expect parting_row(a, b, 1, 1 << 63) == divisor
  expect parting_row(a, b, Int.min_value(), 1 << 63) == -divisor
  expect parting_row(a, a, Int.min_value(), 1 << 63) == 1 << 63
}
