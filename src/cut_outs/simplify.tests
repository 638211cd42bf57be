import random { Rng }

fn any_size(edit rng: Rng) -> Whole {
  var number = Whole(2 * rng.below(2) - 1)
  for _ in 0..=rng.below(4) {
    number = number.mul(Whole(1 + rng.below(1 << rng.below(62))))
  }

  number
}

// Half of them are a hair from a line through many grid points.
fn random_path(edit rng: Rng) -> Path {
  unit = any_size(edit rng).abs()
  if rng.chance(0.5) {
    return Path { slope: any_size(edit rng), offset: any_size(edit rng), divisor: unit }
  }

  Path {
    slope: unit.mul(Whole(rng.between(-20, 20))).add(Whole(rng.between(-1, 1))),
    offset: unit.mul(Whole(rng.between(-20, 20))).add(Whole(rng.between(-50, 50))),
    divisor: unit.mul(Whole(rng.between(1, 20))),
  }
}

test "every small path keeps its columns when it's simplified" {
  divisor = each(1..=16)
  for rows in 1..=9 {
    for slope in -divisor..=divisor {
      for offset in 0..divisor {
        path = Path { slope: Whole(slope), offset: Whole(offset), divisor: Whole(divisor) }
        simple = simple_path(path, 1, rows)
        for row in 1..=rows { expect simple.column(row) == path.column(row) }
      }
    }
  }
}

test "a path of any size keeps its columns, and gets a small divisor" (seed: Int) {
  var rng = random.new(seed)
  path = random_path(edit rng)
  (first, rows) = (rng.between(-100, 100) << rng.below(50), 1 + rng.below(200))
  simple = simple_path(path, first, first + rows - 1)
  expect simple.divisor.expect_int() < 2 * rows
  for row in first..first + rows { expect simple.column(row) == path.column(row) }
}

test "a path through all the rows keeps its columns when it's simplified" (
  seed: Int,
  rows: List<Int>,
) {
  var rng = random.new(seed)
  path = random_path(edit rng)
  simple = simple_path(path, Int.min_value(), Int.max_value())
  for row in rows {
    expect simple.column(row) == path.column(row)
      and simple.sum(-1, max(row, 0)) == path.sum(-1, max(row, 0))
  }
}

test "the two sides of an edge cancel, unless it passes through a point" {
  last_row = each(6, 7)
  sides = [(6, 1), (7, -1)].map(((offset, weight)) => Stair {
    path: Path { slope: Whole(3), offset: Whole(offset), divisor: Whole(7) },
    first_row: 1,
    last_row,
    weight,
  })

  expect simplified(sides).is_empty() == (last_row == 6)
}
