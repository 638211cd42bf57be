import random { Rng }

test "a point is found from the origin by its steps" {
  grid = Grid(Point(1, 1, 3), Point(2, 0), Point(2, 3, 2))
  expect "{grid.locate(GridPoint { column: 5, row: -1 })}" == "(28/3, -7/6)"
  expect Grid.square(Fraction(5, 2)).locate(GridPoint { column: 2, row: 1 }) == Point(10, 5, 2)
  expect Grid.integers().locate(GridPoint { column: 2, row: 1 }) == Point(2, 1)
}

test "a grid that doesn't span the plane is refused" {
  expect Grid(Point(0, 0), Point(1, 2, 3), Point(-2, -4)) fails FlatGrid {}
  expect Grid.square(Fraction(0)) fails FlatGrid {}
}

test "the change of coordinates undoes locate" (numbers: [Int; 6], point: GridPoint) {
  [a, b, c, d, e, f] = numbers
  grid = Grid(Point(a, b, 7), Point(c, d, 2), Point(e, f, 3)) catch _ { return }
  found = grid.coordinates_of(grid.locate(point).vertex())
  expect found.x == found.scale.mul(Whole(point.column))
  expect found.y == found.scale.mul(Whole(point.row))
}

fn decimal_or_float(edit rng: Rng) -> Fraction {
  digits = rng.below(1 << rng.below(53)) * rng.between(-1, 1)
  if rng.chance(0.5) { return Fraction(digits, 10.pow(rng.below(11))) }
  Fraction.from_float(F64(digits).ldexp(-rng.below(110))) else panic("finite")
}

test "machine arithmetic locates a point where plain arithmetic does" (seed: Int) {
  var rng = random.new(seed)
  points =
    List.filled_by(3, _ => Point { x: decimal_or_float(edit rng), y: decimal_or_float(edit rng) })
  grid = Grid(points[0], points[1], points[2]) catch _ { return }
  for bits in 0..40 {
    point = GridPoint { column: rng.between(-1 << bits, 1 << bits), row: -rng.below(1 << bits) }
    expect grid.locate(point) == grid.plain_locate(point)
  }
}
