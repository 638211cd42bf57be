import random { Rng }
import /tests/lengths { any_point }

fn expect_same_as_exact(edit rng: Rng, disk: Disk, grid: Grid) {
  plain = ClosedDisk.without_floats(Circle(disk.center, disk.radius, grid), :island) else {
    expect disk.count(grid) == Counts { interior: 0, border: 0 }
    return
  }

  fast = ClosedDisk.of(disk, grid, :island) else panic("the disk meets a row")
  expect fast.count == plain.count and Set.of(fast.border) == Set.of(plain.border)
  expect disk.count(grid)
    == Counts { interior: plain.count - plain.border.size, border: plain.border.size }
  for _ in 0..5 {
    row = rng.between(plain.first_row, plain.last_row)
    expect fast.count_before(row) == plain.count_before(row)
    var steps = List<Step>()
    fast.add_steps(edit steps, row)
    plain.add_steps(edit steps, row)
    expect steps[1].column - steps[0].column == steps[3].column - steps[2].column
    expect steps[0] == steps[2] or steps[0].column == steps[1].column
  }
}

test "floats give the exact answers, on any grid and far from its origin" (seed: Int) {
  var rng = random.new(seed)
  far_bits = rng.below(30)
  grid = Grid(
    any_point(edit rng, far_bits),
    any_point(edit rng, rng.below(6)),
    any_point(edit rng, rng.below(6)),
  ) catch _ {
    return
  }

  radius = Fraction(rng.below(1 << rng.below(27)), 1_000)
  expect_same_as_exact(edit rng, Disk { center: any_point(edit rng, far_bits), radius }, grid)
}

// A radius of 5^n has 8n + 4 points on its circle. A hair's change moves them in or out, by about
// as much as floats can or can't see.
test "points on the circle, or a hair from it, are put on the right side" (seed: Int) {
  var rng = random.new(seed)
  (x, y) = (rng.below(1 << rng.below(30)), -rng.below(1 << rng.below(30)))
  grid = Grid(Point(0, 0), Point(1, 0, 3), Point(rng.between(-2, 2), 1, 3))
  power = rng.below(7)
  hairs = 1 << rng.between(20, 48)
  radius = Fraction(5.pow(power) * hairs + rng.between(-1, 1), 3 * hairs)
  expect_same_as_exact(edit rng, Disk { center: Point(x, y, 3), radius }, grid)
}

// These have about 192 rows, 512, 2,048 and 8,192, and are about 128 columns wide.
test "floats give the exact answers on both sides of each limit on rows and columns" {
  var rng = random.new(1)
  for rows in [190, 193, 510, 514, 2_046, 2_050, 8_190, 8_194] {
    for columns in [1, 127, 129, 5_000] {
      grid = Grid(Point(1, 2, 7), Point(2, 0, columns), Point(1, 2, rows))
      expect_same_as_exact(edit rng, Disk { center: Point(0, 0), radius: Fraction(1) }, grid)
    }
  }
}

test "floats give the exact answers at any distance, and at any width" {
  var rng = random.new(2)
  for bits in 24..=56 {
    far = (1 << bits) - 30
    for center in [Point(far, 0), Point(0, -far)] {
      expect_same_as_exact(edit rng, Disk { center, radius: Fraction(25) }, Grid.integers())
    }

    flat = Grid(Point(0, 0), Point(1, 0, far), Point(0, 1, 5))
    expect_same_as_exact(edit rng, Disk { center: Point(0, 0), radius: Fraction(1) }, flat)
  }
}

test "floats give the exact answers on both sides of the furthest anchor" {
  var rng = random.new(3)
  far = each(1, -1) * each((1 << 62) - 1, 1 << 62, (1 << 62) + 1, Int.max_value() - 5_000)
  for center in [Point(far, 0), Point(0, far), Point(far, far)] {
    grid = Grid.square(Fraction(1), Point(rng.below(2), rng.below(2), 3))
    expect_same_as_exact(edit rng, Disk { center, radius: Fraction(3_125) }, grid)
  }
}

// Exact arithmetic takes up to 1,000 times as long, so a disk mustn't need it just for where it is.
test "a disk that suits floats does so wherever it and the grid's origin are" (seed: Int) {
  var rng = random.new(seed)
  (along, across) = (any_point(edit rng, 3), any_point(edit rng, 3))
  home = Grid(Point(0, 0), along, across) catch _ { return }
  radius = Fraction(1 + rng.below(1 << rng.below(24)), 1_000)
  _ = Disk { center: Point(1, 2, 7), radius }.ellipse(home) else return

  (origin, center) = (any_point(edit rng, 40), any_point(edit rng, 40))
  grid = Grid(try rng.choice([Point(0, 0), origin, center]), along, across)
  expect Disk { center, radius }.ellipse(grid) is not none
  expect_same_as_exact(edit rng, Disk { center, radius }, grid)
}
