import random { Rng }
import /tests/fields { random_polygon }
import /tests/model { Spot }
import /tests/scenes { random_spot }
import ./disk { Disk }
import ./fraction { Fraction }
import ./overlay { Ground }
import ./plane { Point }
import ./polygon { Polygon }

// Takes the model's small whole numbers to ones that floats can't hold, and often can't tell apart.
data Units { shift: Int, denominator: Int }

fn Units.point(self, spot: Spot, by: Spot) -> Point {
  Point(@shift + Int(spot.x + by.x), Int(spot.y + by.y) - @shift, @denominator)
}

// The figures are close enough together that many only just touch.
fn Units.any_figure(self, edit rng: Rng) -> Figure {
  by = random_spot(edit rng, 12)
  if rng.chance(0.6) and random_polygon(edit rng, 1 + 2 * rng.below(2)) is :polygon(corners) {
    return :polygon(Polygon(corners.map(corner => @point(corner, by))).corners())
  }

  radius = Fraction(rng.below(1 << rng.below(5)), @denominator)
  :disk(Disk { center: @point(Spot { x: 0, y: 0 }, by), radius })
}

test "dropping cut-outs hides no refusal and changes no outline" (seed: Int) {
  var rng = random.new(seed)
  for _ in 0..50 {
    units = Units {
      shift: rng.below(1 << rng.below(62)),
      denominator: 1 + rng.below(1 << rng.below(40)),
    }

    figures = List.filled_by(rng.between(2, 5), _ => units.any_figure(edit rng))
    fewer = without_misses(figures) else continue
    expect Ground.of(fewer) == Ground.of(figures)
  }
}

fn polygon(corners: [(Int, Int)]) -> Figure {
  :polygon(Polygon(corners.map(((x, y)) => Point(x, y))).corners())
}

fn square(x: Int, y: Int, side: Int) -> Figure {
  polygon([(x, y), (x + side, y), (x + side, y + side), (x, y + side)])
}

fn disk(x: Int, y: Int, radius: Int) -> Figure {
  :disk(Disk { center: Point(x, y), radius: Fraction(radius) })
}

test "a cut-out is dropped if it's beside the shape, in its bay or bent around it" {
  shape = polygon([(0, 0), (100, 0), (100, 10), (10, 10), (10, 100), (0, 100)])
  around = polygon([(-900, -500), (900, -500), (900, 900), (800, 900), (800, -400), (-900, -400)])
  (missing, hitting) =
    (each(square(200, 0, 5), square(50, 50, 5), disk(50, 50, 5), around), disk(5, 5, 1))
  expect without_misses([shape, missing, hitting]) == [shape, hitting]
}

test "one that covers the shape or touches it is kept" {
  hitting = each(square(-50, -50, 200), disk(5, 5, 100), square(10, 10, 5))
  expect without_misses([square(0, 0, 10), hitting]) is none
}

test "nothing is dropped if two that miss have to be refused" {
  touching = each(disk(105, 50, 5), square(100, 0, 70), disk(99, 50, 1), disk(100, 50, 0))
  expect without_misses([square(0, 0, 10), disk(90, 50, 10), touching]) is none
}

test "nothing is dropped if it would take longer to show that the circles are clear" {
  for (count, is_dropped) in [(10, true), (1_000, false)] {
    rings = List.filled_by(count, at => disk(5_000, 0, at + 1))
    expect (without_misses([square(0, 0, 10)].list() + rings) is not none) == is_dropped
  }
}
