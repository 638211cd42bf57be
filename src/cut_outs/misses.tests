import random { Rng }
import /tests/fields { random_polygon }
import /tests/model { Spot }
import /tests/scenes { random_spot }
import /tests/shapes { box, disk, polygon }
import ../fraction { Fraction }
import ../plane { Point }
import ../shape { Shape, figures_of }
import ./overlay { Ground }

// Takes the model's small whole numbers to ones that floats can't hold, and often can't tell apart.
data Units { shift: Int, denominator: Int }

fn Units.point(self, spot: Spot, by: Spot) -> Point {
  Point(@shift + Int(spot.x + by.x), Int(spot.y + by.y) - @shift, @denominator)
}

// The shapes are close enough together that many only just touch.
fn Units.any_shape(self, edit rng: Rng) -> Shape {
  by = random_spot(edit rng, 12)
  if rng.chance(0.6) and random_polygon(edit rng, 1 + 2 * rng.below(2)) is :polygon(corners) {
    return Shape.polygon(corners.map(corner => @point(corner, by)))
  }

  radius = Fraction(rng.below(1 << rng.below(5)), @denominator)
  Shape.disk(@point(Spot { x: 0, y: 0 }, by), radius)
}

test "dropping cut-outs hides no refusal and changes no outline" (seed: Int) {
  var rng = random.new(seed)
  for _ in 0..50 {
    units = Units {
      shift: rng.below(1 << rng.below(62)),
      denominator: 1 + rng.below(1 << rng.below(40)),
    }

    figures = figures_of(List.filled_by(rng.between(2, 5), _ => units.any_shape(edit rng)))
    fewer = without_misses(figures) else continue
    expect Ground.of(fewer) == Ground.of(figures)
  }
}

test "a cut-out is dropped if it's beside the shape, in its bay or bent around it" {
  shape = polygon([(0, 0), (100, 0), (100, 10), (10, 10), (10, 100), (0, 100)])
  around = polygon([(-900, -500), (900, -500), (900, 900), (800, 900), (800, -400), (-900, -400)])
  (missing, hitting) =
    (each(box(200, 0, 205, 5), box(50, 50, 55, 55), disk(50, 50, 5), around), disk(5, 5, 1))
  expect without_misses(figures_of([shape, missing, hitting])) == figures_of([shape, hitting])
}

test "a cut-out that covers the shape or touches it is kept" {
  hitting = each(box(-50, -50, 150, 150), disk(5, 5, 100), box(10, 10, 15, 15))
  expect without_misses(figures_of([box(0, 0, 10, 10), hitting])) is none
}

test "no cut-out is dropped if two that miss have to be refused" {
  touching = each(disk(105, 50, 5), box(100, 0, 170, 70), disk(99, 50, 1), disk(100, 50, 0))
  expect without_misses(figures_of([box(0, 0, 10, 10), disk(90, 50, 10), touching])) is none
}

test "no cut-out is dropped if it would take longer to show that the circles are clear" {
  for (count, is_dropped) in [(10, true), (1_000, false)] {
    rings = List.filled_by(count, at => disk(5_000, 0, at + 1))
    expect (without_misses(figures_of([box(0, 0, 10, 10)].list() + rings)) is not none)
      == is_dropped
  }
}
