// Times a forest of 50,000 corners, less 1,000 ponds, 1,000 yards and 20 roads right across it. It
// fails if an answer is inconsistent, or if one forest takes too long.

import gridpoints { Fraction, Grid, Part, Point, Shape }
import math { tau }
import random { Rng }
import ./common { exact, passes_in, to_the_millimetre, turned_grid }

const corners = 50_000
const ponds = 1_000
const yards = 1_000
const roads = 20
const questions = 10_000

// This is four times the slowest that has been measured, to allow for a slower machine.
const most_time = 10s

// In metres from the forest's middle.
data Place { east: F64, north: F64 }

fn Place.toward(self, angle: F64, metres: F64) -> Place {
  Place { east: @east + metres * angle.cos(), north: @north + metres * angle.sin() }
}

fn Place.distance(self, other: Place) -> F64 { (@east - other.east).hypot(@north - other.north) }

const middle = Place { east: 0.0, north: 0.0 }

// How lengths are given.
type Digits = whole | millimetres | floats

fn Digits.of(self, length: F64) -> Fraction {
  match self {
    :whole => Fraction(Int(length.round()))
    :millimetres => to_the_millimetre(length)
    :floats => exact(length)
  }
}

// The corners stray by up to `raggedness` metres from a smooth outline, and the trees are `spacing`
// metres apart.
data Forest { digits: Digits, raggedness: F64, spacing: F64 }

// Whole numbers are decimetres, on an upright grid. The others are map coordinates, on a turned
// one.
fn Forest.point(self, place: Place) -> Point {
  (east, north) = if @digits is :whole { (0.0, 0.0) } else { (500_000.0, 5_400_000.0) }
  Point { x: @length(east + place.east), y: @length(north + place.north) }
}

fn Forest.length(self, metres: F64) -> Fraction {
  @digits.of(if @digits is :whole { 10.0 * metres } else { metres })
}

fn Forest.grid(self) -> Grid {
  if @digits is :whole { return Grid.square(@length(@spacing)) }
  turned_grid(@point(Place { east: 12.346, north: -7.654 }), @spacing, metres => @length(metres))
}

fn Forest.polygon(self, places: [Place]) -> Shape {
  Shape.polygon(places.map(place => @point(place)))
}

fn Forest.fence(self, edit rng: Rng) -> Shape {
  @polygon(List.filled_by(corners, at => {
    angle = tau * F64(at) / F64(corners)
    bays = 1_200.0 * (5.0 * angle).sin() + 500.0 * (23.0 * angle).sin()
    middle.toward(angle, 19_000.0 + bays - @raggedness * rng.float())
  }))
}

data Strip { center: Place, angle: F64, half_length: F64, half_width: F64 }

fn Strip.corners(self) -> List<Place> {
  [(-1.0, -1.0), (1.0, -1.0), (1.0, 1.0), (-1.0, 1.0)].map(((along, across)) => {
    @center.toward(@angle, along * @half_length).toward(@angle + tau / 4.0, across * @half_width)
  })
}

// This is never more than the true distance.
fn Strip.distance(self, place: Place) -> F64 {
  (east, north) = (place.east - @center.east, place.north - @center.north)
  along = (east * @angle.cos() + north * @angle.sin()).abs() - @half_length
  max(along, (north * @angle.cos() - east * @angle.sin()).abs() - @half_width)
}

fn within(edit rng: Rng, metres: F64) -> Place {
  middle.toward(tau * rng.float(), metres * rng.float().sqrt())
}

// The roads and yards cross each other and the fence, and the ponds keep clear of everything.
fn Forest.cut_outs(self, edit rng: Rng) -> List<Shape> {
  strips = List.filled_by(roads + yards, at => Strip {
    center: within(edit rng, if at < roads { 10_000.0 } else { 20_000.0 }),
    angle: tau * rng.float(),
    half_length: if at < roads { 40_000.0 } else { 20.0 + 200.0 * rng.float() },
    half_width: if at < roads { 6.0 } else { 20.0 + 100.0 * rng.float() },
  })

  var circles = List<(Place, F64)>()
  while circles.size < ponds {
    (center, radius) = (within(edit rng, 16_900.0 - @raggedness), 10.0 + 300.0 * rng.float())
    is_clear = strips.all(strip => strip.distance(center) > radius + 1.0)
      and circles.all(((other, reach)) => center.distance(other) > radius + reach + 1.0)
    if is_clear { circles.push((center, radius)) }
  }

  strips.map(strip => @polygon(strip.corners()))
    + circles.map(((center, radius)) => Shape.disk(@point(center), @length(radius)))
}

fn Forest.is_quick_enough(self) -> Bool {
  var rng = random.new(17), slowest = 0s
  (fence, cut_outs, grid) = (@fence(edit rng), @cut_outs(edit rng), @grid())
  start = Clock.monotonic()
  left = fence.without(cut_outs)
  cut = Clock.monotonic()
  counts = left.count(grid)
  counted = Clock.monotonic()
  Console.print("{self}: {counts}\n  cut in {cut - start}, and counted in {counted - cut}")

  for part in [Part.interior, :half_open, :border] {
    begun = Clock.monotonic()
    trees = left.points(grid, part)
    made = Clock.monotonic()
    if (part is :interior and trees.count != counts.interior)
        or (part is :border and trees.count != counts.border) {
      panic("a set has the points that were counted")
    }

    for _ in 0..if trees.count == 0 { 0 } else { questions } {
      position = rng.below(trees.count)
      tree = trees.point_at(position) else panic("the position is in range")
      if trees.position_of(tree) != position { panic("a position comes back") }
    }

    asked = Clock.monotonic()
    Console.print("  {part} made in {made - begun}, and asked there and back in {asked - made}")
    slowest = max(slowest, asked - begun)
  }

  counted - start + slowest <= most_time
}

fn main() -> u8 {
  // The finest grids have too many rows for a table.
  forests = [
    Forest { digits: :millimetres, raggedness: 300.0, spacing: 2.5 },
    Forest { digits: :floats, raggedness: 300.0, spacing: 2.5 },
    Forest { digits: :millimetres, raggedness: 6_000.0, spacing: 2.5 },
    Forest { digits: :whole, raggedness: 300.0, spacing: 0.1 },
    Forest { digits: :floats, raggedness: 300.0, spacing: 0.02 },
  ]

  if forests.all(forest => passes_in(tries: 2, () => forest.is_quick_enough())) { 0 } else { 1 }
}
