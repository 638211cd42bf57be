// Small random scenes, in the model's form and the package's.

import gridpoints { Grid, Point, Shape }
import random { Rng }
import ./model { Lattice, Spot }

// Every shape is within this distance of 0, on both axes. It's small, so that corners and edges
// often fall exactly on points.
pub const reach = 9

// The package is given the model's coordinates divided by `denominator`.
pub data Scene { lattice: Lattice, denominator: Int }

pub fn random_spot(edit rng: Rng, limit: Int) -> Spot {
  Spot { x: rng.below(2 * limit + 1) - limit, y: rng.below(2 * limit + 1) - limit }
}

pub fn random_scene(edit rng: Rng) -> Scene {
  loop {
    step = 1 + rng.below(3)
    lattice = Lattice {
      origin: random_spot(edit rng, 3),
      across: random_spot(edit rng, step),
      up: random_spot(edit rng, step),
    }

    if lattice.area() != 0 { return Scene { lattice, denominator: 1 + rng.below(6) } }
  }
}

// Grows a simple polygon by adding corners, which leaves it with deep, narrow bays.
pub fn random_corners(edit rng: Rng) -> List<Spot> {
  limit = 1 + rng.below(reach)
  var corners = List<Spot>()
  while not model.is_simple(corners) {
    corners = List.filled_by(3, _ => random_spot(edit rng, limit))
  }

  for _ in 0..rng.below(30) {
    at = rng.below(corners.size)
    corners.insert(at, random_spot(edit rng, limit))
    if not model.is_simple(corners) { _ = corners.remove(at) }
  }

  corners
}

pub fn Scene.point(self, spot: Spot) -> Point { Point(Int(spot.x), Int(spot.y), @denominator) }

pub fn Scene.grid(self) -> Grid {
  Grid(@point(@lattice.origin), @point(@lattice.across), @point(@lattice.up))
}

pub fn Scene.polygon(self, corners: [Spot]) -> Shape {
  Shape.polygon(corners.map(spot => @point(spot)))
}
