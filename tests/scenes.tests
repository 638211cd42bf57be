// Small random scenes, in the model's form and the package's.

import gridpoints { Grid, GridPoint, Part, Point, PointSet, Run, Shape }
import random { Rng }
import ./model { Lattice, Place, Site, Spot }

// Every shape is within this distance of 0, on both axes. It's small, so that corners and edges
// often fall exactly on points.
pub const reach = 9

// The package is given the model's coordinates divided by `denominator`.
pub data Scene { lattice: Lattice, denominator: Int }

pub fn random_spot(edit rng: Rng, limit: Int) -> Spot {
  Spot { x: rng.below(2 * limit + 1) - limit, y: rng.below(2 * limit + 1) - limit }
}

pub fn random_scene(edit rng: Rng) -> Scene {
  loop {
    step = 1 + rng.below(3)
    lattice = Lattice {
      origin: random_spot(edit rng, 3),
      across: random_spot(edit rng, step),
      up: random_spot(edit rng, step),
    }

    if lattice.area() != 0 { return Scene { lattice, denominator: 1 + rng.below(6) } }
  }
}

// Grows a simple polygon by adding corners, which leaves it with deep, narrow bays.
pub fn random_corners(edit rng: Rng) -> List<Spot> {
  limit = 1 + rng.below(reach)
  var corners = List<Spot>()
  while not model.is_simple(corners) {
    corners = List.filled_by(3, _ => random_spot(edit rng, limit))
  }

  for _ in 0..rng.below(30) {
    at = rng.below(corners.size)
    corners.insert(at, random_spot(edit rng, limit))
    if not model.is_simple(corners) { _ = corners.remove(at) }
  }

  corners
}

pub fn Scene.point(self, spot: Spot) -> Point { Point(Int(spot.x), Int(spot.y), @denominator) }

pub fn Scene.grid(self) -> Grid {
  Grid(@point(@lattice.origin), @point(@lattice.across), @point(@lattice.up))
}

pub fn Scene.polygon(self, corners: [Spot]) -> Shape {
  Shape.polygon(corners.map(spot => @point(spot)))
}

pub fn is_in_part(part: Part, place: Place, nudge_is_inside: Bool) -> Bool {
  match part {
    :interior => place is :inside
    :border => place is :on_border
    :closed => place is not :outside
    :half_open => nudge_is_inside
  }
}

fn runs_of(points: [GridPoint]) -> List<Run> {
  var runs = List<Run>()
  for point in points {
    if runs.last() is some(run) and run.row == point.row and run.last_column + 1 == point.column {
      runs[runs.size - 1] = Run { ..run, last_column: point.column }
    } else {
      runs.push(Run { row: point.row, first_column: point.column, last_column: point.column })
    }
  }

  runs
}

// Checks all that a set can be asked against the sites, which are in row order and cover it.
pub fn expect_same_points(set: PointSet, sites: [Site], is_wanted: fn(Spot) -> Bool) {
  var points = List<GridPoint>()
  for site in sites {
    point = GridPoint { column: site.column, row: site.row }
    is_in = is_wanted(site.spot)
    expect set.has(point) == is_in
    expect set.position_of(point) == if is_in { points.size } else { none }
    if is_in { points.push(point) }
  }

  expect set.count == points.size
  for position in -1..=points.size { expect set.point_at(position) == points.get(position) }
  runs = runs_of(points)
  expect set.iter().list() == points and set.runs().list() == runs
  for row in (sites.first()?.row else 0) - 2..=(sites.last()?.row else 0) + 2 {
    expect set.runs_in_row(row) == runs.filter(run => run.row == row)
    expect set.count_before(row) == points.count(point => point.row < row)
  }
}
