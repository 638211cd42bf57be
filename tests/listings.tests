// Listings of sets that have few points for their rows and edges.

import gridpoints { Fraction, Grid, GridPoint, Part, Point, Run, Shape }
import random { Rng }
import ./fields
import ./model { Lattice, Site, Spot }
import ./scenes { Scene }
import ./shapes { box, disk }

// Describes the same points by far longer steps, which leaves most rows empty.
fn stagger(edit rng: Rng, edit lattice: Lattice, edit sites: List<Site>) {
  for _ in 0..rng.below(24) {
    times = rng.between(-3, 3)
    (across, up) = (lattice.across, lattice.up)
    lattice.across = Spot { x: up.x + times * across.x, y: up.y + times * across.y }
    lattice.up = across
    for edit site in sites {
      (site.column, site.row) = (site.row, site.column - times * site.row)
    }
  }

  sites.sort_by(site => (site.row, site.column))
}

test "a listing has the model's points, however many rows are empty" (seed: Int) {
  var rng = random.new(seed)
  var scene = scenes.random_scene(edit rng), sites = scene.lattice.sites(scenes.reach)
  stagger(edit rng, edit scene.lattice, edit sites)
  field = fields.random_field(edit rng)
  part = try rng.choice(Part.all)
  set = fields.what_is_left(scene, field).points(scene.grid(), part)
  wanted = sites
    .filter(site => scenes.is_in_part(part, field.place_of(site.spot), field.has_nudge(site.spot)))
    .map(site => GridPoint { column: site.column, row: site.row })
  expect set.iter().list() == wanted
  expect set.runs().list() == wanted
    .map(point => point.row)
    .chunks_by(row => row)
    .flat_map(rows => set.runs_in_row(rows[0]))
}

test "a listing gets past a trillion empty rows" {
  far = 10.pow(12)
  sliver = Shape.polygon([Point(0, 0), Point(1, far), Point(1, far + 1)])
  points = sliver.points(Grid.integers(), each(Part.closed, :border)).iter()
  expect points.map(point => (point.column, point.row)) == [(0, 0), (1, far), (1, far + 1)]
}

test "a listing of a huge border starts at once" {
  side = 10.pow(9)
  border = box(0, 0, side, side).points(Grid.integers(), :border)
  var runs = border.runs()
  for (row, first_column, last_column) in [(0, 0, side), (1, 0, 0), (1, side, side)] {
    expect runs.next() == Run { row, first_column, last_column }
  }
}

test "a listing gets past a trillion rows whose points are all in ponds" {
  far = 10.pow(12)
  one_column = Grid(Point(0, 0), Point(10 * far, 0), Point(0, 1))
  reach = 2 * far + 1
  left = each(disk(0, 0, reach), box(-reach, -reach, reach, reach))
    .without([disk(0, -far, far - 1), disk(0, far, far - 1)])
  expect left.points(one_column, :interior).iter().map(point => point.row) == [-2 * far, 0, 2 * far]
}

// Only a few corners are whole, and few edges pass through a point.
test "a listing gets past hundreds of corners between two points" (seed: Int) {
  var rng = random.new(seed)
  fence = Shape.polygon(List.filled_by(600, at => {
    (row, side) = if at < 300 { (at, 1) } else { (599 - at, -1) }
    hair = Int(not rng.chance(0.01))
    Point(97 * side * rng.between(1, 1_000) + hair, 97 * 40 * row + hair, 97)
  }))

  border = fence.points(Grid.integers(), :border)
  expect border.iter().list()
    == List.filled_by(border.count, at => border.point_at(at)).filter_map(point => point)
}
