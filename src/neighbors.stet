// Finds the points at which shapes share an edge, from opposite sides.

import parallel
import ./grid { Grid, GridPoint }
import ./plane { Line, Vector, Vertex }
import ./shape { Shape }
import ./whole { Whole }

// Takes some points for each shape. Returns, for each, those that are on an edge which it shares
// with another shape that was given the same point. The ends of the shared stretch count.
internal fn on_shared_edges(
  grid: Grid,
  shapes: [Shape],
  points: [List<GridPoint>],
) -> List<Set<GridPoint>> {
  require points.size == shapes.size
  claim result.size == shapes.size and every at, found in result {
    every point: GridPoint {
      if found.has(point) { points[at].has(point) }
    }
  }

  spokes = parallel.filled_by(shapes.size, at => spokes_of(shapes[at], grid, points[at]))
  var all = Set<Spoke>()
  for own in spokes { all.extend(own) }
  spokes.map(own => Set.of(own.filter(spoke => all.has(spoke.twin())).map(spoke => spoke.hub)))
}

// The part of an edge that's on one side of a point. Its heading is away from that point, in
// columns and rows with no common factor.
data Spoke { hub: GridPoint, heading: Vector, has_ground_on_left: Bool }

fn Spoke.new(hub: GridPoint, tip: Vertex, has_ground_on_left: Bool) -> Spoke {
  x = tip.x.sub(tip.scale.mul(Whole(hub.column)))
  y = tip.y.sub(tip.scale.mul(Whole(hub.row)))
  factor = x.gcd(y)
  heading = Vector { x: x.without_factor(factor), y: y.without_factor(factor) }
  Spoke { hub, heading, has_ground_on_left }
}

// Returns the spoke that a neighbor on its other side would have.
fn Spoke.twin(self) -> Spoke {
  Spoke { ..self, has_ground_on_left: not @has_ground_on_left }
}

fn spokes_of(shape: Shape, grid: Grid, take points: List<GridPoint>) -> List<Spoke> {
  claim every spoke in result { (old points).has(spoke.hub) }

  if points.is_empty() { return [] }
  points.sort_by(point => (point.row, point.column))
  var spokes = List<Spoke>()
  for ring in shape.rings() {
    corners = List.filled_by(ring.size(), at => grid.coordinates_of(ring.vertex(at)))
    for at, start in corners {
      add_spokes(edit spokes, start, corners[(at + 1) % corners.size], points)
    }
  }

  spokes
}

// The edge has the ground on its left, by the caller's x and y. The points are in row order.
fn add_spokes(edit spokes: List<Spoke>, start: Vertex, end: Vertex, points: [GridPoint]) {
  claim every spoke in spokes { (old spokes).has(spoke) or points.has(spoke.hub) }

  (low, high) = if start.compare(end) < 0 { (start, end) } else { (end, start) }
  first = points.partition_point(point => vertex_of(point).compare(low) < 0)
  line = Line.through(start, end)
  for point in points[first..] {
    hub = vertex_of(point)
    if hub.compare(high) > 0 { break }
    if line.side(hub) != 0 { continue }
    if hub.compare(end) != 0 { spokes.push(Spoke(point, end, has_ground_on_left: true)) }
    if hub.compare(start) != 0 { spokes.push(Spoke(point, start, has_ground_on_left: false)) }
  }
}

fn vertex_of(point: GridPoint) -> Vertex {
  Vertex { x: Whole(point.column), y: Whole(point.row), scale: Whole(1) }
}
