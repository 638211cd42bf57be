// Turns a polygon on a grid into cuts.
//
// One cut for each edge, from its bottom row up to but not including its top, gives the polygon's
// points under the half-open rule as it applies to columns and rows. Each part that a caller can
// ask for differs from that only on the border, so each edge and corner then gets a correction.

import ./cut { Cut, Path, add_cut, add_span }
import ./grid { Grid }
import ./plane { Line, Vertex }
import ./polygon { Polygon }
import ./sweep { turn_at }
import ./terms { Overflow, Part, check_reach }
import ./whole { Whole }

// A coordinate, rounded both ways.
data Rounded { floor: Whole, ceiling: Whole }

fn Rounded.new(numerator: Whole, denominator: Whole) -> Rounded fails Overflow {
  require denominator.sign() > 0

  rounded = Rounded {
    floor: numerator.floor_div(denominator),
    ceiling: numerator.ceil_div(denominator),
  }

  check_reach(rounded.ceiling, rounded.floor)
  rounded
}

fn Rounded.is_whole(self) -> Bool { @floor == @ceiling }
fn Rounded.next(self) -> Whole { @floor.add(Whole(1)) }
fn Rounded.previous(self) -> Whole { @ceiling.sub(Whole(1)) }

// A corner, in the grid's coordinates.
data Corner { vertex: Vertex, column: Rounded, row: Rounded }

fn Corner.new(take vertex: Vertex) -> Corner fails Overflow {
  Corner { column: Rounded(vertex.x, vertex.scale), row: Rounded(vertex.y, vertex.scale), vertex }
}

// Whether the half-open rule keeps an edge or a corner, by the caller's x and y, and by columns
// and rows.
data Kept { by_caller: Bool, by_grid: Bool }

// The weight that a piece of the border needs, beyond what the edges' own cuts give it.
fn Kept.correction(self, part: Part) -> Int {
  match part {
    :interior => -Int(@by_grid)
    :border => 1
    :closed => 1 - Int(@by_grid)
    :half_open => Int(@by_caller) - Int(@by_grid)
  }
}

// A tiny step from a corner leads inside if it's on the inner side of both edges, or of either
// where the outline bends inward.
fn Kept.at_corner(before: Kept, after: Kept, bends_inward: Bool) -> Kept {
  if bends_inward {
    Kept {
      by_caller: before.by_caller or after.by_caller,
      by_grid: before.by_grid or after.by_grid,
    }
  } else {
    Kept {
      by_caller: before.by_caller and after.by_caller,
      by_grid: before.by_grid and after.by_grid,
    }
  }
}

internal fn polygon_cuts(polygon: Polygon, grid: Grid, part: Part) -> List<Cut> fails Overflow {
  vertices = List.filled_by(polygon.size(), at => polygon.vertex(at))
  corners = vertices.map(corner => Corner(grid.coordinates_of(corner)))
  is_mirrored = grid.is_mirrored()
  var cuts = List<Cut>(), edges = List<Kept>()
  for at in 0..corners.size {
    next = (at + 1) % corners.size
    (start, end) = if is_mirrored { (next, at) } else { (at, next) }
    line = Line.through(corners[start].vertex, corners[end].vertex)
    kept = Kept {
      by_caller: Line.through(vertices[at], vertices[next]).keeps_its_points(),
      by_grid: line.keeps_its_points(),
    }

    is_rising = corners[start].vertex.compare(corners[end].vertex) < 0
    (low, high) = if is_rising { (start, end) } else { (end, start) }
    weight = if part is :border { 0 } else { line.a.sign() }
    add_edge(edit cuts, line, corners[low], corners[high], weight, kept.correction(part))
    edges.push(kept)
  }

  for at, corner in corners {
    if not (corner.column.is_whole() and corner.row.is_whole()) { continue }
    before = edges[(at - 1).floor_mod(edges.size)]
    kept = Kept.at_corner(before, edges[at], turn_at(vertices, at) < 0)
    add_span(
      edit cuts,
      corner.row.floor,
      corner.column.floor,
      corner.column.floor,
      kept.correction(part),
    )
  }

  cuts
}

// Adds an edge's own cut, which has this weight, and the correction for the points between its
// ends. `low` is its bottom end, or its left one if it's level.
fn add_edge(
  edit cuts: List<Cut>,
  line: Line,
  low: Corner,
  high: Corner,
  weight: Int,
  correction: Int,
) {
  if line.a.sign() == 0 {
    if low.row.is_whole() {
      add_span(edit cuts, low.row.floor, low.column.next(), high.column.previous(), correction)
    }

    return
  }

  if low.row.is_whole() {
    add_cut(edit cuts, Path.upright(low.column.ceiling), low.row.floor, low.row.floor, weight)
  }

  // These two paths only differ where the edge goes through a point.
  (first, last) = (low.row.next(), high.row.previous())
  add_cut(edit cuts, Path.at(line), first, last, weight + correction)
  add_cut(edit cuts, Path.after(line), first, last, -correction)
}
