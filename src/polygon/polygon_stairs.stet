// Turns a polygon on a grid into stairs.
//
// One stair for each edge, from its bottom row up to but not including its top, gives the polygon's
// points under the half-open rule as it applies to columns and rows. Each part that a caller can
// ask for differs from that only on the border, so each edge and corner then gets a correction.

part proofs/polygon_stairs

import ../grid { Grid, GridPoint }
import ../lazy/layer { weight_of }
import ../lazy/stair { Stair, Path, add_stair, add_span, rightward }
import ../numbers/geometry { Place, is_before, is_between, rise, advance, turn }
import ../numbers/whole { Whole, equal_by_value }
import ../plane { Line, Vertex, height_is_the_turn }
import ../terms { Overflow, Part, check_reach }
import ./bend as outline {
  Bend, bend_at, crosses_up_to, is_kept, is_kept_on, place_of, weight_along,
}
import ./polygon { Polygon }

// A coordinate, rounded both ways.
data Rounded { floor: Whole, ceiling: Whole }

fn Rounded.new(numerator: Whole, denominator: Whole) -> Rounded fails Overflow {
  require denominator.sign() > 0
  claim if succeeds { result.is_of(numerator.value(), denominator.value()) }

  floor = numerator.floor_div(denominator)
  proof equal_by_value(floor.mul(denominator), numerator)
  is_whole = floor.mul(denominator) == numerator
  rounded = Rounded { ceiling: floor.add(Whole(Int(not is_whole))), floor }
  check_reach(rounded.ceiling, rounded.floor)
  rounded
}

fn Rounded.is_whole(self) -> Bool {
  claim result == (@floor.value() == @ceiling.value())

  proof equal_by_value(@floor, @ceiling)
  @floor == @ceiling
}

fn Rounded.next(self) -> Whole { @floor.add(Whole(1)) }
fn Rounded.previous(self) -> Whole { @ceiling.sub(Whole(1)) }

// A corner, as a `place` in the caller's coordinates and a `vertex` in the grid's.
data Corner { place: Vertex, vertex: Vertex, column: Rounded, row: Rounded }

fn Corner.new(take place: Vertex, grid: Grid) -> Corner fails Overflow {
  claim if succeeds { result.is_at((old place).place(), grid) }

  vertex = grid.coordinates_of(place)
  (column, row) = (Rounded(vertex.x, vertex.scale), Rounded(vertex.y, vertex.scale))
  Corner { place, vertex, column, row }
}

// Whether the half-open rule keeps an edge or a corner, by the caller's x and y, and by columns
// and rows.
data Kept { by_caller: Bool, by_grid: Bool }

// The weight that a piece of the border needs, beyond what the edges' own stairs give it.
fn Kept.correction(self, part: Part) -> Int {
  match part {
    :interior => -Int(@by_grid)
    :border => 1
    :closed => 1 - Int(@by_grid)
    :half_open => Int(@by_caller) - Int(@by_grid)
  }
}

// A tiny step from a corner leads inside if it's on the inner side of both edges, or of either
// where the outline bends inward.
fn Kept.at_corner(before: Kept, after: Kept, bends_inward: Bool) -> Kept {
  if bends_inward {
    Kept {
      by_caller: before.by_caller or after.by_caller,
      by_grid: before.by_grid or after.by_grid,
    }
  } else {
    Kept {
      by_caller: before.by_caller and after.by_caller,
      by_grid: before.by_grid and after.by_grid,
    }
  }
}

// An edge, and the corner that it starts at. Its lines have the inside on their left, by the
// caller's x and y and by columns and rows.
internal type Edge {
  start: Corner,
  end: Corner,
  by_caller: Line,
  by_grid: Line,
  // This is none unless the corner is a grid point.
  start_kept: Kept? = none,
}

fn Edge.new(take start: Corner, take end: Corner, grid: Grid) -> Edge {
  claim result.start == old start
    and result.end == old end
    and result.has_lines(grid)
    and result.start_kept is none

  by_grid = if grid.is_mirrored {
    Line.through(end.vertex, start.vertex)
  } else {
    Line.through(start.vertex, end.vertex)
  }

  Edge { by_caller: Line.through(start.place, end.place), by_grid, start, end }
}

fn Edge.kept(self) -> Kept {
  Kept { by_caller: @by_caller.keeps_its_points(), by_grid: @by_grid.keeps_its_points() }
}

// Returns the next edge, which ends at this corner.
inline fn Edge.on_to(take self, take end: Corner, grid: Grid) -> Edge {
  spec bend = Bend {
    before: (old self).start.place.place(),
    start: (old self).end.place.place(),
    end: (old end).place.place(),
  }

  proved require @joins(@start.place.place(), @end.place.place(), grid),
    end.is_at(end.place.place(), grid)
  claim result.is_of(bend, grid)

  proof height_is_the_turn(@by_caller, bend.before, bend.start, bend.end)
  kept_before = @kept()
  Edge { end: start, by_caller: arriving, .. } = take self
  var edge = Edge(start, end, grid)
  if edge.start.column.is_whole() and edge.start.row.is_whole() {
    bends_inward = arriving.side(edge.end.place) < 0
    edge.start_kept = Kept.at_corner(kept_before, edge.kept(), bends_inward)
  }

  edge
}

// An edge and its position in the polygon.
internal type Stop { internal readonly edge: Edge, at: Int }

// Goes to the edge at a position, which is quickest from the one before it.
internal inline fn Stop.new(take last: Stop?, polygon: Polygon, grid: Grid, at: Int) -> Stop
    fails Overflow {
  proved require if last is some(stop) { stop.is_on(polygon, grid) }
  claim if succeeds { result.at == at and result.is_on(polygon, grid) }

  before = if take last is some(stop) and stop.at == at - 1 {
    stop.edge
  } else {
    Edge(
      Corner(polygon.corners.vertex(at - 1), grid),
      Corner(polygon.corners.vertex(at), grid),
      grid,
    )
  }

  Stop { edge: before.on_to(Corner(polygon.corners.vertex(at + 1), grid), grid), at }
}

pub fn all_edges(polygon: Polygon) -> List<Int> {
  claim result == range_list(0, polygon.corners.size())

  List.filled_by(polygon.corners.size(), at => at)
}

// Returns the stairs of the edges whose positions are given, which is quickest if they're in order.
// They come after any stairs that it's given.
pub fn stairs_along(
  polygon: Polygon,
  grid: Grid,
  part: Part,
  edges: [Int],
  take stairs: List<Stair> = [],
) -> List<Stair> fails Overflow {
  claim if succeeds {
    every point: GridPoint {
      weight_of(result, point)
        == weight_of(old stairs, point) + weight_along(polygon, edges, grid, part, point)
    }
  }

  var last: Stop? = none
  for at in edges {
    stop = Stop(last, polygon, grid, at)
    prove every point: GridPoint {
      stop.edge.weight_at(part, point) == bend_at(polygon, at).weight(grid, part, point)
    } by {
      edge_has_its_weight(stop.edge, bend_at(polygon, at), grid, part, point)
    }

    stop.edge.add_stairs(edit stairs, part)
    last = stop
  }

  stairs
}

// Adds the edge's own stair, and the corrections for its start and for the points between its ends.
internal fn Edge.add_stairs(self, edit stairs: List<Stair>, part: Part) {
  claim every point: GridPoint {
    weight_of(stairs, point) == weight_of(old stairs, point) + @weight_at(part, point)
  }

  if @start_kept is some(kept) {
    column = @start.column.floor
    add_span(edit stairs, @start.row.floor, column, column, kept.correction(part))
  }

  weight = if part is :border { 0 } else { @by_grid.a.sign() }
  if @start.vertex.compare(@end.vertex) < 0 {
    add_edge(edit stairs, @by_grid, @start, @end, weight, @kept().correction(part))
  } else {
    add_edge(edit stairs, @by_grid, @end, @start, weight, @kept().correction(part))
  }
}

// Adds an edge's own stair, which has this weight, and the correction for the points between its
// ends. `low` is its bottom end, or its left one if it's level.
fn add_edge(
  edit stairs: List<Stair>,
  line: Line,
  low: Corner,
  high: Corner,
  weight: Int,
  correction: Int,
) {
  claim every point: GridPoint {
    weight_of(stairs, point)
      == weight_of(old stairs, point)
        + (if is_beyond(line, low, high, point) { weight } else { 0 })
        + if is_along(line, low, high, point) { correction } else { 0 }
  }

  if line.a.sign() == 0 {
    if low.row.is_whole() {
      add_span(edit stairs, low.row.floor, low.column.next(), high.column.previous(), correction)
    }

    return
  }

  if low.row.is_whole() {
    add_stair(edit stairs, Path.upright(low.column.ceiling), low.row.floor, low.row.floor, weight)
  }

  // These two paths only differ where the edge goes through a point.
  (first, last) = (low.row.next(), high.row.previous())
  add_stair(edit stairs, Path.at(line), first, last, weight + correction)
  add_stair(edit stairs, Path.after(line), first, last, -correction)
}
