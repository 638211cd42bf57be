// What a polygon's edges mean for one grid point, in exact numbers. The claims about a polygon's
// stairs are stated in these terms, and so is the half-open rule.

import ../grid { Grid, GridPoint }
import ../numbers/geometry { Place, advance, is_between, is_same, rise, turn }
import ../terms { Part }
import ./polygon { Polygon }

// An edge from `start` to `end` that has the polygon on its left, and the corner before it.
internal spec data Bend { before: Place, start: Place, end: Place }

internal spec fn bend_at(polygon: Polygon, at: Int) -> Bend {
  Bend {
    before: polygon.corners.place(at - 1),
    start: polygon.corners.place(at),
    end: polygon.corners.place(at + 1),
  }
}

internal spec fn Bend.turns_inward(self) -> Bool { turn(@before, @start, @end) < 0 }

// The half-open rule keeps an edge that goes down, or one that's level and goes to the right.
internal spec fn is_kept(start: Place, end: Place) -> Bool {
  rise(start, end) < 0 or (rise(start, end) == 0 and advance(start, end) > 0)
}

// The same by columns and rows, where the inside is on the right if the grid is mirrored.
internal spec fn is_kept_on(grid: Grid, start: Place, end: Place) -> Bool {
  if grid.is_mirrored {
    is_kept(grid.place_of(end), grid.place_of(start))
  } else {
    is_kept(grid.place_of(start), grid.place_of(end))
  }
}

internal spec fn place_of(point: GridPoint) -> Place {
  Place { x: point.column, y: point.row, scale: 1 }
}

internal spec fn Bend.starts_at(self, grid: Grid, point: GridPoint) -> Bool {
  is_same(place_of(point), grid.place_of(@start))
}

internal spec fn Bend.passes(self, grid: Grid, point: GridPoint) -> Bool {
  is_between(place_of(point), grid.place_of(@start), grid.place_of(@end))
}

// The edge crosses the point's row, at the point or left of it. Its top doesn't count.
internal spec fn crosses_up_to(low: Place, high: Place, point: Place) -> Bool {
  rise(low, point) >= 0 and rise(point, high) > 0 and turn(low, high, point) <= 0
}

// 1 if the point's row has entered the polygon across this edge, and -1 if it has left it.
internal spec fn Bend.crossing(self, grid: Grid, point: GridPoint) -> Int {
  (start, end) = (grid.place_of(@start), grid.place_of(@end))
  entered = Int(crosses_up_to(end, start, place_of(point)))
    - Int(crosses_up_to(start, end, place_of(point)))
  if grid.is_mirrored { -entered } else { entered }
}

// Whether the point is on the edge or at its start, and is kept there, given which edges are.
internal spec fn Bend.keeps(
  self,
  grid: Grid,
  point: GridPoint,
  arriving: Bool,
  leaving: Bool,
) -> Bool {
  at_start = if @turns_inward() { arriving or leaving } else { arriving and leaving }
  (@passes(grid, point) and leaving) or (@starts_at(grid, point) and at_start)
}

// Over all the edges, this adds up to 1 for a point that's strictly inside. The crossings alone
// would also count the points that the half-open rule keeps by columns and rows.
internal spec fn Bend.depth(self, grid: Grid, point: GridPoint) -> Int {
  @crossing(grid, point)
    - Int(@keeps(grid, point, is_kept_on(grid, @before, @start), is_kept_on(grid, @start, @end)))
}

internal spec fn Bend.touches(self, grid: Grid, point: GridPoint) -> Bool {
  @passes(grid, point) or @starts_at(grid, point)
}

internal spec fn Bend.claims(self, grid: Grid, point: GridPoint) -> Bool {
  @keeps(grid, point, is_kept(@before, @start), is_kept(@start, @end))
}

internal spec fn Bend.weight(self, grid: Grid, part: Part, point: GridPoint) -> Int {
  match part {
    :interior => @depth(grid, point)
    :border => Int(@touches(grid, point))
    :closed => @depth(grid, point) + Int(@touches(grid, point))
    :half_open => @depth(grid, point) + Int(@claims(grid, point))
  }
}

internal spec fn weight_along(
  polygon: Polygon,
  edges: [Int],
  grid: Grid,
  part: Part,
  point: GridPoint,
) -> Int {
  edges.sum(at => bend_at(polygon, at).weight(grid, part, point))
}

// This is 1 if the point is in that part of the polygon, and otherwise 0.
pub spec fn weight_in(polygon: Polygon, grid: Grid, part: Part, point: GridPoint) -> Int {
  weight_along(polygon, range_list(0, polygon.corners.size()), grid, part, point)
}

// A direction in the caller's x and y.
internal spec data Heading { x: Int, y: Int }

spec fn Heading.is_left_of(self, start: Place, end: Place) -> Bool {
  advance(start, end) * @y - rise(start, end) * @x > 0
}

// The point is on this edge or at its start, and a short step from there in this direction leads
// inside the polygon.
spec fn Bend.opens_toward(self, grid: Grid, point: GridPoint, heading: Heading) -> Bool {
  (arriving, leaving) = (heading.is_left_of(@before, @start), heading.is_left_of(@start, @end))
  (@passes(grid, point) and leaving)
    or (@starts_at(grid, point)
      and if @turns_inward() { arriving or leaving } else { arriving and leaving })
}

// The point is on both outlines, and some one step from it leads inside both polygons.
pub spec fn overlap_at(mine: Polygon, yours: Polygon, grid: Grid, point: GridPoint) -> Bool {
  any my_edge in 0..mine.corners.size() {
    any your_edge in 0..yours.corners.size() {
      bend_at(mine, my_edge).overlaps(bend_at(yours, your_edge), grid, point)
    }
  }
}

spec fn Bend.overlaps(self, other: Bend, grid: Grid, point: GridPoint) -> Bool {
  any heading: Heading {
    @opens_toward(grid, point, heading) and other.opens_toward(grid, point, heading)
  }
}

// The half-open rule keeps a point just if a step to the right, and a far smaller one up, leads
// inside. It's far enough smaller once `flatness` is more than both edges' widths.
pub proof fn kept_points_open_to_the_right(
  bend: Bend,
  grid: Grid,
  point: GridPoint,
  flatness: Int,
) {
  require flatness > bend.width()
  claim bend.claims(grid, point) == bend.opens_toward(grid, point, Heading { x: flatness, y: 1 })
}

internal spec fn Bend.width(self) -> Int {
  (arriving, leaving) = (advance(@before, @start), advance(@start, @end))
  max(max(arriving, -arriving), max(leaving, -leaving))
}

pub proof fn claimed_points_overlap(mine: Polygon, yours: Polygon, grid: Grid, point: GridPoint) {
  claim if is_claimed(mine, grid, point) and is_claimed(yours, grid, point) {
    overlap_at(mine, yours, grid, point)
  }

  some_edge_claims(mine, grid, point)
  some_edge_claims(yours, grid, point)
  if claiming_edge(mine, grid, point) is some(my_edge)
      and claiming_edge(yours, grid, point) is some(your_edge) {
    claimed_bends_overlap(bend_at(mine, my_edge), bend_at(yours, your_edge), grid, point)
  }
}

// The half-open set has the point, and the interior hasn't.
internal spec fn is_claimed(polygon: Polygon, grid: Grid, point: GridPoint) -> Bool {
  weight_in(polygon, grid, :half_open, point) != weight_in(polygon, grid, :interior, point)
}

spec fn claiming_edge(polygon: Polygon, grid: Grid, point: GridPoint) -> Int? {
  range_list(0, polygon.corners.size()).find_where(at => bend_at(polygon, at).claims(grid, point))
}

proof fn some_edge_claims(polygon: Polygon, grid: Grid, point: GridPoint) {
  claim if is_claimed(polygon, grid, point) { claiming_edge(polygon, grid, point) is not none }

  if claiming_edge(polygon, grid, point) is none {
    prove every at in range_list(0, polygon.corners.size()) {
      bend_at(polygon, at).weight(grid, :half_open, point)
        == bend_at(polygon, at).weight(grid, :interior, point)
    }
  }
}

proof fn claimed_bends_overlap(mine: Bend, yours: Bend, grid: Grid, point: GridPoint) {
  require mine.claims(grid, point), yours.claims(grid, point)
  claim mine.overlaps(yours, grid, point)

  flatness = max(mine.width(), yours.width()) + 1

  // The same step leads inside both.
  kept_points_open_to_the_right(mine, grid, point, flatness)
  kept_points_open_to_the_right(yours, grid, point, flatness)
}
