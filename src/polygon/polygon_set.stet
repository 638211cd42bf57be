// Makes a set of a polygon's points. It's a table if that's little work, and otherwise a lazy set.

import ../grid { Grid, GridPoint }
import ../lazy/layer { weight_of }
import ../lazy/stair { Stair, count_all }
import ../lazy/sum { Sum }
import ../numbers/whole { Whole }
import ../point_set { PointSet }
import ../table/run_table { RunTable }
import ../table/tabulate { checked_table, is_worth_a_table }
import ../table/tracks { Tracks }
import ../terms { Overflow, Part, checked_count }
import ./bend { weight_along, weight_in }
import ./crossings { Placing }
import ./edge_sums { EdgeSums, are_rising }
import ./polygon { Polygon }
import ./polygon_stairs { all_edges, stairs_along }

pub fn polygon_points(polygon: Polygon, grid: Grid, part: Part) -> PointSet fails Overflow {
  claim if succeeds { is_set_of(result, polygon, grid, part) }

  // Whether a draft is worth finishing depends on the stairs of its unclear edges. If it isn't, the
  // lazy set needs those too.
  draft = Draft.of(polygon, grid, part)
  unclear: [Int] = if draft is some(started) { started.sums.unclear } else { [] }
  stairs = stairs_along(polygon, grid, part, unclear)
  if draft is some(started) and is_worth_a_table(started.tracks, polygon.corners.size(), stairs) {
    return PointSet.of_table(started.finish(stairs))
  }

  PointSet.of_sum(Sum { stairs: with_other_edges(stairs, unclear, polygon, grid, part) })
}

// What floats can do toward a table. It still needs exact stairs for the edges that aren't clear.
data Draft { tracks: Tracks, sums: EdgeSums }

// Returns none for a border, and for a polygon that doesn't suit floats or is too large for a
// table.
fn Draft.of(polygon: Polygon, grid: Grid, part: Part) -> Draft? {
  claim if result is some(draft) { are_rising(draft.sums.unclear, polygon.corners.size()) }

  if part is :border { return none }
  spots = try polygon.spots()
  placing = try Placing.of(spots, try grid.frame)
  tracks = try Tracks.of(spots, placing)
  if not is_worth_a_table(tracks, spots.size) { return none }
  Draft { tracks, sums: EdgeSums.of(spots, placing, grid.is_mirrored) }
}

// The stairs are those of the unclear edges.
fn Draft.finish(take self, stairs: [Stair]) -> RunTable fails Overflow {
  var tracks = take @tracks
  count = checked_count(count_all(stairs).add(Whole(@sums.total)))
  tracks.replace(@sums.unclear, stairs)
  checked_table(tracks, count)
}

// Takes the stairs of some of the polygon's edges, and returns those of them all.
fn with_other_edges(
  take stairs: List<Stair>,
  edges: [Int],
  polygon: Polygon,
  grid: Grid,
  part: Part,
) -> List<Stair> fails Overflow {
  proved require are_rising(edges, polygon.corners.size())
  proved require every point: GridPoint {
    weight_of(stairs, point) == weight_along(polygon, edges, grid, part, point)
  }

  claim if succeeds {
    every point: GridPoint {
      weight_of(result, point) == weight_in(polygon, grid, part, point)
    }
  } by {
    other_edges_are_the_rest(polygon, edges, polygon.corners.size(), grid, part, point)
  }

  done = Set.of(edges)
  var others = all_edges(polygon)
  others.retain(at => not done.has(at))
  prove others == range_list(0, polygon.corners.size()).filter(at => not edges.has(at))
  stairs_along(polygon, grid, part, others, stairs)
}

// Unless it's a table, whose runs come from floats, the set gives each point the weight that the
// polygon's outline does.
pub spec fn is_set_of(set: PointSet, polygon: Polygon, grid: Grid, part: Part) -> Bool {
  if set.layout is :lazy(lazy) {
    lazy.sum.is_exact() and every point: GridPoint {
      lazy.sum.weight_at(point) == weight_in(polygon, grid, part, point)
    }
  } else {
    true
  }
}

proof fn other_edges_are_the_rest(
  polygon: Polygon,
  edges: [Int],
  end: Int,
  grid: Grid,
  part: Part,
  point: GridPoint,
) {
  require end >= 0, are_rising(edges, end)
  decreases end

  spec others = range_list(0, end).filter(at => not edges.has(at))
  claim weight_along(polygon, edges, grid, part, point)
      + weight_along(polygon, others, grid, part, point)
    == weight_along(polygon, range_list(0, end), grid, part, point)

  if end > 0 {
    earlier = if edges.last() == end - 1 { edges[..edges.size - 1] } else { edges }
    other_edges_are_the_rest(polygon, earlier, end - 1, grid, part, point)
    prove range_list(0, end) == range_list(0, end - 1) + [end - 1]
    prove edges.has(end - 1) == (edges.last() == end - 1)
    prove every at in 0..end - 1 { edges.has(at) == earlier.has(at) }
    filter_same(range_list(0, end - 1), at => not edges.has(at), at => not earlier.has(at))
  }
}
