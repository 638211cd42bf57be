// Counts a polygon's points and makes sets of them, with floats for its clear edges and exact
// stairs for the rest.

import ./crossings { Placing }
import ./stair { Stair, count_all }
import ./layer { weight_of }
import ./disk { ClosedDisk }
import ./edge_sums { EdgeSums, are_rising }
import ./grid { Grid, GridPoint }
import ./bend { weight_along, weight_in }
import ./point_set { PointSet }
import ./polygon { Polygon }
import ./polygon_stairs { Stop, stairs_along }
import ./run_table { RunTable }
import ./sum { Sum }
import ./terms { Counts, Overflow, Part, Totals, checked_count }
import ./tracks { Tracks, tracks_around, tracks_needed }
import ./whole { Whole }

internal fn count_polygon(polygon: Polygon, grid: Grid) -> Counts fails Overflow {
  totals_of(polygon, grid).checked()
}

internal fn totals_of(polygon: Polygon, grid: Grid) -> Totals fails Overflow {
  if polygon.spots() is some(spots)
      and grid.frame is some(frame)
      and Placing.of(spots, frame) is some(placing) {
    sums = EdgeSums.of(spots, placing, grid.is_mirrored)
    if sums.unclear.is_empty() {
      return Totals { interior: Whole(sums.total), border: Whole(0) }
    }

    return count_edges(polygon, grid, sums.unclear, sums.total)
  }

  count_edges(polygon, grid, all_edges(polygon), 0)
}

// Counts exactly along these edges, given what all the others add to the interior.
fn count_edges(polygon: Polygon, grid: Grid, edges: [Int], others: i128) -> Totals fails Overflow {
  var interior = Whole(others), border = Whole(0), stairs = List<Stair>()
  var last: Stop? = none
  for at in edges {
    stop = Stop(last, polygon, grid, at)
    stop.edge.add_stairs(edit stairs, :interior)
    interior = interior.add(count_all(stairs))
    stairs.clear()
    stop.edge.add_stairs(edit stairs, :border)
    border = border.add(count_all(stairs))
    stairs.clear()
    last = stop
  }

  Totals { interior, border }
}

internal fn all_edges(polygon: Polygon) -> List<Int> {
  claim result == range_list(0, polygon.corners.size())

  List.filled_by(polygon.corners.size(), at => at)
}

// A table is only made if it takes no more work than this many crossings for each edge, so the
// time to make a set has a bound that doesn't depend on the polygon's size. A row and an exact
// track are each as much work as several crossings.
const work_per_edge = 2_048
const work_per_row = 4
const work_per_exact_track = 64

internal fn polygon_points(polygon: Polygon, grid: Grid, part: Part) -> PointSet fails Overflow {
  claim if succeeds { is_set_of(result, polygon, grid, part) }

  if part is not :border
      and polygon.spots() is some(spots)
      and grid.frame is some(frame)
      and Placing.of(spots, frame) is some(placing)
      and Tracks.of(spots, placing) is some(tracks)
      and spare_work(tracks, spots.size) is some(spare) {
    sums = EdgeSums.of(spots, placing, grid.is_mirrored)
    var stairs = stairs_along(polygon, grid, part, sums.unclear)
    if tracks_needed(stairs) <= spare / work_per_exact_track {
      return points_by_table(tracks, sums, stairs)
    }

    unclear = Set.of(sums.unclear)
    others = all_edges(polygon).filter(at => not unclear.has(at))
    stairs.append(stairs_along(polygon, grid, part, others))
    prove others == range_list(0, polygon.corners.size()).filter(at => not sums.unclear.has(at))
    prove every point: GridPoint {
      weight_of(stairs, point) == weight_in(polygon, grid, part, point)
    } by {
      other_edges_are_the_rest(polygon, sums.unclear, polygon.corners.size(), grid, part, point)
    }

    return PointSet.of_sum(Sum { stairs })
  }

  points_by_stairs(polygon, grid, part)
}

// Returns the work that's left for exact tracks, unless there's too much without any.
fn spare_work(tracks: Tracks, edges: Int) -> Size? {
  Size.of(work_per_edge * edges - tracks.crossings - work_per_row * tracks.extent.rows)
}

// The stairs are those of the unclear edges.
fn points_by_table(take tracks: Tracks, take sums: EdgeSums, stairs: [Stair]) -> PointSet
    fails Overflow {
  claim if succeeds { result.layout is :table(_) }

  count = checked_count(count_all(stairs).add(Whole(sums.total)))
  tracks.replace(sums.unclear, stairs)
  checked_table(tracks, count)
}

// Makes a table of the stairs less the closed disks inside them, unless that's too much work for an
// outline of this many edges.
internal fn table_of_stairs(stairs: [Stair], ponds: [ClosedDisk], edges: Int) -> PointSet? {
  var tracks = try Tracks.around(stairs, ponds)
  spare = try spare_work(tracks, edges)
  if tracks_needed(stairs) + tracks_around(ponds) > spare / work_per_exact_track { return none }
  tracks.replace([], stairs)
  for pond in ponds { tracks.add_disk(pond) }
  checked_table(tracks, count_all(stairs).expect_int() - ponds.sum(pond => pond.count))
}

fn checked_table(tracks: Tracks, count: Int) -> PointSet {
  table = RunTable.of(tracks)
  if table.count() != count { panic("the runs add up to the floor sums") }
  PointSet.of_table(table)
}

fn points_by_stairs(polygon: Polygon, grid: Grid, part: Part) -> PointSet fails Overflow {
  claim if succeeds { is_set_of(result, polygon, grid, part) }

  PointSet.of_sum(Sum { stairs: stairs_along(polygon, grid, part, all_edges(polygon)) })
}

// Unless it's a table, whose runs come from floats, the set gives each point the weight that the
// polygon's outline does.
internal spec fn is_set_of(set: PointSet, polygon: Polygon, grid: Grid, part: Part) -> Bool {
  if set.layout is :lazy(lazy) {
    lazy.sum.is_exact() and every point: GridPoint {
      lazy.sum.weight_at(point) == weight_in(polygon, grid, part, point)
    }
  } else {
    true
  }
}

proof fn other_edges_are_the_rest(
  polygon: Polygon,
  edges: [Int],
  end: Int,
  grid: Grid,
  part: Part,
  point: GridPoint,
) {
  require end >= 0, are_rising(edges, end)
  decreases end

  spec others = range_list(0, end).filter(at => not edges.has(at))
  claim weight_along(polygon, edges, grid, part, point)
      + weight_along(polygon, others, grid, part, point)
    == weight_along(polygon, range_list(0, end), grid, part, point)

  if end > 0 {
    earlier = if edges.last() == end - 1 { edges[..edges.size - 1] } else { edges }
    other_edges_are_the_rest(polygon, earlier, end - 1, grid, part, point)
    prove range_list(0, end) == range_list(0, end - 1) + [end - 1]
    prove edges.has(end - 1) == (edges.last() == end - 1)
    prove every at in 0..end - 1 { edges.has(at) == earlier.has(at) }
    filter_same(range_list(0, end - 1), at => not edges.has(at), at => not earlier.has(at))
  }
}
