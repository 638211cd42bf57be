// Counts a polygon's points, with floats for its clear edges and exact stairs for the rest.

import ../grid { Grid }
import ../lazy/stair { Stair, count_all }
import ../numbers/whole { Whole }
import ../terms { Counts, Overflow, Totals }
import ./crossings { Placing }
import ./edge_sums { EdgeSums }
import ./polygon { Polygon }
import ./polygon_stairs { Stop, all_edges }

pub fn count_polygon(polygon: Polygon, grid: Grid) -> Counts fails Overflow {
  totals_of(polygon, grid).checked()
}

pub fn totals_of(polygon: Polygon, grid: Grid) -> Totals fails Overflow {
  if polygon.spots() is some(spots)
      and grid.frame is some(frame)
      and Placing.of(spots, frame) is some(placing) {
    sums = EdgeSums.of(spots, placing, grid.is_mirrored)
    if sums.unclear.is_empty() {
      return Totals { interior: Whole(sums.total), border: Whole(0) }
    }

    return count_edges(polygon, grid, sums.unclear, sums.total)
  }

  count_edges(polygon, grid, all_edges(polygon), 0)
}

// Counts exactly along these edges, given what all the others add to the interior.
fn count_edges(polygon: Polygon, grid: Grid, edges: [Int], others: i128) -> Totals fails Overflow {
  var interior = Whole(others), border = Whole(0), stairs = List<Stair>()
  var last: Stop? = none
  for at in edges {
    stop = Stop(last, polygon, grid, at)
    stop.edge.add_stairs(edit stairs, :interior)
    interior = interior.add(count_all(stairs))
    stairs.clear()
    stop.edge.add_stairs(edit stairs, :border)
    border = border.add(count_all(stairs))
    stairs.clear()
    last = stop
  }

  Totals { interior, border }
}
