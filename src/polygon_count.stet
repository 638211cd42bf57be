// Counts a polygon's points, with floats for its clear edges and exact cuts for the rest.

import ./crossings { Placing }
import ./cut { Cut, count_all }
import ./edge_sums { EdgeSums }
import ./grid { Grid }
import ./polygon { Polygon }
import ./polygon_cuts { each_edge }
import ./terms { Counts, Overflow, Part, checked_count }
import ./whole { Whole }

internal fn count_polygon(polygon: Polygon, grid: Grid) -> Counts fails Overflow {
  if polygon.spots is some(spots)
      and grid.frame is some(frame)
      and Placing.of(spots, frame) is some(placing) {
    sums = EdgeSums.of(spots, placing, grid.is_mirrored)
    if sums.unclear.is_empty() {
      return Counts { interior: checked_count(Whole(sums.total)), border: 0 }
    }

    return count_edges(polygon, grid, sums.unclear, sums.total)
  }

  count_edges(polygon, grid, all_edges(polygon), 0)
}

// Counts exactly along these edges, given what all the others add to the interior.
fn count_edges(polygon: Polygon, grid: Grid, edges: [Int], others: i128) -> Counts fails Overflow {
  var interior = Whole(others), border = Whole(0), cuts = List<Cut>()
  each_edge(polygon, grid, edges, edge => {
    edge.add_cuts(edit cuts, :interior)
    interior = interior.add(count_all(cuts))
    cuts.clear()
    edge.add_cuts(edit cuts, :border)
    border = border.add(count_all(cuts))
    cuts.clear()
  })

  Counts { interior: checked_count(interior), border: checked_count(border) }
}

fn all_edges(polygon: Polygon) -> List<Int> { List.filled_by(polygon.size(), at => at) }

internal fn all_cuts(polygon: Polygon, grid: Grid, part: Part) -> List<Cut> fails Overflow {
  var cuts = List<Cut>()
  each_edge(polygon, grid, all_edges(polygon), edge => edge.add_cuts(edit cuts, part))
  cuts
}
