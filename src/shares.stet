// Sorts a list of grid points into the parcels that claim them.

import parallel
import ./grid { Grid, GridPoint }
import ./shape { Shape }
import ./terms { Overflow }

// The points that each parcel claims, in the parcels' order, and those that none does. Each list
// keeps the order and the repeats that the points were given with.
pub data Shares { claimed: List<List<GridPoint>>, unclaimed: List<GridPoint> }

// A parcel claims the points of its half-open part. It fails if any parcel's closed part overflows,
// whatever the points.
pub fn Shares.of(grid: Grid, parcels: [Shape], points: [GridPoint]) -> Shares fails Overflow {
  holdings = parallel.map(parcels, parcel => Holding.of(parcel, grid, points))
  claimed = holdings.map(holding => holding.closed.filter(point => holding.half_open.has(point)))
  Shares { unclaimed: left_over(points, claimed), claimed }
}

// The given points that are in two parts of one parcel.
data Holding { closed: List<GridPoint>, half_open: Set<GridPoint> }

fn Holding.of(parcel: Shape, grid: Grid, points: [GridPoint]) -> Holding fails Overflow {
  (closed, half_open) = (parcel.points(grid, :closed), parcel.points(grid, :half_open))
  found = points.filter(point => closed.has(point))
  Holding { half_open: Set.of(found.filter(point => half_open.has(point))), closed: found }
}

fn left_over(points: [GridPoint], claimed: [List<GridPoint>]) -> List<GridPoint> {
  var owned = Set<GridPoint>()
  for share in claimed { owned.extend(share) }
  points.filter(point => not owned.has(point))
}
