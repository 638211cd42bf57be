// Sorts a list of grid points into the parcels that claim them.

import parallel
import ./grid { Grid, GridPoint }
import ./neighbors { on_shared_edges }
import ./shape { Shape }
import ./terms { Overflow }

// The points that each parcel claims, in the parcels' order, and those that none does. Each list
// keeps the order and the repeats that the points were given with.
pub data Shares { claimed: List<List<GridPoint>>, unclaimed: List<GridPoint> }

// A parcel claims the points of its half-open part, and those of its border that are in no parcel's
// half-open part. But of the parcels that share an edge at such a point, only the first claims it.
// Fails if any parcel's closed part overflows, whatever the points.
pub fn Shares.of(grid: Grid, parcels: [Shape], points: [GridPoint]) -> Shares fails Overflow {
  holdings = parallel.map(parcels, parcel => Holding.of(parcel, grid, points))
  var taken = Set<GridPoint>()
  for holding in holdings { taken.add_all(holding.half_open) }
  ceded = seen_earlier(on_shared_edges(grid, parcels, contested(holdings, taken)))
  claimed = List.filled_by(parcels.size, at => holdings[at].share(taken, ceded[at]))
  Shares { unclaimed: left_over(points, claimed), claimed }
}

// The given points that are in two parts of one parcel.
data Holding { closed: List<GridPoint>, half_open: Set<GridPoint> }

fn Holding.of(parcel: Shape, grid: Grid, points: [GridPoint]) -> Holding fails Overflow {
  (closed, half_open) = (parcel.points(grid, :closed), parcel.points(grid, :half_open))
  found = points.filter(point => closed.has(point))
  Holding { half_open: Set.of(found.filter(point => half_open.has(point))), closed: found }
}

// `taken` has the points of every half-open part, and `ceded` those that a neighbor comes first
// for.
fn Holding.share(self, taken: Set<GridPoint>, ceded: Set<GridPoint>) -> List<GridPoint> {
  @closed.filter(point => @half_open.has(point) or not (taken.has(point) or ceded.has(point)))
}

// Returns, for each parcel, the points of the outer fence that another parcel has too.
fn contested(holdings: [Holding], taken: Set<GridPoint>) -> List<List<GridPoint>> {
  fences = holdings.map(holding => Set.of(holding.closed.filter(point => not taken.has(point))))
  var holders = Map<GridPoint, Int>()
  for fence in fences {
    for point in fence { holders.increment(point) }
  }

  fences.map(fence => fence.keys().filter(point => holders.get(point) != 1))
}

// Returns, for each set, its points that an earlier one has too.
fn seen_earlier(sets: [Set<GridPoint>]) -> List<Set<GridPoint>> {
  var repeats = List<Set<GridPoint>>(), seen = Set<GridPoint>()
  for set in sets {
    repeats.push(set.intersection(seen))
    seen.add_all(set)
  }

  repeats
}

fn left_over(points: [GridPoint], claimed: [List<GridPoint>]) -> List<GridPoint> {
  var owned = Set<GridPoint>()
  for share in claimed { owned.extend(share) }
  points.filter(point => not owned.has(point))
}
