// Sorts a list of grid points into the parcels that claim them.

import parallel
import ./grid { Grid, GridPoint }
import ./holdings { Holding, are_within_closed, divide, is_picked_from, left_over, picking_twice }
import ./shape { Shape }
import ./terms { Overflow, Part }

// The points that each parcel claims, in the parcels' order, and those that none does. Each list
// keeps the order and the repeats that the points were given with.
pub data Shares { claimed: List<List<GridPoint>>, unclaimed: List<GridPoint> }

// A parcel claims the points of its half-open part. A point that's in no parcel's half-open part
// goes to the first that has it on its border, and to no other.
// Fails if any parcel's closed part overflows, whatever the points.
pub fn Shares.of(grid: Grid, parcels: [Shape], points: [GridPoint]) -> Shares fails Overflow {
  claim if succeeds {
    every parcel in parcels { parcel.points(grid, :closed) returns _ }
  }

  // A parcel claims its half-open points, and none outside its closed part.
  claim if succeeds {
    result.claimed.size == parcels.size and every at, share in result.claimed {
      (every point in share {
        points.has(point) and is_in(parcels[at], grid, :closed, point)
      })
        and every point in points {
          if is_kept_by(parcels[at], grid, point) { share.has(point) }
        }
    }
  }

  // It never takes a point of its border from a parcel that has it by the half-open rule.
  claim if succeeds {
    every at, share in result.claimed {
      every point in share {
        is_kept_by(parcels[at], grid, point)
          or not any parcel in parcels { is_kept_by(parcel, grid, point) }
      }
    }
  }

  // Nor does it take one that an earlier parcel has on its border.
  claim if succeeds {
    every at, share in result.claimed {
      every point in share {
        is_kept_by(parcels[at], grid, point)
          or not any earlier in 0..at { is_in(parcels[earlier], grid, :closed, point) }
      }
    }
  }

  // No point is billed twice, unless both parcels have it by the half-open rule.
  claim if succeeds {
    every at, share in result.claimed {
      every earlier in 0..at {
        every point in share {
          if result.claimed[earlier].has(point) {
            is_kept_by(parcels[earlier], grid, point) and is_kept_by(parcels[at], grid, point)
          }
        }
      }
    }
  }

  claim if succeeds {
    every share in result.claimed { is_picked_from(share, points) }
  }

  // A point is unclaimed just if it's in no parcel's closed part, and just if no parcel claims it.
  claim if succeeds {
    every point in points {
      result.unclaimed.has(point)
        == not any parcel in parcels { is_in(parcel, grid, :closed, point) }
    }
  }

  claim if succeeds {
    result.unclaimed == points.filter(point => not result.claimed.any(share => share.has(point)))
  }

  holdings = parallel.map(parcels, parcel => holding_of(parcel, grid, points))
  prove are_within_closed(holdings)
  claimed = divide(holdings)
  prove every at, share in claimed { is_picked_from(share, points) } by {
    picking_twice(share, holdings[at].closed, points)
  }

  prove every at, parcel in parcels {
    every point in points {
      if is_in(parcel, grid, :closed, point) {
        holdings[at].closed.has(point) and claimed.any(share => share.has(point))
      }
    }
  }

  Shares { unclaimed: left_over(points, claimed), claimed }
}

fn holding_of(parcel: Shape, grid: Grid, points: [GridPoint]) -> Holding fails Overflow {
  claim if succeeds { parcel.points(grid, :closed) returns _ }
  claim if succeeds { is_picked_from(result.closed, points) }
  claim if succeeds {
    every point: GridPoint {
      result.closed.has(point) == (points.has(point) and is_in(parcel, grid, :closed, point))
        and result.half_open.has(point)
          == (result.closed.has(point) and is_in(parcel, grid, :half_open, point))
    }
  }

  (closed, half_open) = (parcel.points(grid, :closed), parcel.points(grid, :half_open))
  found = points.filter(point => closed.has(point))
  Holding { half_open: Set.of(found.filter(point => half_open.has(point))), closed: found }
}

spec fn is_in(parcel: Shape, grid: Grid, part: Part, point: GridPoint) -> Bool {
  parcel.points(grid, part) returns set and set.has(point) returns _ and set.has(point)
}

// That the closed part has all of the half-open one is only tested, so this asks for both.
spec fn is_kept_by(parcel: Shape, grid: Grid, point: GridPoint) -> Bool {
  is_in(parcel, grid, :half_open, point) and is_in(parcel, grid, :closed, point)
}
