// Decides which parcels claim each point, once it's known which of their parts have it.

import ./grid { GridPoint }

// The given points that are in two parts of one parcel.
internal data Holding { closed: List<GridPoint>, half_open: Set<GridPoint> }

// Returns the points that the half-open rule gives to some parcel.
fn taken_points(holdings: [Holding]) -> Set<GridPoint> {
  claim is_taken_by(result, holdings)

  var taken = Set<GridPoint>()
  for holding in holdings { taken.add_all(holding.half_open) }

  taken
}

// Returns the points that each parcel claims.
internal fn divide(holdings: [Holding]) -> List<List<GridPoint>> {
  claim result.size == holdings.size and every at, share in result { is_share(share, holdings, at) }

  // No point of a closed part is lost. If the condition were a `proved require`, each program that
  // imports the package would have to prove it again.
  claim if are_within_closed(holdings) {
    every holding in holdings {
      every point in holding.closed {
        any share in result { share.has(point) }
      }
    }
  }

  taken = taken_points(holdings)
  var claimed = List<List<GridPoint>>(), held_earlier = Set<GridPoint>()
  for at, holding in holdings {
    invariant claimed.size == at
      and every done, share in claimed { is_share(share, holdings, done) }

    invariant every point: GridPoint {
      held_earlier.has(point) == any done in 0..at { holdings[done].closed.has(point) }
    }

    invariant every point: GridPoint {
      if held_earlier.has(point) and not taken.has(point) {
        any share in claimed { share.has(point) }
      }
    }

    own = holding.closed.filter(point => {
      holding.half_open.has(point) or not (taken.has(point) or held_earlier.has(point))
    })

    prove is_picked_from(own, holding.closed) by {
      filter_same(
        holding.closed,
        point => own.has(point),
        point => holding.half_open.has(point) or not (taken.has(point) or held_earlier.has(point)),
      )
    }

    claimed.push(own)
    held_earlier.extend(holding.closed)
  }

  claimed
}

internal fn left_over(points: [GridPoint], claimed: [List<GridPoint>]) -> List<GridPoint> {
  claim result == points.filter(point => not claimed.any(share => share.has(point)))

  var owned = Set<GridPoint>()
  for at, share in claimed {
    invariant every point: GridPoint {
      owned.has(point) == claimed[..at].any(done => done.has(point))
    }

    owned.extend(share)
  }

  points.filter(point => not owned.has(point))
}

spec fn is_taken_by(taken: Set<GridPoint>, holdings: [Holding]) -> Bool {
  every point: GridPoint {
    taken.has(point) == any holding in holdings { holding.half_open.has(point) }
  }
}

internal spec fn are_within_closed(holdings: [Holding]) -> Bool {
  every holding in holdings {
    every point: GridPoint {
      if holding.half_open.has(point) { holding.closed.has(point) }
    }
  }
}

spec fn is_share(share: [GridPoint], holdings: [Holding], at: Int) -> Bool {
  require 0 <= at < holdings.size

  is_picked_from(share, holdings[at].closed) and every point: GridPoint {
    is_taken = any holding in holdings { holding.half_open.has(point) }
    is_held_earlier = any earlier in 0..at { holdings[earlier].closed.has(point) }
    share.has(point)
      == (holdings[at].closed.has(point)
        and (holdings[at].half_open.has(point) or not (is_taken or is_held_earlier)))
  }
}

// The share has its points in the order that they were given, and as many times.
internal spec fn is_picked_from(share: [GridPoint], points: [GridPoint]) -> Bool {
  share == points.filter(point => share.has(point))
}

internal proof fn picking_twice(share: [GridPoint], found: [GridPoint], points: [GridPoint]) {
  require is_picked_from(share, found), is_picked_from(found, points)
  claim is_picked_from(share, points)

  narrower_filter_wins(share, found, points)
}

proof fn narrower_filter_wins(share: [GridPoint], found: [GridPoint], points: [GridPoint]) {
  require every point in share { found.has(point) }
  decreases points.size
  claim points.filter(point => found.has(point)).filter(point => share.has(point))
    == points.filter(point => share.has(point))

  if not points.is_empty() {
    narrower_filter_wins(share, found, points[..points.size - 1])
  }
}
