// Decides which parcels claim each point, once it's known which of their parts have it.

import ./grid { GridPoint }

// The given points that are in two parts of one parcel.
internal data Holding { closed: List<GridPoint>, half_open: Set<GridPoint> }

// Returns the points that the half-open rule gives to some parcel.
internal fn taken_points(holdings: [Holding]) -> Set<GridPoint> {
  claim is_taken_by(result, holdings)

  var taken = Set<GridPoint>()
  for holding in holdings { taken.add_all(holding.half_open) }

  taken
}

// Returns, for each parcel, its points of the outer fence that another parcel has too.
internal fn contested(holdings: [Holding], taken: Set<GridPoint>) -> List<List<GridPoint>> {
  claim result.size == holdings.size and every at, points in result {
    every point in points { holdings[at].closed.has(point) }
  }

  fences = holdings.map(holding => Set.of(holding.closed.filter(point => not taken.has(point))))
  var holders = Map<GridPoint, Int>()
  for fence in fences {
    for point in fence { holders.increment(point) }
  }

  fences.map(fence => fence.keys().filter(point => holders.get(point) != 1))
}

// Returns the points that each parcel claims. `shared` has each one's points of the outer fence
// at which it shares an edge, and such a point goes to the first that has it.
internal fn divide(
  holdings: [Holding],
  taken: Set<GridPoint>,
  shared: [Set<GridPoint>],
) -> List<List<GridPoint>> {
  require shared.size == holdings.size
  claim result.size == holdings.size
    and every at, share in result { is_share(share, holdings[at], taken, shared, at) }

  // No point of a closed part is lost. If the condition were a `proved require`, each program that
  // imports the package would have to prove it again.
  claim if is_taken_by(taken, holdings) and are_within_closed(holdings, shared) {
    every holding in holdings {
      every point in holding.closed {
        any share in result { share.has(point) }
      }
    }
  }

  var claimed = List<List<GridPoint>>(), settled = Set<GridPoint>()
  for at, holding in holdings {
    invariant claimed.size == at
      and every done, share in claimed { is_share(share, holdings[done], taken, shared, done) }

    invariant every point: GridPoint {
      settled.has(point) == any done in 0..at { shared[done].has(point) }
    }

    invariant every point: GridPoint {
      if are_within_closed(holdings, shared) and settled.has(point) and not taken.has(point) {
        any share in claimed { share.has(point) }
      }
    }

    claimed.push(holding.closed.filter(point => {
      is_ceded = shared[at].has(point) and settled.has(point)
      holding.half_open.has(point) or not (taken.has(point) or is_ceded)
    }))

    settled.add_all(shared[at])
  }

  claimed
}

internal fn left_over(points: [GridPoint], claimed: [List<GridPoint>]) -> List<GridPoint> {
  claim result == points.filter(point => not claimed.any(share => share.has(point)))

  var owned = Set<GridPoint>()
  for at, share in claimed {
    invariant every point: GridPoint {
      owned.has(point) == claimed[..at].any(done => done.has(point))
    }

    owned.extend(share)
  }

  points.filter(point => not owned.has(point))
}

spec fn is_taken_by(taken: Set<GridPoint>, holdings: [Holding]) -> Bool {
  every point: GridPoint {
    taken.has(point) == any holding in holdings { holding.half_open.has(point) }
  }
}

internal spec fn are_within_closed(holdings: [Holding], shared: [Set<GridPoint>]) -> Bool {
  shared.size == holdings.size and every at, holding in holdings {
    every point: GridPoint {
      if holding.half_open.has(point) or shared[at].has(point) { holding.closed.has(point) }
    }
  }
}

spec fn is_share(
  share: [GridPoint],
  holding: Holding,
  taken: Set<GridPoint>,
  shared: [Set<GridPoint>],
  at: Int,
) -> Bool {
  require 0 <= at < shared.size

  is_picked_from(share, holding.closed) and every point: GridPoint {
    is_ceded = shared[at].has(point) and any earlier in 0..at { shared[earlier].has(point) }
    share.has(point)
      == (holding.closed.has(point)
        and (holding.half_open.has(point) or not (taken.has(point) or is_ceded)))
  }
}

// The share has its points in the order that they were given, and as many times.
internal spec fn is_picked_from(share: [GridPoint], points: [GridPoint]) -> Bool {
  share == points.filter(point => share.has(point))
}

internal proof fn picking_twice(share: [GridPoint], found: [GridPoint], points: [GridPoint]) {
  require is_picked_from(share, found), is_picked_from(found, points)
  claim is_picked_from(share, points)

  narrower_filter_wins(share, found, points)
}

proof fn narrower_filter_wins(share: [GridPoint], found: [GridPoint], points: [GridPoint]) {
  require every point in share { found.has(point) }
  decreases points.size
  claim points.filter(point => found.has(point)).filter(point => share.has(point))
    == points.filter(point => share.has(point))

  if not points.is_empty() {
    narrower_filter_wins(share, found, points[..points.size - 1])
  }
}
