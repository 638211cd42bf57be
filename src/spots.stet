// A polygon's corners in machine integers.

import ./fraction { billion }
import ./frame { rounding }
import ./plane { Point, Vertex }

// The range keeps the difference of two within an Int.
internal type Billionths = Int where -(1 << 62) < it < 1 << 62

internal data Spot { x: Billionths, y: Billionths }

// The corners, and then the first again. They're all in the box from `low` to `high`, and none is
// more than `blur` billionths from the true corner along x or y.
internal type Spots {
  internal readonly ring: List<Spot>,
  internal readonly low: Spot,
  internal readonly high: Spot,
  internal readonly blur: F64,
} where ring.size >= 4

inline fn exact_spot(point: Point) -> Spot? {
  Spot {
    x: try Billionths.of(try point.x.billionths()),
    y: try Billionths.of(try point.y.billionths()),
  }
}

fn rounded_spot(corner: Vertex) -> Spot? {
  rough = try corner.rough()
  Spot {
    x: try Billionths.of(try (rough.x * F64(billion)).to_int()),
    y: try Billionths.of(try (rough.y * F64(billion)).to_int()),
  }
}

// Leaves out each corner that's the same as the next. Returns none unless three are left, and all
// are whole numbers of billionths.
internal fn Spots.exact(points: [Point]) -> Spots? {
  first = try exact_spot(try points.first())
  var ring = List<Spot>(), previous = first, low = first, high = first
  ring.reserve_exact(points.size + 1)
  for point in points[1..] {
    spot = try exact_spot(point)
    if spot != previous { ring.push(previous) }
    previous = spot
    low = Spot { x: min(low.x, spot.x), y: min(low.y, spot.y) }
    high = Spot { x: max(high.x, spot.x), y: max(high.y, spot.y) }
  }

  if previous != first { ring.push(previous) }
  if ring.size < 3 { return none }
  ring.push(first)
  Spots { ring, low, high, blur: 0.0 }
}

// Rounds each of three or more corners. Returns none if one is out of range.
internal fn Spots.rounded(corners: [Vertex]) -> Spots? {
  require corners.size >= 3

  var ring = List<Spot>(), low = try rounded_spot(corners[0]), high = low
  ring.reserve_exact(corners.size + 1)
  for corner in corners {
    spot = try rounded_spot(corner)
    ring.push(spot)
    low = Spot { x: min(low.x, spot.x), y: min(low.y, spot.y) }
    high = Spot { x: max(high.x, spot.x), y: max(high.y, spot.y) }
  }

  ring.push(ring[0])

  // A corner has four roundings, and then loses its part of a billionth.
  furthest = F64(max(max(-low.x, high.x), max(-low.y, high.y)))
  Spots { ring, low, high, blur: 1.0 + 5.0 * rounding * furthest }
}

internal fn Spots.size(self) -> Int { @ring.size - 1 }

internal fn Spots.reverse(edit self) {
  @ring[..@size()].reverse()
  @ring[@size()] = @ring[0]
}

internal fn Spot.point(self) -> Point { Point(@x, @y, billion) }
