// A polygon's corners in machine integers.

import ../fraction { billion }
import ../numbers/frame { rounding }
import ../numbers/lanes { block }
import ../numbers/whole { Whole }
import ../plane { Point, Vertex }

// The range keeps the difference of two within an Int.
internal type Billionths = Int where -(1 << 62) < it < 1 << 62

pub data Spot { x: Billionths, y: Billionths }

// The corners are all in the box from `low` to `high`, and none is more than `blur` billionths from
// the true one along x or y.
pub type Spots {
  // The corners, and then the first again, as many times as it takes to fill the last block.
  internal readonly padded: List<Spot>,
  pub readonly size: Size,
  internal readonly low: Spot,
  internal readonly high: Spot,
  internal readonly blur: F64,
} where size >= 3 and padded.size == size.round_up(block) + 1

inline fn Spots.new(take corners: List<Spot>, low: Spot, high: Spot, blur: F64) -> Spots {
  require corners.size >= 3

  size = corners.size
  corners.grow_to(size.round_up(block) + 1, corners[0])
  Spots { padded: corners, size, low, high, blur }
}

inline fn exact_spot(point: Point) -> Spot? {
  Spot {
    x: try Billionths.of(try point.x.billionths()),
    y: try Billionths.of(try point.y.billionths()),
  }
}

fn rounded_spot(corner: Vertex) -> Spot? {
  rough = try corner.rough()
  Spot {
    x: try Billionths.of(try (rough.x * F64(billion)).to_int()),
    y: try Billionths.of(try (rough.y * F64(billion)).to_int()),
  }
}

// Leaves out each corner that's the same as the next. Returns none unless three are left, and all
// are whole numbers of billionths.
internal fn Spots.exact(points: [Point]) -> Spots? {
  first = try exact_spot(try points.first())
  var ring = List<Spot>(), previous = first, low = first, high = first
  ring.reserve_exact(points.size.round_up(block) + 1)
  for point in points[1..] {
    spot = try exact_spot(point)
    if spot != previous { ring.push(previous) }
    previous = spot
    low = Spot { x: min(low.x, spot.x), y: min(low.y, spot.y) }
    high = Spot { x: max(high.x, spot.x), y: max(high.y, spot.y) }
  }

  if previous != first { ring.push(previous) }
  if ring.size < 3 { return none }
  Spots(ring, low, high, blur: 0.0)
}

// Rounds each of three or more corners. Returns none if one is out of range.
internal fn Spots.rounded(corners: [Vertex]) -> Spots? {
  require corners.size >= 3
  claim if result is some(spots) { spots.size == corners.size }

  var ring = List<Spot>(), low = try rounded_spot(corners[0]), high = low
  ring.reserve_exact(corners.size.round_up(block) + 1)
  for corner in corners {
    spot = try rounded_spot(corner)
    ring.push(spot)
    low = Spot { x: min(low.x, spot.x), y: min(low.y, spot.y) }
    high = Spot { x: max(high.x, spot.x), y: max(high.y, spot.y) }
  }

  // A corner has four roundings, and then loses its part of a billionth.
  furthest = F64(max(max(-low.x, high.x), max(-low.y, high.y)))
  Spots(ring, low, high, blur: 1.0 + 5.0 * rounding * furthest)
}

// Returns the corners, and then the first again.
internal fn Spots.ring(self) -> [Spot] { @padded[..=@size] }

// Returns the corners at the ends of a block's edges. Those past the last edge have no length.
pub inline fn Spots.block_from(self, first: Int) -> [Spot] { @padded[first..first + block + 1] }

// The first corner stays first.
internal fn Spots.reverse(edit self) { @padded[1..@size].reverse() }

// Returns the same place, with the least scale that it can have.
internal fn Spot.vertex(self) -> Vertex {
  claim never panics
  claim terminates
  claim result.x.value() * billion == @x * result.scale.value()
    and result.y.value() * billion == @y * result.scale.value()

  if @x % billion == 0 and @y % billion == 0 {
    return Vertex { x: Whole(@x / billion), y: Whole(@y / billion), scale: Whole(1) }
  }

  twos = min((@x | @y).trailing_zeros(), 9)
  var x: Int = @x >> twos, y: Int = @y >> twos, scale = billion >> twos
  prove x << twos == @x and y << twos == @y by bits
  prove x * billion == @x * scale and y * billion == @y * scale by { cases twos }
  while x % 5 == 0 and y % 5 == 0 and scale % 5 == 0 {
    invariant scale > 0 and x * billion == @x * scale and y * billion == @y * scale
    decreases scale

    (x, y, scale) = (x / 5, y / 5, scale / 5)
  }

  Vertex { x: Whole(x), y: Whole(y), scale: Whole(scale) }
}
