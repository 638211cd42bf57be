// Slow, plain geometry to compare the package with. It calls none of the package's code. Callers
// scale their fractions up, so that every coordinate here is whole.

pub data Spot { x: i128, y: i128 }

// This is positive if going from a to b to c turns left.
fn turn(a: Spot, b: Spot, c: Spot) -> i128 {
  ((b.x - a.x) * (c.y - a.y) - (b.y - a.y) * (c.x - a.x)).sign()
}

fn is_on_segment(spot: Spot, a: Spot, b: Spot) -> Bool {
  turn(a, b, spot) == 0
    and min(a.x, b.x) <= spot.x <= max(a.x, b.x)
    and min(a.y, b.y) <= spot.y <= max(a.y, b.y)
}

// Whether the edges that start at two corners have any point in common, apart from a corner at
// which one follows the other. No corner may be the same as the next.
pub fn edges_meet(corners: [Spot], first: Int, second: Int) -> Bool {
  (a, b) = (corners[first], corners[(first + 1) % corners.size])
  (c, d) = (corners[second], corners[(second + 1) % corners.size])
  if (first + 1) % corners.size == second {
    return is_on_segment(a, c, d) or is_on_segment(d, a, b)
  }

  if (second + 1) % corners.size == first {
    return is_on_segment(b, c, d) or is_on_segment(c, a, b)
  }

  (turn(a, b, c) * turn(a, b, d) < 0 and turn(c, d, a) * turn(c, d, b) < 0)
    or is_on_segment(a, c, d)
    or is_on_segment(b, c, d)
    or is_on_segment(c, a, b)
    or is_on_segment(d, a, b)
}

pub fn is_simple(corners: [Spot]) -> Bool {
  for second in 0..corners.size {
    if corners[second] == corners[(second + 1) % corners.size] { return false }
    for first in 0..second {
      if edges_meet(corners, first, second) { return false }
    }
  }

  corners.size >= 3
}

pub type Place = inside | on_border | outside

// Counts the edges that a ray to the right crosses.
pub fn place_in_polygon(spot: Spot, corners: [Spot]) -> Place {
  var is_inside = false
  for at, a in corners {
    b = corners[(at + 1) % corners.size]
    if is_on_segment(spot, a, b) { return :on_border }
    if (a.y > spot.y) != (b.y > spot.y) and (turn(a, b, spot) > 0) == (b.y > a.y) {
      is_inside = not is_inside
    }
  }

  if is_inside { :inside } else { :outside }
}

pub data Lattice { origin: Spot, across: Spot, up: Spot }

pub fn Lattice.area(self) -> i128 { (@across.x * @up.y - @across.y * @up.x).abs() }

pub data Site { column: Int, row: Int, spot: Spot }

// Lists, in row order, the lattice's points whose x and y are both within `reach` of 0.
pub fn Lattice.sites(self, reach: Int) -> List<Site> {
  far = reach + max(@origin.x.abs(), @origin.y.abs())
  columns = Int(far * (@up.x.abs() + @up.y.abs()) / @area())
  rows = Int(far * (@across.x.abs() + @across.y.abs()) / @area())
  var sites = List<Site>()
  for row in -rows..=rows {
    for column in -columns..=columns {
      x = @origin.x + @across.x * column + @up.x * row
      y = @origin.y + @across.y * column + @up.y * row
      if max(x.abs(), y.abs()) <= reach { sites.push(Site { column, row, spot: Spot { x, y } }) }
    }
  }

  sites
}

// The half-open rule takes a point to be inside if it is once it's nudged a little to the right,
// and far less than that upward. To keep the nudge whole, everything else is magnified.
const zoom = 1_000_000

pub fn Spot.magnified(self) -> Spot { Spot { x: @x * zoom, y: @y * zoom } }
pub fn Spot.nudged(self) -> Spot { Spot { x: @x * zoom + 1_000, y: @y * zoom + 1 } }

pub fn nudge_is_in_polygon(spot: Spot, corners: [Spot]) -> Bool {
  place_in_polygon(spot.nudged(), corners.map(corner => corner.magnified())) is :inside
}

pub fn place_in_disk(spot: Spot, center: Spot, radius: i128) -> Place {
  (x, y) = (spot.x - center.x, spot.y - center.y)
  match (x * x + y * y - radius * radius).sign() {
    -1 => :inside
    0 => :on_border
    else => :outside
  }
}

pub fn nudge_is_in_disk(spot: Spot, center: Spot, radius: i128) -> Bool {
  place_in_disk(spot.nudged(), center.magnified(), radius * zoom) is :inside
}
