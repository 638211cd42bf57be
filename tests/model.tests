// Slow, plain geometry to compare the package with. It calls none of the package's code. Callers
// scale their fractions up, so that every coordinate here is whole.

pub data Spot { x: i128, y: i128 }

// This is positive if going from a to b to c turns left.
fn turn(a: Spot, b: Spot, c: Spot) -> i128 {
  ((b.x - a.x) * (c.y - a.y) - (b.y - a.y) * (c.x - a.x)).sign()
}

fn is_on_segment(spot: Spot, a: Spot, b: Spot) -> Bool {
  turn(a, b, spot) == 0
    and min(a.x, b.x) <= spot.x <= max(a.x, b.x)
    and min(a.y, b.y) <= spot.y <= max(a.y, b.y)
}

// Whether the edges that start at two corners have any point in common, apart from a corner at
// which one follows the other. No corner may be the same as the next.
pub fn edges_meet(corners: [Spot], first: Int, second: Int) -> Bool {
  (a, b) = (corners[first], corners[(first + 1) % corners.size])
  (c, d) = (corners[second], corners[(second + 1) % corners.size])
  if (first + 1) % corners.size == second {
    return is_on_segment(a, c, d) or is_on_segment(d, a, b)
  }

  if (second + 1) % corners.size == first {
    return is_on_segment(b, c, d) or is_on_segment(c, a, b)
  }

  (turn(a, b, c) * turn(a, b, d) < 0 and turn(c, d, a) * turn(c, d, b) < 0)
    or is_on_segment(a, c, d)
    or is_on_segment(b, c, d)
    or is_on_segment(c, a, b)
    or is_on_segment(d, a, b)
}

pub fn is_simple(corners: [Spot]) -> Bool {
  for second in 0..corners.size {
    if corners[second] == corners[(second + 1) % corners.size] { return false }
    for first in 0..second {
      if edges_meet(corners, first, second) { return false }
    }
  }

  corners.size >= 3
}

pub type Place = inside | on_border | outside

// Counts the edges that a ray to the right crosses.
pub fn place_in_polygon(spot: Spot, corners: [Spot]) -> Place {
  var is_inside = false
  for at, a in corners {
    b = corners[(at + 1) % corners.size]
    if is_on_segment(spot, a, b) { return :on_border }
    if (a.y > spot.y) != (b.y > spot.y) and (turn(a, b, spot) > 0) == (b.y > a.y) {
      is_inside = not is_inside
    }
  }

  if is_inside { :inside } else { :outside }
}

pub data Lattice { origin: Spot, across: Spot, up: Spot }

pub fn Lattice.area(self) -> i128 { (@across.x * @up.y - @across.y * @up.x).abs() }

pub data Site { column: Int, row: Int, spot: Spot }

// Lists, in row order, the lattice's points whose x and y are both within `reach` of 0.
pub fn Lattice.sites(self, reach: Int) -> List<Site> {
  far = reach + max(@origin.x.abs(), @origin.y.abs())
  columns = Int(far * (@up.x.abs() + @up.y.abs()) / @area())
  rows = Int(far * (@across.x.abs() + @across.y.abs()) / @area())
  var sites = List<Site>()
  for row in -rows..=rows {
    for column in -columns..=columns {
      x = @origin.x + @across.x * column + @up.x * row
      y = @origin.y + @across.y * column + @up.y * row
      if max(x.abs(), y.abs()) <= reach { sites.push(Site { column, row, spot: Spot { x, y } }) }
    }
  }

  sites
}

// The half-open rule takes a point to be inside if it is once it's nudged a little to the right,
// and far less than that upward. To keep the nudge whole, everything else is magnified.
const zoom = 1_000_000

pub fn Spot.magnified(self) -> Spot { Spot { x: @x * zoom, y: @y * zoom } }
pub fn Spot.nudged(self) -> Spot { Spot { x: @x * zoom + 1_000, y: @y * zoom + 1 } }

pub fn nudge_is_in_polygon(spot: Spot, corners: [Spot]) -> Bool {
  place_in_polygon(spot.nudged(), corners.map(corner => corner.magnified())) is :inside
}

pub fn place_in_disk(spot: Spot, center: Spot, radius: i128) -> Place {
  (x, y) = (spot.x - center.x, spot.y - center.y)
  match (x * x + y * y - radius * radius).sign() {
    -1 => :inside
    0 => :on_border
    else => :outside
  }
}

pub fn nudge_is_in_disk(spot: Spot, center: Spot, radius: i128) -> Bool {
  place_in_disk(spot.nudged(), center.magnified(), radius * zoom) is :inside
}

pub type Figure = polygon(List<Spot>) | disk(Spot, i128)

pub fn Figure.place_of(self, spot: Spot) -> Place {
  match self {
    :polygon(corners) => place_in_polygon(spot, corners)
    :disk(center, radius) => place_in_disk(spot, center, radius)
  }
}

pub fn Figure.has_nudge(self, spot: Spot) -> Bool {
  match self {
    :polygon(corners) => nudge_is_in_polygon(spot, corners)
    :disk(center, radius) => nudge_is_in_disk(spot, center, radius)
  }
}

fn Figure.magnified(self) -> Figure {
  match self {
    :polygon(corners) => :polygon(corners.map(corner => corner.magnified()))
    :disk(center, radius) => :disk(center.magnified(), radius * zoom)
  }
}

fn Figure.edges(self) -> List<(Spot, Spot)> {
  :polygon(corners) = self else return []
  List.filled_by(corners.size, at => (corners[at], corners[(at + 1) % corners.size]))
}

fn distance_squared(a: Spot, b: Spot) -> i128 {
  (a.x - b.x) * (a.x - b.x) + (a.y - b.y) * (a.y - b.y)
}

// At a share t of the way from a to b, the distance squared less the radius squared is
// length * t^2 + 2 * lean * t + start. This asks whether that's 0 for some t from 0 to 1.
fn circle_meets_edge(center: Spot, radius: i128, a: Spot, b: Spot) -> Bool {
  (start, end) =
    (distance_squared(a, center) - radius * radius, distance_squared(b, center) - radius * radius)
  length = distance_squared(a, b)
  lean = (a.x - center.x) * (b.x - a.x) + (a.y - center.y) * (b.y - a.y)
  start * end <= 0 or (start > 0 and 0 < -lean < length and lean * lean >= length * start)
}

// Whether this is a disk whose circle crosses or touches the other's outline.
pub fn Figure.has_circle_on(self, other: Figure) -> Bool {
  :disk(center, radius) = self else return false
  :disk(middle, reach) =
    other else return other.edges().any(((a, b)) => circle_meets_edge(center, radius, a, b))
  (least, most) = (radius - reach, radius + reach)
  least * least <= distance_squared(center, middle) <= most * most
}

pub data Field { shape: Figure, cut_outs: List<Figure> }

fn Field.is_interior(self, spot: Spot) -> Bool {
  @shape.place_of(spot) is :inside and @cut_outs.all(figure => figure.place_of(spot) is :outside)
}

// The edges through a spot divide what's near it into wedges, so a short step is tried just beside
// each of them, and along the axes in case it's on a circle.
fn Field.is_near_interior(self, spot: Spot) -> Bool {
  var headings: List<Spot> = [Spot { x: 1, y: 0 }, Spot { x: 0, y: 1 }]
  for (a, b) in @shape.edges() + @cut_outs.flat_map(figure => figure.edges()) {
    if is_on_segment(spot, a, b) { headings.push(Spot { x: b.x - a.x, y: b.y - a.y }) }
  }

  large = Field {
    shape: @shape.magnified().magnified(),
    cut_outs: @cut_outs.map(figure => figure.magnified().magnified()),
  }

  from = spot.magnified().magnified()
  for heading in headings {
    for (along, aside) in [(10_000, 1), (10_000, -1), (-10_000, 1), (-10_000, -1)] {
      x = from.x + heading.x * along - heading.y * aside
      y = from.y + heading.y * along + heading.x * aside
      if large.is_interior(Spot { x, y }) { return true }
    }
  }

  false
}

pub fn Field.place_of(self, spot: Spot) -> Place {
  if @is_interior(spot) { return :inside }
  if @shape.place_of(spot) is :outside { return :outside }
  if @cut_outs.any(figure => figure.place_of(spot) is :inside) { return :outside }
  if @shape is :disk(_, 0) or @is_near_interior(spot) { :on_border } else { :outside }
}

pub fn Field.has_nudge(self, spot: Spot) -> Bool {
  @shape.has_nudge(spot) and not @cut_outs.any(figure => figure.has_nudge(spot))
}

// Returns the positions of the parcels that claim a spot.
pub fn claimants(parcels: [Field], spot: Spot) -> List<Int> {
  all = List.filled_by(parcels.size, at => at)
  by_rule = all.filter(at => parcels[at].has_nudge(spot))
  if not by_rule.is_empty() { return by_rule }
  first = all.first_where(at => parcels[at].place_of(spot) is :on_border) else return []
  [first]
}
