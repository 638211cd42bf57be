// Checks that a list of corners is a simple polygon, since only then do its edges enclose each
// point once.

import ../numbers/geometry { following }
import ../plane { Direction, Point, Vertex }
import ./corners { ReadyCorners }
import ./edge_pairs { direction_if_clear }
import ./quick_sweep { direction_if_simple }
import ./spots { Spots }
import ./sweep { direction_by_sweep }

pub type BadPolygon =
  // There are fewer than three corners, not counting one that repeats the one before.
  | too_few_corners
  // Two edges cross, touch or overlap. Each is given by the position of the corner that it starts
  // at, with the lower first.
  | edges_meet(Int, Int)

BadPolygon is Shown {
  fn text(self) -> Text {
    match self {
      :too_few_corners => "a polygon needs three different corners"
      :edges_meet(first, second) => "the edges from corners {first} and {second} cross or touch"
    }
  }
}

// The corners go counterclockwise, so the inside is on the left of each edge.
pub type Polygon { pub readonly corners: ReadyCorners }
  claim @corners.size() >= 3
  claim if @corners is :vertices(vertices, some(rounded)) { rounded.size == vertices.size }

pub fn Polygon.new(points: [Point]) -> Polygon fails BadPolygon {
  var spots = Spots.exact(points) else return Polygon.of_any_size(points)

  // The quick checks can only accept a polygon. The plain sweep says what's wrong with one.
  direction = direction_if_clear(spots) else direction_if_simple(spots) else plain_direction(points)
  if direction is :clockwise { spots.reverse() }
  Polygon { corners: :spots(spots) }
}

fn Polygon.of_any_size(points: [Point]) -> Polygon fails BadPolygon {
  names = distinct_corners(points)
  var vertices = names.map(at => points[at].vertex())
  var spots = Spots.rounded(vertices)
  quick = if spots is some(rounded) { direction_if_clear(rounded) } else { none }
  if (quick else direction_by_sweep(vertices, names)) is :clockwise {
    vertices[1..].reverse()
    if edit spots is some(rounded) { rounded.reverse() }
  }

  Polygon { corners: :vertices(vertices, spots) }
}

// Makes one ring of what's left of a shape. It has the ground on its left, so it goes clockwise
// around a hole, and it may touch itself at a corner.
pub fn Polygon.of_ring(take vertices: List<Vertex>) -> Polygon {
  require vertices.size >= 3

  spots = Spots.rounded(vertices)
  Polygon { corners: :vertices(vertices, spots) }
}

fn plain_direction(points: [Point]) -> Direction fails BadPolygon {
  names = distinct_corners(points)
  direction_by_sweep(names.map(at => points[at].vertex()), names)
}

// Returns the positions of the corners that differ from the next.
fn distinct_corners(points: [Point]) -> List<Int> fails BadPolygon {
  spec wanted =
    range_list(0, points.size).filter(at => points[at] != points[following(at, points.size)])
  claim if wanted.size < 3 { fails :too_few_corners } else { succeeds and result == wanted }

  var names = List<Int>()
  for at, point in points {
    if point != points[(at + 1) % points.size] { names.push(at) }
  }

  if names.size < 3 { fail :too_few_corners }
  names
}

// Returns the corners in billionths, exactly or not, if they're in range.
internal fn Polygon.spots(self) -> read Spots? {
  match @corners {
    :spots(spots) => spots
    :vertices(_, rounded) => try rounded
  }
}
