// Joins straight pieces of border into rings, each of which has the ground on its left.

import ../plane { Vertex }
import ../polygon/polygon { Polygon }

// A piece goes up if the ground is on the left of its strand.
internal data Piece { number: Int, goes_up: Bool }

// Where a piece ends, and which goes on from there.
data Joint { corner: Vertex, next: Int }

internal type Rings {
  joints: List<Joint?>,
  // Where wedges of ground meet at a corner, it's here once for each wedge after the first.
  internal readonly pinches: List<Vertex>,
}

internal fn Rings.new() -> Rings { Rings { joints: [], pinches: [] } }

internal fn Rings.new_piece(edit self, goes_up: Bool) -> Piece {
  @joints.push(none)
  Piece { number: @joints.size - 1, goes_up }
}

// Takes the pieces that are below a corner and those above it, each from left to right. Going
// clockwise around the corner, a wedge of ground is between a piece that arrives and the next one.
internal fn Rings.join(edit self, corner: Vertex, below: [Piece], above: [Piece]) {
  around = above.list() + below.reversed()
  for at, piece in around {
    is_arriving = piece.goes_up == (at >= above.size)
    if not is_arriving { continue }
    @joints[piece.number] = Joint {
      corner: corner.reduced(),
      next: around[(at + 1) % around.size].number,
    }
  }

  for _ in 1..around.size / 2 { @pinches.push(corner) }
}

// Returns the rings, once every piece has been joined at both ends.
internal fn Rings.polygons(self) -> List<Polygon> {
  var rings = List<Polygon>(), corners = List<Vertex>(), is_used = List.filled(@joints.size, false)
  for first in 0..@joints.size {
    corners.clear()
    var at = first
    while not is_used[at] {
      joint = @joints[at] else panic("each piece has an end")
      is_used[at] = true
      corners.push(joint.corner)
      at = joint.next
    }

    if at != first { panic("a ring comes back to its start") }
    if not corners.is_empty() { rings.push(Polygon.of_ring(corners)) }
  }

  rings
}
