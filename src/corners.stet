// A polygon's corners and nothing else. What's left of a shape keeps all its cut-outs, in case it's
// cut again, so this takes about half the memory of a Polygon.

import ./fraction { rough_billionths }
import ./frame { Rough }
import ./plane { Vertex }
import ./spots { Spot }

// They go counterclockwise, and are exact in either form.
internal type Corners = spots(List<Spot>) | vertices(List<Vertex>)

internal fn Corners.size(self) -> Int {
  match self {
    :spots(spots) => spots.size
    :vertices(vertices) => vertices.size
  }
}

// The position goes on around the polygon.
internal fn Corners.vertex(self, position: Int) -> Vertex {
  match self {
    :spots(spots) => spots[position % spots.size].vertex()
    :vertices(vertices) => vertices[position % vertices.size]
  }
}

// Returns none if a corner has too many digits.
internal fn Corners.rough(self) -> List<Rough>? {
  match self {
    :spots(spots) =>
      spots.map(spot => Rough { x: rough_billionths(spot.x), y: rough_billionths(spot.y) })
    :vertices(vertices) => {
      places = vertices.filter_map(vertex => vertex.rough())
      if places.size == vertices.size { places } else { none }
    }
  }
}
