// A polygon's corners, in whichever of two forms holds them exactly.

import ../fraction { rough_billionths }
import ../numbers/frame { Rough }
import ../numbers/geometry { Place }
import ../plane { Vertex }
import ./spots { Spot, Spots }

// They go counterclockwise.
pub type Corners<Store: SpotStore, Rounded: Owned> =
  // Each corner is a whole number of billionths.
  | spots(Store)
  // Some corner isn't. Whatever is rounded from the vertices is kept beside them.
  | vertices(List<Vertex>, Rounded)

// A Polygon's corners are ready for floats, unless they're out of range.
pub type ReadyCorners = Corners<Spots, Spots?>

// What's left of a shape keeps all its cut-outs, in case it's cut again. These have no padding and
// nothing rounded, so they take about half the memory.
pub type BareCorners = Corners<BareSpots, ()>

data BareSpots { list: List<Spot> }

trait SpotStore: Owned { spots(self) -> [Spot] }

pub Spots is SpotStore {
  fn spots(self) -> [Spot] { @padded[..@size] }
}

pub BareSpots is SpotStore {
  fn spots(self) -> [Spot] { @list }
}

pub fn Corners.size(self) -> Int {
  match self {
    :spots(store) => store.spots().size
    :vertices(vertices, _) => vertices.size
  }
}

// The position goes on around the polygon, in either direction.
pub fn Corners.vertex(self, position: Int) -> Vertex {
  claim result.place() == @place(position)

  at = position.floor_mod(@size())
  match self {
    :spots(store) => store.spots()[at].vertex()
    :vertices(vertices, _) => vertices[at]
  }
}

pub fn Corners.bare(self) -> BareCorners {
  match self {
    :spots(store) => :spots(BareSpots { list: store.spots() })
    :vertices(vertices, _) => :vertices(vertices, ())
  }
}

// Returns none if a corner has too many digits.
pub fn Corners.rough(self) -> List<Rough>? {
  match self {
    :spots(store) =>
      store.spots().map(spot => Rough { x: rough_billionths(spot.x), y: rough_billionths(spot.y) })
    :vertices(vertices, _) => {
      places = vertices.filter_map(vertex => vertex.rough())
      if places.size == vertices.size { places } else { none }
    }
  }
}

internal spec fn Corners.place(self, position: Int) -> Place {
  require @size() > 0

  at = position.floor_mod(@size())
  match self {
    :spots(store) => store.spots()[at].vertex().place()
    :vertices(vertices, _) => vertices[at].place()
  }
}
