// The shapes that callers make, and what they can ask of one on a grid.

import ./cut { count_all }
import ./grid { Grid }
import ./plane { Point }
import ./point_set { PointSet }
import ./polygon { BadPolygon, Polygon }
import ./polygon_cuts { polygon_cuts }
import ./terms { Overflow, Part, checked_count }

// A shape, which can be laid on any number of grids.
pub type Shape { polygon: Polygon }

// How many points are strictly inside a shape, and how many are exactly on its outline.
pub data Counts { interior: Int, border: Int }

// Makes a polygon from its corners, in either direction. It needn't be convex, but it can't cross
// or touch itself. A corner may be repeated at once, and the first may be repeated at the end.
pub fn Shape.polygon(corners: [Point]) -> Shape fails BadPolygon {
  Shape { polygon: Polygon(corners) }
}

// Counts the grid's points in the shape, without visiting them.
pub fn Shape.count(self, grid: Grid) -> Counts fails Overflow {
  Counts {
    interior: checked_count(count_all(polygon_cuts(@polygon, grid, :interior))),
    border: checked_count(count_all(polygon_cuts(@polygon, grid, :border))),
  }
}

// Returns one part of the grid's points in the shape, to be listed or indexed. It doesn't visit or
// store the points.
pub fn Shape.points(self, grid: Grid, part: Part) -> PointSet fails Overflow {
  PointSet.of_cuts(polygon_cuts(@polygon, grid, part))
}
