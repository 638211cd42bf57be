// The shapes that callers make, and what they can ask of one on a grid.

import ./cut_outs/remainder { BadCutOut, Remainder }
import ./cut_outs/strand { Figure }
import ./disk/disk { Disk }
import ./fraction { Fraction }
import ./grid { Grid, GridPoint }
import ./lazy/sum { Sum }
import ./numbers/whole { big_gcd_is_right }
import ./plane { Point }
import ./point_set { PointSet }
import ./polygon/bend { claimed_points_overlap, overlap_at, weight_in }
import ./polygon/polygon { BadPolygon, Polygon }
import ./polygon/polygon_count { count_polygon }
import ./polygon/polygon_set { is_set_of, polygon_points }
import ./terms { Counts, Overflow, Part }

// A polygon, a disk or what's left of one, which can be laid on any number of grids.
pub type Shape { kind: Kind }

type Kind = polygon(Polygon) | disk(Disk) | remainder(Box<Remainder>)

pub data NegativeRadius {}

NegativeRadius is Shown {
  fn text(self) -> Text { "a disk's radius can't be negative" }
}

// Makes a polygon from its corners, in either direction. It needn't be convex, but it can't cross
// or touch itself. A corner may be repeated at once, and the first may be repeated at the end.
pub fn Shape.polygon(corners: [Point]) -> Shape fails BadPolygon {
  Shape { kind: :polygon(Polygon(corners)) }
}

// Makes a disk. If its radius is 0, it's one point of border.
pub fn Shape.disk(take center: Point, take radius: Fraction) -> Shape fails NegativeRadius {
  claim fails == ((old radius).top() < 0)
  claim if succeeds {
    result.kind is :disk(disk)
      and identical(disk.center, old center)
      and identical(disk.radius, old radius)
  }

  if radius.is_negative() { fail NegativeRadius {} }
  Shape { kind: :disk(Disk { center, radius }) }
}

// Returns what's left once these polygons and disks are cut out. Polygons may lie in any way, but a
// circle can't cross or touch another outline. Cutting again is the same as giving one longer list,
// and a refusal's positions are in that list.
pub fn Shape.without(self, cut_outs: [Shape]) -> Shape fails BadCutOut {
  spec earlier = if @kind is :remainder(remainder) { remainder.figures.size - 1 } else { 0 }
  claim if cut_outs.is_empty() { succeeds and identical(result, self) }
  claim if cut_outs.find_where(cut_out => cut_out.kind is :remainder(_)) is some(at) {
    fails :has_cut_outs(position) and position == earlier + at
  } else {
    never fails :has_cut_outs(_)
  }

  if cut_outs.is_empty() { return self }
  var figures: List<Figure> = match @kind {
    :polygon(polygon) => [:polygon(polygon.corners.bare())]
    :disk(disk) => [:disk(disk)]
    :remainder(remainder) => remainder.figures
  }

  for cut_out in cut_outs {
    figures.push(match cut_out.kind {
      :polygon(polygon) => :polygon(polygon.corners.bare())
      :disk(disk) => :disk(disk)
      :remainder(_) => fail :has_cut_outs(figures.size - 1)
    })
  }

  Shape { kind: :remainder(Box.of(Remainder(figures))) }
}

// Counts the grid's points in the shape, without visiting them. A disk overflows if its interior
// and border together do.
pub fn Shape.count(self, grid: Grid) -> Counts fails Overflow {
  match @kind {
    :polygon(polygon) => count_polygon(polygon, grid)
    :disk(disk) => disk.count(grid)
    :remainder(remainder) => remainder.count(grid)
  }
}

// Returns one part of the grid's points in the shape, to be listed or indexed. It doesn't visit
// the points. Any part of a disk overflows if its interior and border together do.
pub fn Shape.points(self, grid: Grid, part: Part) -> PointSet fails Overflow {
  claim if succeeds and @kind is :polygon(polygon) {
    is_set_of(result, polygon, grid, part) and not result.has_unproved_rows()
  }

  claim if succeeds and @kind is :disk(disk) and big_gcd_is_right() and disk.is_exact_on(grid) {
    result.layout is :lazy(lazy) and lazy.sum.is_exact() and every point: GridPoint {
      lazy.sum.weight_at(point) == Int(disk.has(grid, part, point))
    }
  }

  match @kind {
    :polygon(polygon) => polygon_points(polygon, grid, part)
    :disk(disk) => {
      var sum = Sum {}
      sum.add_disk(disk, :island, grid, part)
      PointSet.of_sum(sum)
    }
    :remainder(remainder) => remainder.points(grid, part)
  }
}

// If the half-open sets of two polygons both have a point, then the point is in the interior of
// one of them, or they overlap right beside it. So neighbors never both claim a point of an edge or
// a corner that they share. This leaves out tables, whose runs come from floats.
pub proof fn neighbors_never_share_a_point(
  mine: Shape,
  yours: Shape,
  grid: Grid,
  point: GridPoint,
) {
  claim if mine.kind is :polygon(first)
      and yours.kind is :polygon(second)
      and mine.points(grid, :half_open) returns my_set
      and yours.points(grid, :half_open) returns your_set
      and my_set.layout is :lazy(_)
      and your_set.layout is :lazy(_)
      and my_set.has(point) returns true
      and your_set.has(point) returns true {
    weight_in(first, grid, :interior, point) != 0
      or weight_in(second, grid, :interior, point) != 0
      or overlap_at(first, second, grid, point)
  }

  if mine.kind is :polygon(first) and yours.kind is :polygon(second) {
    claimed_points_overlap(first, second, grid, point)
  }
}

// A disk that's counted without floats has just the points that are in that part of it.
pub proof fn exact_disks_have_their_points(shape: Shape, grid: Grid, part: Part, point: GridPoint) {
  require big_gcd_is_right()
  claim if shape.kind is :disk(disk)
      and shape.points(grid, part) returns set
      and disk.is_exact_on(grid)
      and set.has(point) returns is_in_set {
    is_in_set == disk.has(grid, part, point)
  }
}
