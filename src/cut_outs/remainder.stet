// What's left of a shape once cut-outs are taken from it.
//
// Its outlines never cross, so their shares of any point add up. A ring is counted as a polygon is,
// and gives a negative share if it goes around a hole.

import ../grid { Grid }
import ../lazy/stair { add_span }
import ../lazy/sum { Sum }
import ../numbers/whole { Whole }
import ../plane { Vertex }
import ../point_set { PointSet }
import ../polygon/polygon_count { totals_of }
import ../polygon/polygon_stairs { all_edges, stairs_along }
import ../table/tabulate { table_of_sum }
import ../terms { Counts, Overflow, Part, Totals }
import ./misses { without_misses }
import ./overlay { Ground }
import ./simplify { simplified }
import ./strand { Figure }

// The outline of the shape itself, or of the cut-out at a position, from 0.
pub type Outline = shape | cut_out(Int)

Outline is Shown {
  fn text(self) -> Text {
    match self {
      :shape => "the shape"
      :cut_out(position) => "cut-out {position}"
    }
  }
}

pub type BadCutOut =
  // Two outlines cross or touch, and one or both are circles. The earlier is given first.
  | circle_meets(Outline, Outline)
  // The cut-out at this position has cut-outs of its own.
  | has_cut_outs(Int)

BadCutOut is Shown {
  fn text(self) -> Text {
    match self {
      :circle_meets(first, second) => "{first} and {second} cross or touch, and one is a disk"
      :has_cut_outs(position) => "cut-out {position} has cut-outs of its own"
    }
  }
}

pub type Remainder {
  // The shape and then its cut-outs, which are kept in case it's cut again.
  pub readonly figures: List<Figure>,
  ground: Ground,
}

pub fn Remainder.new(take figures: List<Figure>) -> Remainder fails BadCutOut {
  claim never fails :has_cut_outs(_)

  ground = if without_misses(figures) is some(fewer) {
    Ground.of(fewer) catch _ {
      panic("cut-outs are only dropped if no circle meets an outline")
    }
  } else {
    Ground.of(figures) catch clash {
      fail :circle_meets(outline_of(clash.first), outline_of(clash.second))
    }
  }

  Remainder { figures, ground }
}

fn outline_of(figure: Int) -> Outline {
  if figure == 0 { :shape } else { :cut_out(figure - 1) }
}

// Returns the column and row of each pinch that's a grid point. The rings give such a point to the
// border once for each wedge of ground, so it has to be taken off again for each of these.
fn Remainder.pinched_points(self, grid: Grid) -> List<Vertex> {
  @ground.pinches
    .map(pinch => grid.coordinates_of(pinch).reduced())
    .filter(at => at.scale == Whole(1))
}

pub fn Remainder.count(self, grid: Grid) -> Counts fails Overflow {
  var totals = Totals { interior: Whole(0), border: Whole(-@pinched_points(grid).size) }
  for ring in @ground.rings { totals = totals.add(totals_of(ring, grid)) }
  if @ground.island is some(island) {
    Counts { interior, border } = island.count(grid)
    totals = totals.add(Totals { interior: Whole(interior), border: Whole(border) })
  }

  for pond in @ground.ponds {
    Counts { interior, border } = pond.count(grid)
    totals = totals.add(Totals { interior: Whole(-(interior + border)), border: Whole(border) })
  }

  totals.checked()
}

pub fn Remainder.points(self, grid: Grid, part: Part) -> PointSet fails Overflow {
  sum = @sum_for(grid, part)
  edges = @ground.rings.sum(ring => ring.corners.size())
  if table_of_sum(sum, edges) is some(table) { return PointSet.of_table(table) }
  PointSet.of_sum(sum)
}

fn Remainder.sum_for(self, grid: Grid, part: Part) -> Sum fails Overflow {
  var sum = Sum {}
  for ring in @ground.rings {
    sum.stairs.append(simplified(stairs_along(ring, grid, part, all_edges(ring))))
  }

  if part is :border | :closed {
    for point in @pinched_points(grid) { add_span(edit sum.stairs, point.y, point.x, point.x, -1) }
  }

  if @ground.island is some(island) { sum.add_disk(island, :island, grid, part) }
  for pond in @ground.ponds { sum.add_disk(pond, :pond, grid, part) }
  sum
}
