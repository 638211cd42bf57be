// A disk on a grid. Its closed part is the rows between two arcs. Its other parts differ from that
// only by the few points that are exactly on the circle, which are kept as cuts.

import ./arc { Arc }
import ./cut { Cut, add_span }
import ./fraction { Fraction }
import ./grid { Grid, GridPoint }
import ./hull { Hull }
import ./plane { Point, Vector }
import ./ratio { over_one_denominator }
import ./run { Step }
import ./terms { Overflow, Part, check_reach, checked_count }
import ./whole { Whole }

internal data Disk { center: Point, radius: Fraction }

// The points that are inside or on a circle. `left` is mirrored, so its columns are negated.
internal type ClosedDisk {
  left: Hull,
  right: Hull,
  internal readonly first_row: Int,
  internal readonly last_row: Int,
  internal readonly border: List<BorderPoint>,
}

internal data BorderPoint { point: GridPoint, is_kept_half_open: Bool }

// A disk and a grid in whole numbers, with the disk's center at 0.
data Centered { radius: Whole, origin: Vector, column_step: Vector, row_step: Vector }

fn Centered.new(disk: Disk, grid: Grid) -> Centered {
  ([x, y, radius], scale) =
    over_one_denominator([disk.center.x.ratio(), disk.center.y.ratio(), disk.radius.ratio()])
  Centered {
    radius: radius.mul(grid.scale),
    origin: grid.origin.times(scale).sub(Vector { x, y }.times(grid.scale)),
    column_step: grid.column_step.times(scale),
    row_step: grid.row_step.times(scale),
  }
}

fn Centered.transposed(self) -> Centered {
  Centered { ..self, column_step: @row_step, row_step: @column_step }
}

// Turns the plane so that the rows are level, and flips it if they'd go downward. It's also
// magnified by the column step's length, which keeps the numbers whole.
fn Centered.arc(self) -> Arc {
  spacing = @column_step.dot(@column_step)
  rise = @column_step.cross(@row_step)
  height = @column_step.cross(@origin).mul(Whole(rise.sign()))
  Arc {
    radius_squared: @radius.mul(@radius).mul(spacing),
    origin: Vector { x: @column_step.dot(@origin), y: height },
    spacing,
    skew: @column_step.dot(@row_step),
    rise: rise.abs(),
  }
}

// The half-open rule keeps the circle's left half, and its lowest point.
fn Centered.border_point(self, point: GridPoint) -> BorderPoint {
  place =
    @origin.add(@column_step.times(Whole(point.column))).add(@row_step.times(Whole(point.row)))
  BorderPoint { point, is_kept_half_open: (place.x.sign(), place.y.sign()) < (0, 0) }
}

// Returns none if the disk lies between two rows.
internal fn ClosedDisk.of(disk: Disk, grid: Grid) -> ClosedDisk? fails Overflow {
  centered = Centered(disk, grid)
  arc = centered.arc()
  (first, last) = arc.rows()
  (first_column, last_column) = centered.transposed().arc().rows()
  check_reach(first, last)
  check_reach(first_column, last_column)
  if first.compare(last) > 0 { return none }

  // Walking a disk that has far too many points could take years, so that's ruled out first.
  _ = checked_count(count_in_inner_square(arc))

  (first_row, last_row) = (first.expect_int(), last.expect_int())
  var border = List<BorderPoint>()
  left = Hull(arc.mirrored(), first_row, last_row, (column, row, place) => {
    // The top and the bottom are on both arcs.
    if place.x.sign() > 0 {
      border.push(centered.border_point(GridPoint { column: Int(-column), row }))
    }
  })

  right = Hull(arc, first_row, last_row, (column, row, _) => {
    border.push(centered.border_point(GridPoint { column: Int(column), row }))
  })

  closed = ClosedDisk { left, right, first_row, last_row, border }
  _ = checked_count(closed.count())
  closed
}

fn count_in_inner_square(arc: Arc) -> Whole {
  half_side = arc.radius_squared.floor_div(Whole(2)).isqrt()
  (first, last) = arc.rows_within(half_side)
  if first.compare(last) > 0 { return Whole(0) }
  (first_row, last_row) = (first.expect_int(), last.expect_int())
  left = arc.mirrored().path_to(half_side).sum(first_row, last_row)
  right = arc.path_to(half_side).sum(first_row, last_row)
  count_between(left, right, i128(last_row) - first_row + 1)
}

// A row from column -left to column right has left + right + 1 points.
fn count_between(left_sum: Whole, right_sum: Whole, rows: i128) -> Whole {
  left_sum.add(right_sum).add(Whole(rows))
}

internal fn ClosedDisk.count(self) -> Whole {
  count_between(@left.sum, @right.sum, i128(@last_row) - @first_row + 1)
}

internal fn ClosedDisk.count_before(self, row: Int) -> Whole {
  if row <= @first_row { return Whole(0) }
  if row > @last_row { return @count() }
  count_between(@left.sum_before(row), @right.sum_before(row), i128(row) - @first_row)
}

internal fn ClosedDisk.add_steps(self, edit steps: List<Step>, row: Int) {
  if not (@first_row <= row <= @last_row) { return }
  steps.push(Step { column: -@left.arc.last_column(row), weight: 1 })
  steps.push(Step { column: @right.arc.last_column(row) + 1, weight: -1 })
}

// Returns the cuts that take the closed disk to this part of it. For the border, they're all of it.
internal fn ClosedDisk.border_cuts(self, part: Part) -> List<Cut> {
  var cuts = List<Cut>()
  for each in @border {
    weight = match part {
      :interior => -1
      :border => 1
      :closed => 0
      :half_open => Int(each.is_kept_half_open) - 1
    }

    column = Whole(each.point.column)
    add_span(edit cuts, Whole(each.point.row), column, column, weight)
  }

  cuts
}
