// A disk that's counted wholly in exact arithmetic, as the rows between two arcs. It's for those
// whose numbers don't suit floats.

import ../grid { GridPoint }
import ../lazy/parting { parting_row }
import ../lazy/stair { Path }
import ../numbers/whole { Whole }
import ../terms { Overflow, check_reach, checked_count }
import ./arc { Arc, Cell, disk_is_between, disk_is_in_its_rows, one_arc_touches }
import ./circle { Circle, cell_of, times_listed }
import ./hull { Hull, Touch, times_touched }

// `left` is mirrored, so its columns are negated.
internal type ExactDisk {
  left: Hull,
  right: Hull,
  // This is none unless the disk is narrower than a column.
  sides: (Path, Path)?,
  internal readonly first_row: Int,
  internal readonly last_row: Int,
}
  claim @left.arc.mirrors(@right.arc) and @first_row <= @last_row
  claim every cell: Cell {
    @right.arc.meets(cell.row) == (@first_row <= cell.row <= @last_row)
  }
  claim @left.covers(@first_row, @last_row) and @right.covers(@first_row, @last_row)
  claim if @sides is some((left, right)) { @right.arc.is_between(left, right) }

// Also returns the points that are exactly on the circle. Returns none if the disk lies between two
// rows.
internal fn ExactDisk.of(circle: Circle) -> (ExactDisk, List<GridPoint>)? fails Overflow {
  claim if succeeds and result is some((exact, points)) {
    exact.are_of(circle) and circle.has_border(points)
  }

  claim if succeeds and result is none { circle.is_empty() }

  arc = circle.arc()
  (first, last) = arc.rows()
  (first_column, last_column) = circle.transposed().arc().rows()
  check_reach(first, last)
  check_reach(first_column, last_column)
  if first.compare(last) > 0 {
    prove every cell: Cell { arc.excess(cell) > 0 } by { disk_is_in_its_rows(arc, cell) }
    return none
  }

  // Walking a disk that has far too many points could take years, so that's ruled out first.
  _ = checked_count(count_in_inner_square(arc))

  (first_row, last_row) = (first.expect_int(), last.expect_int())

  // The top and the bottom are on both arcs, so one leaves them out.
  left = Hull(arc.mirrored(), first_row, last_row, has_ends: false)
  right = Hull(arc, first_row, last_row, has_ends: true)
  border = points_of(left.touches, is_mirrored: true) + points_of(right.touches, is_mirrored: false)
  prove every point: GridPoint {
    times_listed(border, point) == Int(circle.side_of(cell_of(point)) == 0)
  } by {
    one_arc_touches(left.arc, right.arc, cell_of(point))
  }

  (ExactDisk { sides: right.arc.narrow_sides(), left, right, first_row, last_row }, border)
}

fn points_of(touches: [Touch], is_mirrored: Bool) -> List<GridPoint> {
  claim every point: GridPoint {
    times_listed(result, point) == times_touched(touches, Cell {
      column: if is_mirrored { -point.column } else { point.column },
      row: point.row,
    })
  }

  touches.map(touch => GridPoint {
    column: Int(if is_mirrored { -touch.column } else { touch.column }),
    row: touch.row,
  })
}

fn count_in_inner_square(arc: Arc) -> Whole {
  half_side = arc.radius_squared.floor_div(Whole(2)).isqrt()
  (first, last) = arc.rows_within(half_side)
  if first.compare(last) > 0 { return Whole(0) }
  (first_row, last_row) = (first.expect_int(), last.expect_int())
  left = arc.mirrored().path_to(half_side).sum(first_row, last_row)
  right = arc.path_to(half_side).sum(first_row, last_row)
  count_between(left, right, i128(last_row) - first_row + 1)
}

// A row from column -left to column right has left + right + 1 points.
fn count_between(left_sum: Whole, right_sum: Whole, rows: i128) -> Whole {
  left_sum.add(right_sum).add(Whole(rows))
}

internal fn ExactDisk.count(self) -> Whole {
  claim result.value() == @points_before(@last_row + 1)

  count_between(@left.sum, @right.sum, i128(@last_row) - @first_row + 1)
}

// The row has to meet the circle.
internal fn ExactDisk.count_before(self, row: Int) -> Whole {
  claim result.value() == @points_before(row)

  count_between(@left.sum_before(row), @right.sum_before(row), i128(row) - @first_row)
}

// Returns the first column of a row that meets the circle, and the column after its last.
internal fn ExactDisk.columns(self, row: Int) -> (i128, i128) {
  claim result.0 == @first_column(row) and result.1 == @end_column(row)

  @right.arc.columns(row)
}

// Returns the first of the later rows that may have a point. About three in four of those do, since
// the disk fills that much of the square between its sides. The row has to meet the circle.
internal fn ExactDisk.next_row(self, row: Int) -> i128 {
  claim result > row
  claim every cell: Cell {
    if row < cell.row < result { @right.arc.excess(cell) > 0 }
  }

  if @sides is some((left, right)) and row < @last_row {
    return parting_row(left, right, row + 1, i128(@last_row) + 1)
  }

  i128(row) + 1
}

internal spec fn ExactDisk.are_of(self, circle: Circle) -> Bool { circle.is_turned_to(@right.arc) }

internal spec fn ExactDisk.first_column(self, row: Int) -> Int { -@left.arc.edge(row) }
internal spec fn ExactDisk.end_column(self, row: Int) -> Int { @right.arc.edge(row) + 1 }

// Each row adds its end column less its first.
internal spec fn ExactDisk.points_before(self, row: Int) -> Int {
  @left.arc.edges(@first_row, row) + @right.arc.edges(@first_row, row) + row - @first_row
}

// A step up at each row's first column, and one down at its end, leave just the disk's points.
internal proof fn rows_have_the_disk(exact: ExactDisk, circle: Circle, cell: Cell) {
  require exact.are_of(circle)
  claim Int(circle.side_of(cell) <= 0)
    == if exact.first_row <= cell.row <= exact.last_row {
      Int(exact.first_column(cell.row) <= cell.column)
        - Int(exact.end_column(cell.row) <= cell.column)
    } else {
      0
    }

  disk_is_between(exact.left.arc, exact.right.arc, cell)
}
