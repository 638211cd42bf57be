// A set of points of any size, whose runs are worked out as they're asked for.

import ./stair { Stair, total_before, total_of, total_weight, totals_add_up, weight_of }
import ./stair_index { StairIndex }
import ./disk { ClosedDisk }
import ./grid { GridPoint }
import ./ponds { Ponds, weight_of_ponds }
import ./run { Run, are_apart, column_at, has_column, is_at, offset_of, points_in, runs_from_steps }
import ./search { Sample, interpolate }
import ./terms { Overflow, checked_count }
import ./whole { Whole }

// Its methods are described at PointSet.
internal type LazySet {
  internal readonly stairs: StairIndex,
  internal readonly disk: ClosedDisk?,
  internal readonly ponds: Ponds?,
  internal readonly count: Int,
}
  claim if @ponds is none { @count == total_of(@stairs.stairs) + (@disk?.count else 0) }

// The set is the sum of the stairs and the disk, less the ponds.
internal fn LazySet.of(
  take stairs: List<Stair>,
  take disk: ClosedDisk?,
  take ponds: Ponds? = none,
) -> LazySet fails Overflow {
  claim if succeeds and old ponds is none {
    result.has_unproved_rows() == (old disk is some(closed) and closed.has_bands())
      and result.count == total_of(old stairs) + ((old disk)?.count else 0)
  }

  claim if succeeds {
    every point: GridPoint {
      result.weight_at(point.column, point.row)
        == weight_of(old stairs, point) + disk_weight(old disk, point.column, point.row)
    }
  }

  index = StairIndex(stairs)
  in_disks = i128(disk?.count else 0) - (ponds?.count() else 0)
  count = checked_count(index.count().add(Whole(in_disks)))
  LazySet { stairs: index, disk, ponds, count }
}

internal fn LazySet.runs_in_row(self, row: Int) -> List<Run> {
  claim are_apart(result)
  claim every run in result { run.row == row }
  claim every column: Int {
    Int(has_column(result, column))
      == total_weight(@stairs.stairs, column, row) + @weight_of_disks(column, row)
  }

  claim if not @has_unproved_rows() {
    points_in(result) == @points_before(row + 1) - @points_before(row)
      and every column: Int { Int(has_column(result, column)) == @weight_at(column, row) }
  }

  var steps = @stairs.steps(row)
  if @disk is some(disk) { disk.add_steps(edit steps, row) }
  if @ponds is some(ponds) { ponds.add_steps(edit steps, row) }
  proof totals_add_up(@stairs.stairs, row)
  runs_from_steps(row, edit steps)
}

internal fn LazySet.has(self, point: GridPoint) -> Bool {
  offset_of(@runs_in_row(point.row), point.column) is not none
}

internal fn LazySet.point_at(self, position: Int) -> GridPoint? {
  claim (result is not none) == (0 <= position < @count)
  claim if result is some(point) { @is_at_position(point, position) }

  if not (0 <= position < @count) { return none }
  if @disk?.likely_row(position) is some(row) and @point_in_row(row, position) is some(point) {
    return point
  }

  (first, last) = @rows()
  (start, end) = (Sample { at: first, value: 0 }, Sample { at: i128(last) + 1, value: @count })
  row = Int(interpolate(start, end, position, row => @count_before(Int(row))))
  @point_in_row(row, position) else panic("a row's runs agree with its count")
}

// Returns the point at a position, if it's in this row.
fn LazySet.point_in_row(self, row: Int, position: Int) -> GridPoint? {
  claim if result is some(point) { @is_at_position(point, position) }

  before = @count_before(row)
  if position < before { return none }
  GridPoint { column: try column_at(@runs_in_row(row), position - before), row }
}

internal fn LazySet.position_of(self, point: GridPoint) -> Int? {
  claim if result is some(position) { @is_at_position(point, position) }
  claim (result is not none) == has_column(@runs_in_row(point.row), point.column)

  offset = try offset_of(@runs_in_row(point.row), point.column)
  @count_before(point.row) + offset
}

internal fn LazySet.count_before(self, row: Int) -> Int {
  claim if not @has_unproved_rows() { result == @points_before(row) }

  in_disks = i128(@disk?.count_before(row) else 0) - (@ponds?.count_before(row) else 0)
  @stairs.count_before(row).add(Whole(in_disks)).expect_int()
}

// Returns a first and a last row that all the points are within. The set mustn't be empty.
fn LazySet.rows(self) -> (Int, Int) {
  if @disk is some(disk) { return (disk.first_row, disk.last_row) }
  @stairs.rows() else panic("a set that has points has rows")
}

spec fn LazySet.is_at_position(self, point: GridPoint, position: Int) -> Bool {
  is_at(@runs_in_row(point.row), point.column, position - @count_before(point.row))
}

// Most disks are counted in floats, which no proof covers, so none has been written for ponds.
internal spec fn LazySet.has_unproved_rows(self) -> Bool {
  @ponds is not none or (@disk is some(disk) and disk.has_bands())
}

internal spec fn LazySet.points_before(self, row: Int) -> Int {
  total_before(@stairs.stairs, row) + if @disk is some(disk) { disk.points_before(row) } else { 0 }
}

internal spec fn LazySet.weight_at(self, column: Int, row: Int) -> Int {
  total_weight(@stairs.stairs, column, row) + disk_weight(@disk, column, row)
}

// What the steps of the disk and the ponds add to a point, even if they come from floats.
internal spec fn LazySet.weight_of_disks(self, column: Int, row: Int) -> Int {
  (if @disk is some(disk) { disk.weight_as(:island, column, row) } else { 0 })
    + if @ponds is some(ponds) { weight_of_ponds(ponds.disks, column, row) } else { 0 }
}

spec fn disk_weight(disk: ClosedDisk?, column: Int, row: Int) -> Int {
  if disk is some(closed) { closed.weight_at(column, row) } else { 0 }
}

internal proof fn lazy_sets_count_from_zero(set: LazySet) {
  require not set.has_unproved_rows()
  claim set.points_before(Int.min_value()) == 0
    and set.points_before(Int.max_value() + 1) == set.count
}
