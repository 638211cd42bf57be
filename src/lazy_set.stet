// A set of points of any size, whose runs are worked out as they're asked for.

import ./disk { ClosedDisk }
import ./grid { GridPoint }
import ./layer { are_exact, total_before, total_of, totals_add_up, weight_of }
import ./row_index { RowIndex }
import ./run {
  Run, Step, are_apart, column_at, has_column, is_at, offset_of, points_in, runs_from_steps,
}
import ./search { Sample, interpolate }
import ./stair { Stair }
import ./terms { Overflow, checked_count }
import ./whole { Whole }

// Its methods are described at PointSet.
internal type LazySet {
  internal readonly stairs: List<Stair>,
  internal readonly island: ClosedDisk?,
  internal readonly ponds: List<ClosedDisk>,
  stair_index: RowIndex,
  pond_index: RowIndex,
  internal readonly count: Int,
}
  claim @stair_index.is_of(@stairs) and @pond_index.is_of(@ponds)
  claim if @island is some(island) { island.role is :island }
  claim if not @has_unproved_rows() {
    @count == total_of(@stairs) + (@island?.count else 0) + total_of(@ponds)
  }

internal fn LazySet.of(
  take stairs: List<Stair>,
  take island: ClosedDisk?,
  take ponds: List<ClosedDisk> = [],
) -> LazySet fails Overflow {
  proved require if island is some(disk) { disk.role is :island }
  claim if succeeds {
    is_permutation(result.stairs, old stairs)
      and identical(result.island, old island)
      and is_permutation(result.ponds, old ponds)
  }

  (stair_index, pond_index) = (RowIndex(edit stairs), RowIndex(edit ponds))
  in_lists = stair_index.count(stairs).add(pond_index.count(ponds))
  count = checked_count(in_lists.add(Whole(island?.count else 0)))
  LazySet { stairs, island, ponds, stair_index, pond_index, count }
}

internal fn LazySet.runs_in_row(self, row: Int) -> List<Run> {
  claim are_apart(result)
  claim every run in result { run.row == row }
  claim every column: Int {
    Int(has_column(result, column)) == @weight_at(GridPoint { column, row })
  }

  claim if not @has_unproved_rows() {
    points_in(result) == @points_before(row + 1) - @points_before(row)
  }

  var steps = List<Step>()
  @stair_index.add_steps(@stairs, edit steps, row)
  if @island is some(island) { island.add_steps(edit steps, row) }
  @pond_index.add_steps(@ponds, edit steps, row)
  proof totals_add_up(@stairs, row)
  proof totals_add_up(@ponds, row)
  runs_from_steps(row, edit steps)
}

internal fn LazySet.has(self, point: GridPoint) -> Bool {
  offset_of(@runs_in_row(point.row), point.column) is not none
}

internal fn LazySet.point_at(self, position: Int) -> GridPoint? {
  claim (result is not none) == (0 <= position < @count)
  claim if result is some(point) { @is_at_position(point, position) }

  if not (0 <= position < @count) { return none }
  if @island?.likely_row(position) is some(row) and @point_in_row(row, position) is some(point) {
    return point
  }

  (first, last) = @rows()
  (start, end) = (Sample { at: first, value: 0 }, Sample { at: i128(last) + 1, value: @count })
  row = Int(interpolate(start, end, position, row => @count_before(Int(row))))
  @point_in_row(row, position) else panic("a row's runs agree with its count")
}

// Returns the point at a position, if it's in this row.
fn LazySet.point_in_row(self, row: Int, position: Int) -> GridPoint? {
  claim if result is some(point) { @is_at_position(point, position) }

  before = @count_before(row)
  if position < before { return none }
  GridPoint { column: try column_at(@runs_in_row(row), position - before), row }
}

internal fn LazySet.position_of(self, point: GridPoint) -> Int? {
  claim if result is some(position) { @is_at_position(point, position) }
  claim (result is not none) == has_column(@runs_in_row(point.row), point.column)

  offset = try offset_of(@runs_in_row(point.row), point.column)
  @count_before(point.row) + offset
}

internal fn LazySet.count_before(self, row: Int) -> Int {
  claim if not @has_unproved_rows() { result == @points_before(row) }

  in_lists = @stair_index.count_before(@stairs, row).add(@pond_index.count_before(@ponds, row))
  in_lists.add(Whole(@island?.count_before(row) else 0)).expect_int()
}

// Returns a first and a last row that all the points are within. The set mustn't be empty.
fn LazySet.rows(self) -> (Int, Int) {
  if @island is some(island) { return (island.first_row, island.last_row) }
  @stair_index.rows(@stairs) else panic("a set that has points has rows")
}

spec fn LazySet.is_at_position(self, point: GridPoint, position: Int) -> Bool {
  is_at(@runs_in_row(point.row), point.column, position - @count_before(point.row))
}

// Most disks are counted in floats, which no proof covers.
internal spec fn LazySet.has_unproved_rows(self) -> Bool {
  not are_exact(@ponds) or (@island is some(island) and not island.is_exact())
}

internal spec fn LazySet.points_before(self, row: Int) -> Int {
  total_before(@stairs, row)
    + total_before(@ponds, row)
    + if @island is some(island) { island.share_before(row) } else { 0 }
}

internal spec fn LazySet.weight_at(self, point: GridPoint) -> Int {
  weight_of(@stairs, point) + @weight_of_disks(point)
}

internal spec fn LazySet.weight_of_disks(self, point: GridPoint) -> Int {
  weight_of(@ponds, point) + if @island is some(island) { island.weight_at(point) } else { 0 }
}

internal proof fn lazy_sets_count_from_zero(set: LazySet) {
  require not set.has_unproved_rows()
  claim set.points_before(Int.min_value()) == 0
    and set.points_before(Int.max_value() + 1) == set.count
}
