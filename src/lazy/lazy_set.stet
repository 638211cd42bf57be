// A set of points of any size, whose runs are worked out as they're asked for.

import ../grid { GridPoint }
import ../numbers/search { Sample, interpolate }
import ../numbers/whole { Whole }
import ../run {
  Run, Step, are_apart, column_at, has_column, is_at, offset_of, points_in, runs_from_steps,
}
import ../terms { Overflow, checked_count }
import ./layer { totals_add_up }
import ./row_index { RowIndex }
import ./sum { Sum }

// A sum, and indexes to its two lists. Its methods are described at PointSet.
pub type LazySet {
  pub readonly sum: Sum,
  stair_index: RowIndex,
  pond_index: RowIndex,
  pub readonly count: Int,
}
  claim @stair_index.is_of(@sum.stairs) and @pond_index.is_of(@sum.ponds)
  claim if @sum.is_exact() { @count == @sum.count() }

pub fn LazySet.of(take sum: Sum) -> LazySet fails Overflow {
  claim if succeeds {
    result.sum.is_exact() == (old sum).is_exact()
      and result.sum.count() == (old sum).count()
      and every point: GridPoint { result.sum.weight_at(point) == (old sum).weight_at(point) }
  }

  (stair_index, pond_index) = (RowIndex(edit sum.stairs), RowIndex(edit sum.ponds))
  var count = Whole(sum.island?.count else 0)
  stair_index.add_count(sum.stairs, edit count)
  pond_index.add_count(sum.ponds, edit count)
  LazySet { sum, stair_index, pond_index, count: checked_count(count) }
}

pub fn LazySet.runs_in_row(self, row: Int) -> List<Run> {
  claim are_apart(result)
  claim every run in result { run.row == row }
  claim every column: Int {
    Int(has_column(result, column)) == @sum.weight_at(GridPoint { column, row })
  }

  claim if @sum.is_exact() {
    points_in(result) == @sum.points_before(row + 1) - @sum.points_before(row)
  }

  var steps = List<Step>()
  @stair_index.add_steps(@sum.stairs, edit steps, row)
  if @sum.island is some(island) { island.add_steps(edit steps, row) }
  @pond_index.add_steps(@sum.ponds, edit steps, row)
  proof totals_add_up(@sum.stairs, row)
  proof totals_add_up(@sum.ponds, row)
  runs_from_steps(row, edit steps)
}

pub fn LazySet.has(self, point: GridPoint) -> Bool {
  offset_of(@runs_in_row(point.row), point.column) is not none
}

pub fn LazySet.point_at(self, position: Int) -> GridPoint? {
  claim (result is not none) == (0 <= position < @count)
  claim if result is some(point) { @is_at_position(point, position) }

  if not (0 <= position < @count) { return none }
  if @sum.island?.likely_row(position) is some(row)
      and @point_in_row(row, position) is some(point) {
    return point
  }

  (first, last) = @rows()
  (start, end) = (Sample { at: first, value: 0 }, Sample { at: i128(last) + 1, value: @count })
  row = Int(interpolate(start, end, position, row => @count_before(Int(row))))
  @point_in_row(row, position) else panic("a row's runs agree with its count")
}

// Returns the point at a position, if it's in this row.
fn LazySet.point_in_row(self, row: Int, position: Int) -> GridPoint? {
  claim if result is some(point) { @is_at_position(point, position) }

  before = @count_before(row)
  if position < before { return none }
  GridPoint { column: try column_at(@runs_in_row(row), position - before), row }
}

pub fn LazySet.position_of(self, point: GridPoint) -> Int? {
  claim if result is some(position) { @is_at_position(point, position) }
  claim (result is not none) == has_column(@runs_in_row(point.row), point.column)

  offset = try offset_of(@runs_in_row(point.row), point.column)
  @count_before(point.row) + offset
}

pub fn LazySet.count_before(self, row: Int) -> Int {
  claim if @sum.is_exact() { result == @sum.points_before(row) }

  var count = Whole(@sum.island?.count_before(row) else 0)
  @stair_index.add_count_before(@sum.stairs, edit count, row)
  @pond_index.add_count_before(@sum.ponds, edit count, row)
  count.expect_int()
}

// Returns a first and a last row that all the points are within. The set mustn't be empty.
fn LazySet.rows(self) -> (Int, Int) {
  if @sum.island is some(island) { return (island.first_row, island.last_row) }
  @stair_index.rows(@sum.stairs) else panic("a set that has points has rows")
}

spec fn LazySet.is_at_position(self, point: GridPoint, position: Int) -> Bool {
  is_at(@runs_in_row(point.row), point.column, position - @count_before(point.row))
}

pub proof fn lazy_sets_count_from_zero(set: LazySet) {
  require set.sum.is_exact()
  claim set.sum.points_before(Int.min_value()) == 0
    and set.sum.points_before(Int.max_value() + 1) == set.count
}
