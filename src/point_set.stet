// The points of one shape on one grid, which are worked out as they're asked for.

import ./cut { Cut }
import ./cut_index { CutIndex }
import ./disk { ClosedDisk }
import ./grid { GridPoint }
import ./listing { Points, Runs }
import ./run { Run, Step, are_apart, column_at, is_at, offset_of, runs_from_steps }
import ./search { bisect }
import ./terms { Overflow, checked_count }
import ./whole { Whole }

// A set of grid points. Row order is by rising row, and by rising column within a row.
pub type PointSet { cuts: CutIndex, disk: ClosedDisk?, pub readonly count: Int }

// The set is the sum of the cuts and the disk.
internal fn PointSet.of(take cuts: List<Cut>, take disk: ClosedDisk?) -> PointSet fails Overflow {
  index = CutIndex(cuts)
  count = checked_count(index.count().add(Whole(disk?.count else 0)))
  PointSet { cuts: index, disk, count }
}

// Returns the points of one row, from its lowest column to its highest. No two runs touch.
pub fn PointSet.runs_in_row(self, row: Int) -> List<Run> {
  claim are_apart(result)
  claim every run in result { run.row == row }

  var steps = List<Step>()
  @cuts.add_steps(edit steps, row)
  if @disk is some(disk) { disk.add_steps(edit steps, row) }
  runs_from_steps(row, steps)
}

// Goes through all the runs, in row order.
pub fn PointSet.runs(self) -> Runs { Runs(self) }

// Goes through all the points, in row order.
pub fn PointSet.iter(self) -> Points { Points(self) }

pub fn PointSet.has(self, point: GridPoint) -> Bool {
  offset_of(@runs_in_row(point.row), point.column) is not none
}

// Returns the point that has this many before it in row order, so the first is at position 0.
// Returns none unless the position is in 0..count.
pub fn PointSet.point_at(self, position: Int) -> GridPoint? {
  claim (result is not none) == (0 <= position < @count)
  claim if result is some(point) { @is_at_position(point, position) }

  if not (0 <= position < @count) { return none }
  if @disk?.likely_row(position) is some(row) and @point_in_row(row, position) is some(point) {
    return point
  }

  (first, last) = @rows()
  row = Int(bisect(first, i128(last) + 1, row => @count_before(Int(row)) > position) - 1)
  @point_in_row(row, position) else panic("a row's runs agree with its count")
}

// Returns the point at a position, if it's in this row.
fn PointSet.point_in_row(self, row: Int, position: Int) -> GridPoint? {
  claim if result is some(point) { @is_at_position(point, position) }

  before = @count_before(row)
  if position < before { return none }
  GridPoint { column: try column_at(@runs_in_row(row), position - before), row }
}

// Returns how many points come before this one in row order, or none if it isn't in the set.
pub fn PointSet.position_of(self, point: GridPoint) -> Int? {
  claim if result is some(position) { @is_at_position(point, position) }
  claim (result is not none)
    == any run in @runs_in_row(point.row) { run.first_column <= point.column <= run.last_column }

  offset = try offset_of(@runs_in_row(point.row), point.column)
  @count_before(point.row) + offset
}

// Returns how many points are in the rows before this one.
pub fn PointSet.count_before(self, row: Int) -> Int {
  @cuts.count_before(row).add(Whole(@disk?.count_before(row) else 0)).expect_int()
}

// Returns a first and a last row that all the points are within. The set mustn't be empty.
fn PointSet.rows(self) -> (Int, Int) {
  if @disk is some(disk) { return (disk.first_row, disk.last_row) }
  @cuts.rows() else panic("a set that has points has rows")
}

spec fn PointSet.is_at_position(self, point: GridPoint, position: Int) -> Bool {
  is_at(@runs_in_row(point.row), point.column, position - @count_before(point.row))
}

// A point that was found by its position is in the set, and has that position.
pub proof fn position_comes_back(set: PointSet, position: Int) {
  claim if set.point_at(position) returns some(point) and set.position_of(point) returns found {
    found == position
  }
}
