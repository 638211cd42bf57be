// The points of one shape on one grid, which are worked out as they're asked for.

import ./cut { Cut }
import ./cut_index { CutIndex }
import ./disk { ClosedDisk }
import ./grid { GridPoint }
import ./listing { Points, Runs }
import ./run { Run, Step, column_at, offset_of, runs_from_steps }
import ./search { bisect }
import ./terms { Overflow, checked_count }
import ./whole { Whole }

// A set of grid points. Row order is by rising row, and by rising column within a row.
pub type PointSet { cuts: CutIndex, disk: ClosedDisk?, pub readonly count: Int }

// The set is the sum of the cuts and the disk.
internal fn PointSet.of(take cuts: List<Cut>, take disk: ClosedDisk?) -> PointSet fails Overflow {
  index = CutIndex(cuts)
  count = checked_count(index.count().add(disk?.count() else Whole(0)))
  PointSet { cuts: index, disk, count }
}

// Returns the points of one row, from its lowest column to its highest. No two runs touch.
pub fn PointSet.runs_in_row(self, row: Int) -> List<Run> {
  var steps = List<Step>()
  @cuts.add_steps(edit steps, row)
  if @disk is some(disk) { disk.add_steps(edit steps, row) }
  runs_from_steps(row, steps)
}

// Goes through all the runs, in row order.
pub fn PointSet.runs(self) -> Runs { Runs(self) }

// Goes through all the points, in row order.
pub fn PointSet.iter(self) -> Points { Points(self) }

pub fn PointSet.has(self, point: GridPoint) -> Bool {
  offset_of(@runs_in_row(point.row), point.column) is not none
}

// Returns the point that has this many before it in row order, so the first is at position 0.
// Returns none unless the position is in 0..count.
pub fn PointSet.point_at(self, position: Int) -> GridPoint? {
  if not (0 <= position < @count) { return none }
  (first, last) = @rows()
  row = Int(bisect(first, i128(last) + 1, row => @count_before(Int(row)) > position) - 1)
  column = column_at(@runs_in_row(row), position - @count_before(row))
    else panic("a row's runs agree with its count")
  GridPoint { column, row }
}

// Returns how many points come before this one in row order, or none if it isn't in the set.
pub fn PointSet.position_of(self, point: GridPoint) -> Int? {
  offset = try offset_of(@runs_in_row(point.row), point.column)
  @count_before(point.row) + offset
}

// Returns how many points are in the rows before this one.
pub fn PointSet.count_before(self, row: Int) -> Int {
  @cuts.count_before(row).add(@disk?.count_before(row) else Whole(0)).expect_int()
}

// Returns a first and a last row that all the points are within. The set mustn't be empty.
fn PointSet.rows(self) -> (Int, Int) {
  if @disk is some(disk) { return (disk.first_row, disk.last_row) }
  @cuts.rows() else panic("a set that has points has rows")
}
