// The points of one shape on one grid.

part proofs/point_set

import ./grid { GridPoint }
import ./lazy/lazy_set { LazySet, lazy_sets_count_from_zero }
import ./lazy/sum { Sum }
import ./listing { Points, Runs }
import ./run {
  Run, are_apart, has_column, is_at, offset_has_one_column, offset_is_in_range, points_in,
}
import ./table/run_table { RunTable }
import ./terms { Overflow }

// The runs are either written down, or worked out as they're asked for.
internal type Layout = table(RunTable) | lazy(Box<LazySet>)

// A set of grid points. Row order is by rising row, and by rising column within a row.
pub type PointSet { internal readonly layout: Layout, pub readonly count: Int }
  claim match @layout {
    :table(table) => @count == table.count()
    :lazy(lazy) => @count == lazy.count
  }

internal fn PointSet.of_table(take table: RunTable) -> PointSet {
  PointSet { count: table.count(), layout: :table(table) }
}

internal fn PointSet.of_sum(take sum: Sum) -> PointSet fails Overflow {
  lazy = LazySet.of(sum)
  PointSet { count: lazy.count, layout: :lazy(Box.of(lazy)) }
}

// Returns the points of one row, from its lowest column to its highest. No two runs touch.
pub fn PointSet.runs_in_row(self, row: Int) -> List<Run> {
  claim are_apart(result)
  claim every run in result { run.row == row }
  claim if not @has_unproved_rows() {
    points_in(result) == @points_before(row + 1) - @points_before(row)
  }

  match @layout {
    :table(table) => table.runs_in_row(row)
    :lazy(lazy) => lazy.runs_in_row(row)
  }
}

// Goes through all the runs, in row order.
pub inline fn PointSet.runs(self) -> Runs {
  claim identical(result.set(), self) and result.position() == 0

  Runs(self)
}

// Goes through all the points, in row order.
pub fn PointSet.iter(self) -> Points {
  claim identical(result.set(), self) and result.position() == 0

  Points(self)
}

pub fn PointSet.has(self, point: GridPoint) -> Bool {
  claim result == has_column(@runs_in_row(point.row), point.column)
  claim if @layout is :lazy(lazy) and lazy.sum.is_exact() {
    Int(result) == lazy.sum.weight_at(point)
  }

  match @layout {
    :table(table) => table.position_of(point) is not none
    :lazy(lazy) => lazy.has(point)
  }
}

// Returns the point that has this many before it in row order, so the first is at position 0.
// Returns none unless the position is in 0..count.
pub fn PointSet.point_at(self, position: Int) -> GridPoint? {
  claim (result is not none) == (0 <= position < @count)
  claim if result is some(point) { @is_at_position(point, position) }

  if not (0 <= position < @count) { return none }
  match @layout {
    :table(table) => table.point_at(position)
    :lazy(lazy) => lazy.point_at(position)
  }
}

// Returns how many points come before this one in row order, or none if it isn't in the set.
pub fn PointSet.position_of(self, point: GridPoint) -> Int? {
  claim (result is not none) == has_column(@runs_in_row(point.row), point.column)
  claim if result is some(position) { @is_at_position(point, position) }

  match @layout {
    :table(table) => table.position_of(point)
    :lazy(lazy) => lazy.position_of(point)
  }
}

// Returns how many points are in the rows before this one.
pub fn PointSet.count_before(self, row: Int) -> Int {
  claim if not @has_unproved_rows() { result == @points_before(row) }

  match @layout {
    :table(table) => table.count_before(row)
    :lazy(lazy) => lazy.count_before(row)
  }
}

// The point is in one of its row's runs, and the position counts the rows and the points before it.
internal spec fn PointSet.is_at_position(self, point: GridPoint, position: Int) -> Bool {
  is_at(@runs_in_row(point.row), point.column, position - @count_before(point.row))
}

// The run is one of its row's, and its first point has this position.
internal spec fn PointSet.has_run_at(self, run: Run, position: Int) -> Bool {
  runs = @runs_in_row(run.row)
  any at in 0..runs.size {
    runs[at] == run and position == @count_before(run.row) + points_in(runs[..at])
  }
}

// A point that was found by its position is in the set, and has that position.
pub proof fn position_comes_back(set: PointSet, position: Int) {
  claim if set.point_at(position) returns some(point) and set.position_of(point) returns found {
    found == position
  }
}

// The set has a disk or a pond that's counted in floats.
internal spec fn PointSet.has_unproved_rows(self) -> Bool {
  @layout is :lazy(lazy) and not lazy.sum.is_exact()
}

spec fn PointSet.points_before(self, row: Int) -> Int {
  match @layout {
    :table(table) => table.points_before(row)
    :lazy(lazy) => lazy.sum.points_before(row)
  }
}

// Each row can be counted and listed. `count_before` starts at 0 and goes up by the points in each
// row's runs, and it ends at `count`.
internal spec fn PointSet.adds_up(self) -> Bool {
  @has_every_row() and @count_before(Int.min_value()) == 0 and every row: Int { @row_adds_up(row) }
}

spec fn PointSet.has_every_row(self) -> Bool {
  every row: Int { @count_before(row) returns _ and @runs_in_row(row) returns _ }
}

internal spec fn PointSet.row_adds_up(self, row: Int) -> Bool {
  require Int.min_value() <= row <= Int.max_value()

  @count_through(row) == @count_before(row) + points_in(@runs_in_row(row))
}

internal spec fn PointSet.count_through(self, row: Int) -> Int {
  require Int.min_value() <= row <= Int.max_value()

  if row == Int.max_value() { @count } else { @count_before(row + 1) }
}

// `count_before` starts at 0 and goes up by the points in each row's runs, and it ends at `count`.
// This leaves out a set whose rows are unproved.
pub proof fn counts_are_those_of_the_runs(set: PointSet, row: Int) {
  require not set.has_unproved_rows()
  claim if set.count_before(row) returns before and set.runs_in_row(row) returns runs {
    (if row == Int.min_value() { before == 0 })
      and if row == Int.max_value() {
        set.count == before + points_in(runs)
      } else {
        if set.count_before(row + 1) returns after { after == before + points_in(runs) }
      }
  }

  if set.layout is :lazy(lazy) { lazy_sets_count_from_zero(lazy) }
}

// A table always adds up. Any other set whose rows are proved does unless a row panics, as it would
// if its stairs gave it a point twice.
pub proof fn sets_add_up(set: PointSet) {
  require set.layout is :table(_) or (not set.has_unproved_rows() and set.has_every_row())
  claim set.adds_up()

  prove set.has_every_row()

  counts_are_those_of_the_runs(set, Int.min_value())
  prove every row: Int { set.row_adds_up(row) } by {
    row_is_there(set, row)
    if row < Int.max_value() { row_is_there(set, row + 1) }
  }
}

// A point is found again by its position.
pub proof fn point_comes_back(set: PointSet, point: GridPoint) {
  require set.adds_up()
  claim if set.position_of(point) returns some(position) and set.point_at(position) returns found {
    found == point
  }

  if set.position_of(point) returns some(position) {
    position_is_in_its_row(set, point, position)
    if set.point_at(position) returns some(found) {
      position_has_one_point(set, position, point, found)
    }
  }
}
