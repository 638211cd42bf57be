// The points of one shape on one grid, which are worked out as they're asked for.

import ./cut { Cut }
import ./cut_index { CutIndex }
import ./grid { GridPoint }
import ./run { Run, Step, runs_from_steps }
import ./terms { Overflow, checked_count }

// A set of grid points. Row order is by rising row, and by rising column within a row.
pub type PointSet { cuts: CutIndex, pub readonly count: Int }

internal fn PointSet.of_cuts(take cuts: List<Cut>) -> PointSet fails Overflow {
  index = CutIndex(cuts)
  PointSet { count: checked_count(index.count()), cuts: index }
}

// Returns the points of one row, from its lowest column to its highest. No two runs touch.
pub fn PointSet.runs_in_row(self, row: Int) -> List<Run> {
  var steps = List<Step>()
  @cuts.add_steps(edit steps, row)
  runs_from_steps(row, steps)
}

pub fn PointSet.has(self, point: GridPoint) -> Bool {
  @runs_in_row(point.row).any(run => run.first_column <= point.column <= run.last_column)
}
