// Goes up through the rows of a CutSet, for a listing. It gives the same runs as asking the set for
// each row would, but passes over the cuts, the disks and the rows that have no points.

import ./cut_scan { CutScan }
import ./cut_set { CutSet }
import ./disk_scan { DiskScan }
import ./run { Run, Step, runs_from_steps }

// A search for the next point counts the rows before about this many others.
const counts_per_search = 32

internal type Scan {
  internal readonly set: read CutSet,
  cuts: CutScan,
  disks: DiskScan,
  // This is only kept to reuse its memory.
  steps: List<Step> = [],
}

internal fn Scan.new(set: CutSet) -> Scan {
  Scan { set, cuts: CutScan(set.cuts), disks: DiskScan(set) }
}

// The last row that was visited.
internal fn Scan.row(self) -> Int { @cuts.row }

// Goes on to a row, and returns its runs.
internal fn Scan.runs_in_row(edit self, row: Int) -> List<Run> {
  @steps.clear()
  @cuts.add_steps(edit @steps, row)
  @disks.add_steps(edit @steps, row)
  runs_from_steps(row, edit @steps)
}

// Goes on to the next row that has points, and returns its runs. There has to be such a row. If
// searching for it by counts would have been quicker, this stops at an empty row before it. That
// happens where a pond covers many rows' points, or where many corners come between two points.
internal fn Scan.next_runs(edit self) -> List<Run> {
  var wasted = 0
  loop {
    next = min(@cuts.next_row(), @disks.next_row())
    runs = @runs_in_row(Int.of(next) else panic("a set's rows have all the points of its count"))
    if not runs.is_empty() { return runs }
    wasted += 1 + @cuts.work + @disks.work
    if wasted > counts_per_search * (@cuts.work_to_count() + @disks.work_to_count()) { return runs }
  }
}
