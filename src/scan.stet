// Goes up through the rows of a CutSet, for a listing. It gives the same runs as asking the set for
// each row would, but passes over the cuts and the rows that have no points.

import ./cut_scan { CutScan }
import ./cut_set { CutSet }
import ./run { Run, Step, runs_from_steps }

// A search for the next point counts the rows before about this many others.
const counts_per_search = 32

internal type Scan { internal readonly set: read CutSet, cuts: CutScan }

internal fn Scan.new(set: CutSet) -> Scan { Scan { set, cuts: CutScan(set.cuts) } }

// Goes on to a row, and returns its runs.
internal fn Scan.runs_in_row(edit self, row: Int) -> List<Run> {
  runs_from_steps(row, @steps_in_row(row))
}

fn Scan.steps_in_row(edit self, row: Int) -> List<Step> {
  var steps = List<Step>()
  @cuts.add_steps(edit steps, row)
  if @set.disk is some(disk) { disk.add_steps(edit steps, row) }
  if @set.ponds is some(ponds) { ponds.add_steps(edit steps, row) }
  steps
}

// Goes on to the next row that has points, and returns its runs. There has to be such a row. If
// searching for it by counts would have been quicker, this stops at an empty row before it.
internal fn Scan.next_runs(edit self) -> List<Run> {
  var wasted = 0
  loop {
    row = Int.of(@next_row()) else panic("a set's rows have all the points of its count")
    steps = @steps_in_row(row)
    wasted += 1 + @cuts.work
    runs = runs_from_steps(row, steps)
    if not runs.is_empty() or wasted > counts_per_search * @work_to_count() { return runs }
  }
}

// The last row that was visited.
internal fn Scan.row(self) -> Int { @cuts.row }

// Returns the first of the later rows that may have a point.
fn Scan.next_row(self) -> i128 {
  if @set.disk is none and @set.ponds is none { @cuts.next_row() } else { i128(@row()) + 1 }
}

// About how long it takes to count the points before a row near here, as a number of steps.
fn Scan.work_to_count(self) -> Int { 1 + @cuts.cuts_in_row() }
