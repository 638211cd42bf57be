// Goes up through the rows of a LazySet, for a listing. It gives the same runs as asking the set
// for each row would, but passes over the stairs, the disks and the rows that have no points.
//
// The stairs have one scan and the disks another, and the two go up together. Each can add its
// steps for a row, name the next row in which it may add anything, and say how much work it's
// doing.

import ../grid { GridPoint }
import ../run { Run, Step, columns_fix_the_runs, has_column, runs_from_steps }
import ./disk_scan { DiskScan }
import ./layer { Looks, weight_of }
import ./lazy_set { LazySet }
import ./stair_scan { StairScan }

// A search for the next point counts the rows before about this many others.
const counts_per_search = 32

pub type Scan {
  pub readonly set: read LazySet,
  stairs: StairScan,
  disks: DiskScan,
  // This is only kept to reuse its memory.
  steps: List<Step> = [],
}
  claim identical(@stairs.all, @set.sum.stairs)
    and identical(@disks.sum, @set.sum)
    and @stairs.row == @disks.row

pub fn Scan.new(set: LazySet) -> Scan {
  claim identical(result.set, set) and result.row() == Int.min_value()

  Scan { set, stairs: StairScan(set.sum.stairs), disks: DiskScan(set.sum) }
}

// The last row that was visited.
pub fn Scan.row(self) -> Int { @stairs.row }

// Goes on to a row that's no earlier than the last, and returns its runs.
pub fn Scan.runs_in_row(edit self, row: Int) -> List<Run> {
  claim identical(@set, old @set) and @row() == row
  claim if @set.runs_in_row(row) returns runs { result == runs }

  @steps.clear()
  @stairs.add_steps(edit @steps, row)
  @disks.add_steps(edit @steps, row)
  found = runs_from_steps(row, edit @steps)
  prove if @set.runs_in_row(row) returns runs { found == runs } by {
    if @set.runs_in_row(row) returns runs { columns_fix_the_runs(found, runs, row) }
  }

  found
}

// Goes on to the next row that has points, and returns its runs. There has to be such a row. If
// searching for it by counts would have been quicker, this stops at an empty row before it. That
// happens where a pond covers many rows' points, or where many corners come between two points.
pub fn Scan.next_runs(edit self) -> List<Run> {
  claim identical(@set, old @set) and @row() > (old self).row()
  claim if @set.runs_in_row(@row()) returns runs { result == runs }
  claim are_empty(@set, (old self).row() + 1, @row())

  var wasted: Looks = 0
  loop {
    invariant identical(@set, old @set) and @row() >= (old self).row()
    invariant are_empty(@set, (old self).row() + 1, @row() + 1)

    next = @next_row()
    runs = @runs_in_row(Int.of(next) else panic("a set's rows have all the points of its count"))
    if not runs.is_empty() { return runs }
    wasted += 1 + @stairs.looks_taken + @disks.looks_taken
    if wasted > @looks_to_search() { return runs }
  }
}

// About how long a search for the next point would take. Each count goes through both the stairs
// and the disks that are near this row.
fn Scan.looks_to_search(self) -> Looks {
  counts_per_search * (@stairs.looks_to_count() + @disks.looks_to_count())
}

// Returns the first of the later rows that may have a point.
fn Scan.next_row(self) -> i128 {
  claim result > @row() and are_empty(@set, @row() + 1, result)

  next = min(@stairs.next_row(), @disks.next_row())
  prove every row: Int {
    if @row() < row < next {
      if @set.runs_in_row(row) returns runs { runs.is_empty() }
    }
  } by {
    if @set.runs_in_row(row) returns runs and runs.first() is some(run) {
      point = GridPoint { column: run.first_column, row }
      prove if @row() < row < next {
        weight_of(@set.sum.stairs, point) == 0 and @set.sum.weight_of_disks(point) == 0
      }
    }
  }

  next
}

// The set has no runs in the rows from `first` up to `end`.
pub spec fn are_empty(set: LazySet, first: Int, end: Int) -> Bool {
  every row: Int {
    if first <= row < end {
      if set.runs_in_row(row) returns runs { runs.is_empty() }
    }
  }
}
