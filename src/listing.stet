// Goes through a set in row order, one row at a time, so that it may be far larger than memory.

import ./cut_set { CutSet }
import ./grid { GridPoint }
import ./point_set { PointSet }
import ./run { Run }
import ./run_table { TableRuns }
import ./search { gallop }

// A set's runs, in row order. It borrows the set.
pub type Runs { source: Source }

type Source = table(TableRuns) | cuts(Box<CutRuns>)

internal inline fn Runs.new(set: PointSet) -> Runs {
  match set.layout {
    :table(table) => Runs { source: :table(TableRuns(table)) }
    :cuts(cuts) => Runs { source: :cuts(Box.of(CutRuns(cuts))) }
  }
}

pub Runs is Iterator {
  inline fn next(edit self) -> Run? {
    match edit @source {
      :table(runs) => runs.next()
      :cuts(runs) => runs.next()
    }
  }
}

type CutRuns {
  set: read CutSet,
  // The rest of the current row, with the next run last.
  waiting: List<Run>,
  row: Int,
  // How many points the runs that were returned have had.
  position: Int,
}

fn CutRuns.new(set: CutSet) -> CutRuns {
  first = set.point_at(0) else return CutRuns { set, waiting: [], row: 0, position: 0 }
  CutRuns { set, waiting: set.runs_in_row(first.row).reversed(), row: first.row, position: 0 }
}

fn CutRuns.next(edit self) -> Run? {
  if @position == @set.count { return none }
  if @waiting.is_empty() { @go_to_next_row() }
  run = @waiting.pop() else panic("a row's runs agree with its count")
  @position += run.size()
  run
}

// A thin shape may have billions of empty rows between two points, so those are searched past.
fn CutRuns.go_to_next_row(edit self) {
  @row += 1
  @waiting = @set.runs_in_row(@row)
  if @waiting.is_empty() {
    past = gallop(step => {
      row = Int.of(step + @row) else return true
      @set.count_before(row) > @position
    })

    @row = Int(past + @row - 1)
    @waiting = @set.runs_in_row(@row)
  }

  @waiting.reverse()
}

// A set's points, in row order. It borrows the set.
pub type Points { runs: Runs, rest_of_run: Run? }

internal fn Points.new(set: PointSet) -> Points { Points { runs: Runs(set), rest_of_run: none } }

pub Points is Iterator {
  fn next(edit self) -> GridPoint? {
    run = @rest_of_run else try @runs.next()
    is_last = run.first_column == run.last_column
    @rest_of_run = if is_last { none } else { Run { ..run, first_column: run.first_column + 1 } }
    GridPoint { column: run.first_column, row: run.row }
  }
}
