// Goes through a set in row order, a little at a time, so that it may be far larger than memory.

must only panic explicitly

import ./grid { GridPoint }
import ./lazy/lazy_set { LazySet }
import ./lazy/scan { Scan, are_empty }
import ./numbers/search { gallop }
import ./point_set {
  PointSet, counts_rise, position_is_in_its_row, row_is_there, table_has_the_sets_runs,
}
import ./run { Run, as_count, points_in }
import ./table/run_table { TableRuns }

// A narrow table is read directly, and any other set is asked for one row at a time.
type Source = table(TableRuns) | rows(Box<RowByRow>)

// A set's runs, in row order. It borrows the set.
pub type Runs { source: Source, whole: ProofOnly<PointSet> }
  claim match @source {
    :table(runs) => @whole.layout is :table(table) and identical(runs.table, table)
    :rows(rows) => identical(rows.value.set, @whole)
  }

internal inline fn Runs.new(set: PointSet) -> Runs {
  claim identical(result.set(), set) and result.position() == 0

  if set.layout is :table(table) and TableRuns.of(table) is some(runs) {
    return Runs { source: :table(runs), whole: proof_only(set) }
  }

  Runs { source: :rows(Box.of(RowByRow(set))), whole: proof_only(set) }
}

pub Runs is Iterator {
  inline fn next(edit self) -> Run? {
    claim identical(@set(), (old self).set())
    claim is_next_run(@set(), result, (old self).position(), @position())

    spec position = @position()
    match edit @source {
      :table(runs) => {
        found = runs.next()
        prove if found is some(run) { @whole.has_run_at(run, position) } by {
          if found is some(run) { table_has_the_sets_runs(@whole, run, position) }
        }

        found
      }
      :rows(rows) => rows.next()
    }
  }
}

internal spec fn Runs.set(self) -> PointSet { @whole }

// How many points the runs that were returned have had.
internal spec fn Runs.position(self) -> Int {
  match @source {
    :table(runs) => runs.position()
    :rows(rows) => rows.value.position
  }
}

// It's the run that starts at the position `before`, and there's none only at the end of the set.
spec fn is_next_run(set: PointSet, found: Run?, before: Int, after: Int) -> Bool {
  match found {
    some(run) => after == before + run.last_column - run.first_column + 1
      and if set.adds_up() { set.has_run_at(run, before) }
    none => before == set.count and after == set.count
  }
}

type RowByRow {
  set: read PointSet,
  // This is none for a table, which is quick to ask about any row.
  scan: Scan?,
  // The rest of the current row, with the next run last.
  waiting: List<Run>,
  row: Int,
  // How many points the runs that were returned have had.
  position: Int,
}
  claim if @set.adds_up() and @position != @set.count {
    is_rest_of_row(@set, @row, @waiting, @position)
  }
  claim if @scan is some(scan) { is_scan_of(scan, @set) and scan.row() == @row }

spec fn is_scan_of(scan: Scan, set: PointSet) -> Bool {
  set.layout is :lazy(lazy) and identical(scan.set, lazy.value)
}

spec fn is_rest_of_row(set: PointSet, row: Int, waiting: [Run], position: Int) -> Bool {
  require Int.min_value() <= row <= Int.max_value()

  runs = set.runs_in_row(row)
  waiting.size <= runs.size
    and (every at, run in waiting { run == runs[runs.size - 1 - at] })
    and position == set.count_before(row) + points_in(runs[..runs.size - waiting.size])
}

fn RowByRow.new(set: PointSet) -> RowByRow {
  claim identical(result.set, set) and result.position == 0

  prove if set.adds_up() { set.count >= 0 } by {
    counts_rise(set, Int.min_value(), Int.max_value())
  }

  first = set.point_at(0) else return RowByRow { set, scan: none, waiting: [], row: 0, position: 0 }
  prove if set.adds_up() { set.count_before(first.row) == 0 } by {
    position_is_in_its_row(set, first, 0)
  }

  var scan: Scan? = if set.layout is :lazy(lazy) { Scan(lazy.value) } else { none }
  waiting = go_to_row(set, edit scan, first.row).reversed()
  RowByRow { set, scan, waiting, row: first.row, position: 0 }
}

// Returns the runs of a row that's no earlier than the scan's.
fn go_to_row(set: PointSet, edit scan: Scan?, row: Int) -> List<Run> {
  claim if (if old scan is some(before) { is_scan_of(before, set) }) {
    (if scan is some(after) { is_scan_of(after, set) and after.row() == row })
      and if set.runs_in_row(row) returns runs { result == runs }
  }

  if edit scan is some(lazy) { lazy.runs_in_row(row) } else { set.runs_in_row(row) }
}

fn RowByRow.next(edit self) -> Run? {
  claim identical(@set, old @set) and is_next_run(@set, result, old @position, @position)

  if @position == @set.count { return none }
  if @waiting.is_empty() { @go_to_next_row() }
  prove if @set.adds_up() {
    @set.count_before(@row) returns _ and @set.runs_in_row(@row) returns _
  } by {
    row_is_there(@set, @row)
  }

  run = @waiting.pop() else panic("a row's runs agree with its count")
  @position = as_count(i128(@position) + run.size())
  run
}

// A thin shape may have billions of empty rows between two points. Any that a scan can't pass over
// are searched past.
fn RowByRow.go_to_next_row(edit self) {
  proved require @waiting.is_empty() and @position != @set.count
  claim identical(@set, old @set) and @position == old @position

  prove if @set.adds_up() { @position == @set.count_through(@row) } by {
    row_is_there(@set, @row)
    prove @set.row_adds_up(@row)
  }

  if edit @scan is some(scan) {
    spec first = @row + 1
    @waiting = scan.next_runs()
    @row = scan.row()
    prove if @set.adds_up() { @set.count_before(@row) == @position } by {
      empty_rows_add_nothing(@set, scan.set, first, @row)
    }
  } else {
    @row += 1
    @waiting = @set.runs_in_row(@row)
  }

  if @waiting.is_empty() {
    spec empty = @row
    past = gallop(step => {
      row = Int.of(step + @row) else return true
      @set.count_before(row) > @position
    })

    @row = Int(past + @row - 1)
    prove if @set.adds_up() { @set.count_before(@row) == @position } by {
      counts_rise(@set, empty, @row)
    }

    @waiting = go_to_row(@set, edit @scan, @row)
  }

  @waiting.reverse()
}

// A set's points, in row order. It borrows the set.
pub type Points { runs: Runs, rest_of_run: Run? }
  claim if @set().adds_up() and @rest_of_run is some(run) {
    are_at_positions(@set(), run, @position())
  }

internal fn Points.new(set: PointSet) -> Points {
  claim identical(result.set(), set) and result.position() == 0

  Points { runs: Runs(set), rest_of_run: none }
}

pub Points is Iterator {
  fn next(edit self) -> GridPoint? {
    claim identical(@set(), (old self).set())
    claim match result {
      some(point) => @position() == (old self).position() + 1
        and if @set().adds_up() { @set().is_at_position(point, (old self).position()) }
      none => (old self).position() == @set().count
    }

    spec (set, position) = (@set(), @position())
    run = @rest_of_run else try @runs.next()
    prove if set.adds_up() { are_at_positions(set, run, position) }

    is_last = run.first_column == run.last_column
    @rest_of_run = if is_last { none } else { Run { ..run, first_column: run.first_column + 1 } }
    GridPoint { column: run.first_column, row: run.row }
  }
}

internal spec fn Points.set(self) -> PointSet { @runs.set() }

// How many points have been returned.
internal spec fn Points.position(self) -> Int {
  @runs.position()
    - if @rest_of_run is some(run) { run.last_column - run.first_column + 1 } else { 0 }
}

// The run's points have the positions from this one on.
spec fn are_at_positions(set: PointSet, run: Run, position: Int) -> Bool {
  every column in run.first_column..=run.last_column {
    set.is_at_position(GridPoint { column, row: run.row }, position + column - run.first_column)
  }
}

proof fn empty_rows_add_nothing(set: PointSet, lazy: LazySet, first: Int, end: Int) {
  require set.adds_up(), Int.min_value() <= first <= end <= Int.max_value()
  require set.layout is :lazy(own) and identical(own.value, lazy), are_empty(lazy, first, end)
  decreases end - first
  claim set.count_before(end) == set.count_before(first)

  if first < end {
    empty_rows_add_nothing(set, lazy, first, end - 1)
    row_is_there(set, end - 1)
    prove set.row_adds_up(end - 1)
  }
}
