// Goes through a set in row order, a little at a time, so that it may be far larger than memory.

import ./grid { GridPoint }
import ./point_set { PointSet }
import ./run { Run }
import ./search { gallop }
import ./spans { Span, Spans, before_of, column_of }
import ./tracks { Extent }

// A set's runs, in row order. It borrows the set.
pub type Runs {
  // A narrow table is read with no calls, from the rest of one strip and then from the others.
  spans: [Span] = [],
  strips: [Spans] = [],
  row: Int = 0,
  first_column: Int = 0,
  // Any other set is asked for one row at a time.
  by_rows: Box<RowByRow>? = none,
}

internal inline fn Runs.new(set: PointSet) -> Runs {
  if set.layout is :table(table) and table.strips[0].high.is_empty() {
    Extent { first_row, first_column, .. } = table.extent
    return Runs { strips: table.strips, row: first_row - 1, first_column }
  }

  Runs { by_rows: Box.of(RowByRow(set)) }
}

pub Runs is Iterator {
  inline fn next(edit self) -> Run? {
    loop {
      if @spans.size >= 2 {
        // A row's last span is the only kind whose count the next one doesn't add to.
        (span, size) = (@spans[0], before_of(@spans[1]) - before_of(@spans[0]))
        @spans = @spans[1..]
        if size > 0 {
          return Run.of_size(@row, @first_column + column_of(span), size)
        }
      } else if @strips.size > 0 {
        @spans = @strips[0].low[..@strips[0].size]
        @strips = @strips[1..]
      } else {
        edit rows = @by_rows else return none
        return rows.next()
      }

      @row += 1
    }
  }
}

type RowByRow {
  set: read PointSet,
  // The rest of the current row, with the next run last.
  waiting: List<Run>,
  row: Int,
  // How many points the runs that were returned have had.
  position: Int,
}

fn RowByRow.new(set: PointSet) -> RowByRow {
  first = set.point_at(0) else return RowByRow { set, waiting: [], row: 0, position: 0 }
  RowByRow { set, waiting: set.runs_in_row(first.row).reversed(), row: first.row, position: 0 }
}

fn RowByRow.next(edit self) -> Run? {
  if @position == @set.count { return none }
  if @waiting.is_empty() { @go_to_next_row() }
  run = @waiting.pop() else panic("a row's runs agree with its count")
  @position += run.size()
  run
}

// A thin shape may have billions of empty rows between two points, so those are searched past.
fn RowByRow.go_to_next_row(edit self) {
  @row += 1
  @waiting = @set.runs_in_row(@row)
  if @waiting.is_empty() {
    past = gallop(step => {
      row = Int.of(step + @row) else return true
      @set.count_before(row) > @position
    })

    @row = Int(past + @row - 1)
    @waiting = @set.runs_in_row(@row)
  }

  @waiting.reverse()
}

// A set's points, in row order. It borrows the set.
pub type Points { runs: Runs, rest_of_run: Run? }

internal fn Points.new(set: PointSet) -> Points { Points { runs: Runs(set), rest_of_run: none } }

pub Points is Iterator {
  fn next(edit self) -> GridPoint? {
    run = @rest_of_run else try @runs.next()
    is_last = run.first_column == run.last_column
    @rest_of_run = if is_last { none } else { Run { ..run, first_column: run.first_column + 1 } }
    GridPoint { column: run.first_column, row: run.row }
  }
}
