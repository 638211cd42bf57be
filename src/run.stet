// The points of one row.

// Points that are side by side in a row. Both columns are included.
pub data Run { row: Int, first_column: Int, last_column: Int } where first_column <= last_column

internal inline fn Run.of_size(row: Int, first_column: Int, size: Int) -> Run {
  Run { row, first_column, last_column: first_column + (size - 1) }
}

pub fn Run.size(self) -> Int { @last_column - @first_column + 1 }

// Where a cut crosses a row. A run that ends in the last column steps down just past it.
internal data Step { column: i128, weight: Int }

// Returns the runs in which the weights add up to 1, from left to right and as long as they can be.
internal fn runs_from_steps(row: Int, take steps: List<Step>) -> List<Run> {
  claim are_apart(result)
  claim every run in result { run.row == row }

  steps.sort_by(step => step.column)
  var runs = List<Run>(), total = 0, start: i128? = none
  for at, step in steps {
    invariant if start is some(first) {
      every run in runs { run.last_column + 1 < first }
    }

    invariant if at < steps.size {
      (every run in runs { run.last_column + 1 < steps[at].column })
        and if start is some(first) { first < steps[at].column }
    }

    total += step.weight
    if steps.get(at + 1)?.column == step.column { continue }
    match (total, start) {
      (1, none) => start = step.column
      (0, some(first)) => {
        runs.push(Run { row, first_column: Int(first), last_column: Int(step.column - 1) })
        start = none
      }
      (0 | 1, _) => {}
      else => panic("a shape has each point once or not at all")
    }
  }

  runs
}

// Returns the column that has `offset` of the runs' points before it.
internal fn column_at(runs: [Run], offset: Int) -> Int? {
  require offset >= 0
  claim if result is some(column) { is_at(runs, column, offset) }

  var left = offset
  for at, run in runs {
    invariant left >= 0 and left == offset - points_in(runs[..at])

    if left < run.size() { return run.first_column + left }
    left -= run.size()
  }

  none
}

// Returns how many of the runs' points come before a column, if it's one of theirs.
internal fn offset_of(runs: [Run], column: Int) -> Int? {
  claim (result is not none) == has_column(runs, column)
  claim if result is some(offset) { is_at(runs, column, offset) }

  var before = 0
  for run in runs {
    if run.first_column <= column <= run.last_column { return before + (column - run.first_column) }
    before += run.size()
  }

  none
}

// The runs go from left to right, with a gap between any two.
internal spec fn are_apart(runs: [Run]) -> Bool {
  every later in 0..runs.size {
    every earlier in 0..later { runs[earlier].last_column + 1 < runs[later].first_column }
  }
}

internal spec fn has_column(runs: [Run], column: Int) -> Bool {
  any run in runs { run.first_column <= column <= run.last_column }
}

internal spec fn points_in(runs: [Run]) -> Int {
  runs.sum(run => run.last_column - run.first_column + 1)
}

// A listing of the runs' points has this column at this offset.
internal spec fn is_at(runs: [Run], column: Int, offset: Int) -> Bool {
  any at in 0..runs.size {
    runs[at].first_column <= column <= runs[at].last_column
      and offset == points_in(runs[..at]) + column - runs[at].first_column
  }
}
