// The points of one row.

// Points that are side by side in a row. Both columns are included.
pub data Run { row: Int, first_column: Int, last_column: Int } where first_column <= last_column

pub fn Run.size(self) -> Int {
  claim result == @last_column - @first_column + 1

  @last_column - @first_column + 1
}

// Where a cut crosses a row. A run that ends in the last column steps down just past it.
internal data Step { column: i128, weight: Int }

// Returns the runs in which the weights add up to 1, from left to right and as long as they can be.
internal fn runs_from_steps(row: Int, take steps: List<Step>) -> List<Run> {
  steps.sort_by(step => step.column)
  var runs = List<Run>(), total = 0, start: i128? = none
  for at, step in steps {
    total += step.weight
    if steps.get(at + 1)?.column == step.column { continue }
    match (total, start) {
      (1, none) => start = step.column
      (0, some(first)) => {
        runs.push(Run { row, first_column: Int(first), last_column: Int(step.column - 1) })
        start = none
      }
      (0 | 1, _) => {}
      else => panic("a shape has each point once or not at all")
    }
  }

  runs
}

// Returns the column that has `offset` of the runs' points before it.
internal fn column_at(runs: [Run], offset: Int) -> Int? {
  require offset >= 0

  var left = offset
  for run in runs {
    if left < run.size() { return run.first_column + left }
    left -= run.size()
  }

  none
}

// Returns how many of the runs' points come before a column, if it's one of theirs.
internal fn offset_of(runs: [Run], column: Int) -> Int? {
  var before = 0
  for run in runs {
    if run.first_column <= column <= run.last_column { return before + (column - run.first_column) }
    before += run.size()
  }

  none
}
