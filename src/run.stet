// The points of one row.

must only panic explicitly

// Points that are side by side in a row. Both columns are included.
pub data Run { row: Int, first_column: Int, last_column: Int } where first_column <= last_column

internal inline fn Run.of_size(row: Int, first_column: Int, size: Int) -> Run {
  require size > 0, first_column <= Int.max_value() - (size - 1)

  Run { row, first_column, last_column: first_column + (size - 1) }
}

pub fn Run.size(self) -> Int {
  @last_column.checked_sub(@first_column)?.checked_add(1) else panic("a run's size fits an Int")
}

// For a number of points that are all in one set.
internal inline fn as_count(points: i128) -> Int {
  Int.of(points) else panic("a set's count fits an Int")
}

// A run that ends in the last column steps down just past it.
internal type StepColumn = i128 where Int.min_value() <= it <= 1 << 63

// Where a stair crosses a row.
internal data Step { column: StepColumn, weight: Int }

// Returns the runs in which the weights add up to 1, from left to right and as long as they can be.
// It sorts the steps.
internal fn runs_from_steps(row: Int, edit steps: List<Step>) -> List<Run> {
  claim are_apart(result)
  claim every run in result { run.row == row }
  claim every column: Int {
    weight_at(old steps, column) == Int(has_column(result, column))
  }

  claim points_in(result) == moment_of(old steps)

  spec unsorted = steps
  steps.sort_by(step => step.column)
  prove moment_of(steps) == moment_of(unsorted)
  prove every column: Int { weight_at(steps, column) == weight_at(unsorted, column) }
  var runs = List<Run>(), total: i128 = 0, start: StepColumn? = none
  for at, step in steps {
    invariant if start is some(first) {
      every run in runs { run.last_column + 1 < first }
    }

    invariant if at < steps.size {
      (every run in runs { run.last_column + 1 < steps[at].column })
        and if start is some(first) { first < steps[at].column }
    }

    invariant total == steps[..at].sum(done => done.weight)

    invariant moment_of(steps[..at])
      == points_in(runs)
        - (start else 0)
        + if at < steps.size { (Int(start is not none) - total) * steps[at].column } else { 0 }
    invariant every column: Int {
      if at == steps.size or column < steps[at].column {
        weight_at(steps, column)
          == Int(has_column(runs, column) or (start is some(first) and first <= column))
      }
    }

    total += step.weight
    if steps.get(at + 1)?.column == step.column { continue }
    prove every column: Int {
      if step.column <= column and (at + 1 == steps.size or column < steps[at + 1].column) {
        weight_at(steps, column) == total
      }
    } by {
      weight_between_steps(steps, at + 1, column)
    }

    match (total, start) {
      (1, none) => start = step.column
      (0, some(first)) => {
        runs.push(Run { row, first_column: Int(first), last_column: Int(step.column - 1) })
        start = none
      }
      (0 | 1, _) => {}
      else => panic("a shape has each point once or not at all")
    }
  }

  if start is not none { panic("each run has an end") }
  runs
}

// Returns the column that has `offset` of the runs' points before it.
internal fn column_at(runs: [Run], offset: Int) -> Int? {
  require offset >= 0
  claim if result is some(column) { is_at(runs, column, offset) }

  var left = offset
  for run in runs {
    if left < run.size() { return run.first_column + left }
    left -= run.size()
  }

  none
}

// Returns how many of the runs' points come before a column, if it's one of theirs.
internal fn offset_of(runs: [Run], column: Int) -> Int? {
  claim (result is not none) == has_column(runs, column)
  claim if result is some(offset) { is_at(runs, column, offset) }

  var before = 0
  for run in runs {
    if run.first_column <= column <= run.last_column {
      return as_count(i128(before) + column - run.first_column)
    }

    before = as_count(i128(before) + run.size())
  }

  none
}

// The runs go from left to right, with a gap between any two.
internal spec fn are_apart(runs: [Run]) -> Bool {
  every later in 0..runs.size {
    every earlier in 0..later { runs[earlier].last_column + 1 < runs[later].first_column }
  }
}

internal spec fn has_column(runs: [Run], column: Int) -> Bool {
  any run in runs { run.first_column <= column <= run.last_column }
}

internal spec fn points_in(runs: [Run]) -> Int {
  runs.sum(run => run.last_column - run.first_column + 1)
}

// A listing of the runs' points has this column at this offset.
internal spec fn is_at(runs: [Run], column: Int, offset: Int) -> Bool {
  any at in 0..runs.size {
    runs[at].first_column <= column <= runs[at].last_column
      and offset == points_in(runs[..at]) + column - runs[at].first_column
  }
}

// Adds up the weights of the steps that are at this column or left of it.
internal spec fn weight_at(steps: [Step], column: Int) -> Int {
  steps.sum(step => if step.column <= column { step.weight } else { 0 })
}

// The columns where runs end, less those where they start.
internal spec fn moment_of(steps: [Step]) -> Int { steps.sum(step => -step.weight * step.column) }

proof fn weight_between_steps(steps: [Step], split: Int, column: Int) {
  require 0 <= split <= steps.size
  require every at, step in steps { (step.column <= column) == (at < split) }
  claim weight_at(steps, column) == steps[..split].sum(done => done.weight)
}

internal proof fn offset_is_in_range(runs: [Run], offset: Int, column: Int) {
  claim if is_at(runs, column, offset) { 0 <= offset < points_in(runs) }
}

internal proof fn offset_has_one_column(runs: [Run], offset: Int, a: Int, b: Int) {
  claim if is_at(runs, a, offset) and is_at(runs, b, offset) { a == b }
}

internal proof fn columns_fix_the_runs(a: [Run], b: [Run], row: Int) {
  require are_apart(a),
    are_apart(b),
    every run in a { run.row == row },
    every run in b { run.row == row }
  require every column: Int { has_column(a, column) == has_column(b, column) }
  decreases a.size
  claim a == b

  if a.last() is some(mine) { prove has_column(a, mine.last_column) }
  if b.last() is some(yours) { prove has_column(b, yours.last_column) }
  if a.last() is some(mine) and b.last() is some(yours) {
    prove not has_column(a, mine.first_column - 1) and not has_column(b, yours.first_column - 1)
    (mine_before, yours_before) = (a[..a.size - 1], b[..b.size - 1])

    columns_fix_the_runs(mine_before, yours_before, row)
  }
}
