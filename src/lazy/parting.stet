// Finds the first row in which two paths have different columns, without visiting the rows.
//
// Once the whole parts of their slopes are taken off, two paths that stay together are both
// shallow. They part just before the first column that they don't reach in the same row. That's the
// same question seen from the side, so as in a floor sum, the numbers shrink by Euclid's algorithm.

import ../numbers/whole { Whole }
import ./stair { Path }

// Returns the first row from `first` up to `end` in which the paths differ, or else `end`.
pub fn parting_row(a: Path, b: Path, first: Int, end: i128) -> i128 {
  require first <= end
  claim first <= result <= end
  claim every row in first..result { a.exact_column(row) == b.exact_column(row) }

  (mine, yours) = (from_row(a, first), from_row(b, first))
  together = rows_together(mine, yours, Whole(end - first)) catch _ { panic("the rows run out") }
  rows = together.expect_i128()
  prove every row in first..first + rows { a.exact_column(row) == b.exact_column(row) } by {
    prove mine.exact_column(row - first) == yours.exact_column(row - first)
  }

  first + rows
}

// Returns how many of the first rows, from row 0, the paths have the same columns in. The rows
// shrink at least as Fibonacci's numbers do, so 2^64 take about 93 calls, whatever digits the paths
// have.
fn rows_together(a: Path, b: Path, rows: Whole) -> Whole {
  require rows.sign() >= 0
  max_depth 200
  claim if succeeds {
    0 <= result.value() <= rows.value()
      and every row in 0..result.value() { a.exact_column(row) == b.exact_column(row) }
  }

  base = a.offset.floor_div(a.divisor)
  if rows.sign() == 0 or b.offset.floor_div(b.divisor).compare(base) != 0 { return Whole(0) }
  rise = greater(a.slope.floor_div(a.divisor), b.slope.floor_div(b.divisor))
  (mine, yours) = (levelled(a, rise, base), levelled(b, rise, base))
  prove mine.exact_column(0) == 0 and yours.exact_column(0) == 0

  // Unless both go to the right, they part as soon as either leaves column 0.
  if mine.slope.sign() <= 0 or yours.slope.sign() <= 0 {
    return lesser(rows_in_column_zero(mine, rows), rows_in_column_zero(yours, rows))
  }

  last = rows.sub(Whole(1))
  columns = greater(column_in(mine, last), column_in(yours, last))
  (my_exits, your_exits) = (exits(mine), exits(yours))
  together = rows_together(my_exits, your_exits, columns)
  found = if together.compare(columns) == 0 {
    rows
  } else {
    lesser(column_in(my_exits, together), column_in(your_exits, together))
  }

  prove 0 <= found.value() <= rows.value() by {
    exit_is_the_limit(mine, my_exits, together.value(), 0)
    exit_is_the_limit(yours, your_exits, together.value(), 0)
    exit_is_the_limit(mine, my_exits, together.value(), last.value())
    exit_is_the_limit(yours, your_exits, together.value(), last.value())
  }

  prove every row in 0..found.value() { a.exact_column(row) == b.exact_column(row) } by {
    levelling_shifts(a, mine, rise.value(), base.value(), row)
    levelling_shifts(b, yours, rise.value(), base.value(), row)
    columns_rise(mine, row, last.value())
    columns_rise(yours, row, last.value())

    // If either path were ahead in this row, they'd have left the other's column in different rows.
    column = min(mine.exact_column(row), yours.exact_column(row))
    exit_is_the_limit(mine, my_exits, together.value(), row)
    exit_is_the_limit(yours, your_exits, together.value(), row)
    exit_is_the_limit(mine, my_exits, column, row)
    exit_is_the_limit(yours, your_exits, column, row)
  }

  found
}

// Returns the same path, with this row as its row 0.
inline fn from_row(path: Path, row: Int) -> Path {
  claim every later: Int { result.exact_column(later - row) == path.exact_column(later) }

  Path { ..path, offset: path.slope.mul(Whole(row)).add(path.offset) }
}

// Takes `base + rise * row` from each row's column.
inline fn levelled(path: Path, rise: Whole, base: Whole) -> Path {
  claim is_levelled(result, path, rise.value(), base.value())

  Path {
    ..path,
    slope: path.slope.sub(rise.mul(path.divisor)),
    offset: path.offset.sub(base.mul(path.divisor)),
  }
}

inline fn column_in(path: Path, row: Whole) -> Whole {
  claim result.value() == path.exact_column(row.value())

  path.slope.mul(row).add(path.offset).floor_div(path.divisor)
}

// Returns the path that gives, for each column, the first row in which this one is past it.
inline fn exits(path: Path) -> Path {
  require path.slope.sign() > 0
  claim are_exits_of(result, path)

  offset = path.divisor.sub(path.offset).add(path.slope).sub(Whole(1))
  Path { slope: path.divisor, offset, divisor: path.slope }
}

// Counts how many of the first rows are in column 0, for a path that starts there.
fn rows_in_column_zero(path: Path, rows: Whole) -> Whole {
  claim if path.exact_column(0) == 0 and rows.value() >= 0 {
    0 <= result.value() <= rows.value()
      and every row in 0..result.value() { path.exact_column(row) == 0 }
  }

  if path.slope.sign() == 0 { return rows }
  room = if path.slope.sign() > 0 {
    path.divisor.sub(path.offset).sub(Whole(1))
  } else {
    path.offset
  }

  lesser(room.floor_div(path.slope.abs()).add(Whole(1)), rows)
}

inline fn lesser(a: Whole, b: Whole) -> Whole {
  if a.compare(b) < 0 { a } else { b }
}

inline fn greater(a: Whole, b: Whole) -> Whole {
  if a.compare(b) > 0 { a } else { b }
}

spec fn is_levelled(found: Path, path: Path, rise: Int, base: Int) -> Bool {
  found.divisor.value() == path.divisor.value()
    and found.slope.value() == path.slope.value() - rise * path.divisor.value()
    and found.offset.value() == path.offset.value() - base * path.divisor.value()
}

proof fn levelling_shifts(path: Path, found: Path, rise: Int, base: Int, row: Int) {
  require is_levelled(found, path, rise, base)
  claim path.exact_column(row) == found.exact_column(row) + base + rise * row
}

spec fn are_exits_of(found: Path, path: Path) -> Bool {
  found.slope.value() == path.divisor.value()
    and found.divisor.value() == path.slope.value()
    and found.offset.value() == path.divisor.value() - path.offset.value() + path.slope.value() - 1
}

proof fn exit_is_the_limit(path: Path, found: Path, column: Int, row: Int) {
  require are_exits_of(found, path)
  claim (row >= found.exact_column(column)) == (path.exact_column(row) > column)
}

proof fn columns_rise(path: Path, row: Int, later: Int) {
  require path.slope.value() > 0, 0 <= row <= later
  claim path.exact_column(0) <= path.exact_column(row) <= path.exact_column(later)
}
