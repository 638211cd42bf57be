// A set of grid points, as a sum of cuts. A cut goes up through some rows, and adds its weight to
// each point from there to the right. A point's total is 1 if it's in the set, and 0 if it isn't.
//
// Counts and runs are both read from the same cuts, which is what keeps them in agreement.

import ./floor_sum { floor_sum, plain_sum }
import ./plane { Line }
import ./whole { Whole }

// In each row, the column (slope * row + offset) / divisor, rounded down.
internal data Path { slope: Whole, offset: Whole, divisor: Whole } where divisor.sign() > 0

// Follows the first point of each row that's on the line or further right.
internal fn Path.at(line: Line) -> Path {
  require line.a.sign() != 0
  claim every row: Int {
    every column: Int {
      (column >= result.exact_column(row)) == (rightward(line, column, row) >= 0)
    }
  }

  Path.beside(line, 0)
}

// Follows the first point of each row that's strictly further right than the line.
internal fn Path.after(line: Line) -> Path {
  require line.a.sign() != 0
  claim every row: Int {
    every column: Int {
      (column >= result.exact_column(row)) == (rightward(line, column, row) > 0)
    }
  }

  Path.beside(line, 1)
}

fn Path.beside(line: Line, gap: Int) -> Path {
  require line.a.sign() != 0
  claim every row: Int {
    every column: Int {
      (column >= result.exact_column(row)) == (rightward(line, column, row) >= gap)
    }
  }

  divisor = line.a.abs()
  flip = Whole(-line.a.sign())
  offset = line.c.mul(flip).add(Whole(i128(gap) - 1)).add(divisor)
  Path { slope: line.b.mul(flip), offset, divisor }
}

internal fn Path.upright(column: Whole) -> Path {
  Path { slope: Whole(0), offset: column, divisor: Whole(1) }
}

internal fn Path.column(self, row: Int) -> Whole {
  claim result.value() == @exact_column(row)

  @slope.mul(Whole(row)).add(@offset).floor_div(@divisor)
}

// Adds up the path's columns in the rows from `first` to `last`.
internal fn Path.sum(self, first: Int, last: Int) -> Whole {
  require first <= last
  claim result.value() == range_list(first, last + 1).sum(row => @exact_column(row))

  floor_sum(Whole(i128(last) - first + 1), @slope, @slope.mul(Whole(first)).add(@offset), @divisor)
}

internal data Cut { path: Path, first_row: Int, last_row: Int, weight: Int }
  where first_row <= last_row

// Returns the cut's share of the number of points in its rows from this one on. In each row the
// weights add up to 0, so the count is the columns where runs end less those where they start.
internal fn Cut.count_from(self, row: Int) -> Whole {
  @path.sum(row, @last_row).mul(Whole(-@weight))
}

// Adds a cut through the rows from `first` to `last`, unless it would change nothing.
internal fn add_cut(edit cuts: List<Cut>, take path: Path, first: Whole, last: Whole, weight: Int) {
  if weight == 0 or first.compare(last) > 0 { return }
  cuts.push(Cut { path, first_row: first.expect_int(), last_row: last.expect_int(), weight })
}

// Adds the weight to the points of one row, in the columns from `first` to `last`.
internal fn add_span(edit cuts: List<Cut>, row: Whole, first: Whole, last: Whole, weight: Int) {
  if first.compare(last) > 0 { return }
  add_cut(edit cuts, Path.upright(first), row, row, weight)
  add_cut(edit cuts, Path.upright(last.add(Whole(1))), row, row, -weight)
}

internal fn count_all(cuts: [Cut]) -> Whole {
  var total = Whole(0)
  for cut in cuts { total = total.add(cut.count_from(cut.first_row)) }
  total
}

internal spec fn Path.exact_column(self, row: Int) -> Int {
  (@slope.value() * row + @offset.value()).floor_div(@divisor.value())
}

// This is 0 for a point on the line, and grows as the column does.
internal spec fn rightward(line: Line, column: Int, row: Int) -> Int {
  leftward = line.a.value() * column + line.b.value() * row + line.c.value()
  if line.a.value() > 0 { leftward } else { -leftward }
}
