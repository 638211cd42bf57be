// A set of grid points, as a sum of stairs. A stair is a line that's been rounded to whole columns.
// It goes up through some rows, with a step in each, and adds its weight to each point from there
// to the right. A point's total is 1 if it's in the set, and 0 if it isn't.
//
// Counts and runs are both read from the same stairs, which is what keeps them in agreement.

import ./floor_sum { floor_sum }
import ./grid { GridPoint }
import ./plane { Line }
import ./whole { Whole }

// In each row, the column (slope * row + offset) / divisor, rounded down.
internal data Path { slope: Whole, offset: Whole, divisor: Whole } where divisor.sign() > 0

// Follows the first point of each row that's on the line or further right.
internal fn Path.at(line: Line) -> Path {
  require line.a.sign() != 0
  claim every row: Int {
    every column: Int {
      (column >= result.exact_column(row)) == (rightward(line, column, row) >= 0)
    }
  }

  Path.beside(line, 0)
}

// Follows the first point of each row that's strictly further right than the line.
internal fn Path.after(line: Line) -> Path {
  require line.a.sign() != 0
  claim every row: Int {
    every column: Int {
      (column >= result.exact_column(row)) == (rightward(line, column, row) > 0)
    }
  }

  Path.beside(line, 1)
}

fn Path.beside(line: Line, gap: Int) -> Path {
  require line.a.sign() != 0
  claim every row: Int {
    every column: Int {
      (column >= result.exact_column(row)) == (rightward(line, column, row) >= gap)
    }
  }

  divisor = line.a.abs()
  flip = Whole(-line.a.sign())
  offset = line.c.mul(flip).add(Whole(i128(gap) - 1)).add(divisor)
  Path { slope: line.b.mul(flip), offset, divisor }
}

internal fn Path.upright(column: Whole) -> Path {
  claim every row: Int { result.exact_column(row) == column.value() }

  Path { slope: Whole(0), offset: column, divisor: Whole(1) }
}

internal fn Path.column(self, row: Int) -> Whole {
  claim result.value() == @exact_column(row)

  @slope.mul(Whole(row)).add(@offset).floor_div(@divisor)
}

// Adds up the path's columns in the rows from `first` to `last`.
internal fn Path.sum(self, first: Int, last: Int) -> Whole {
  require first <= last
  claim result.value() == range_list(first, last + 1).sum(row => @exact_column(row))

  floor_sum(Whole(i128(last) - first + 1), @slope, @slope.mul(Whole(first)).add(@offset), @divisor)
}

internal data Stair { path: Path, first_row: Int, last_row: Int, weight: Int }
  where first_row <= last_row

// Returns the stair's share of the number of points in its rows from this one on. In each row the
// weights add up to 0, so the count is the columns where runs end less those where they start.
internal fn Stair.count_from(self, row: Int) -> Whole {
  require row <= @last_row
  claim result.value() == @share_of(row, @last_row + 1)

  proof share_is_a_sum(self, row, @last_row + 1)
  @path.sum(row, @last_row).mul(Whole(-@weight))
}

// Adds a stair through the rows from `first` to `last`, unless it would change nothing.
internal fn add_stair(
  edit stairs: List<Stair>,
  take path: Path,
  first: Whole,
  last: Whole,
  weight: Int,
) {
  claim every point: GridPoint {
    is_beyond = first.value() <= point.row <= last.value()
      and (old path).exact_column(point.row) <= point.column
    weight_of(stairs, point) == weight_of(old stairs, point) + if is_beyond { weight } else { 0 }
  }

  if weight == 0 or first.compare(last) > 0 { return }
  stairs.push(Stair { path, first_row: first.expect_int(), last_row: last.expect_int(), weight })
}

// Adds the weight to the points of one row, in the columns from `first` to `last`.
internal fn add_span(edit stairs: List<Stair>, row: Whole, first: Whole, last: Whole, weight: Int) {
  claim every point: GridPoint {
    is_in_span = point.row == row.value() and first.value() <= point.column <= last.value()
    weight_of(stairs, point) == weight_of(old stairs, point) + if is_in_span { weight } else { 0 }
  }

  if first.compare(last) > 0 { return }
  add_stair(edit stairs, Path.upright(first), row, row, weight)
  add_stair(edit stairs, Path.upright(last.add(Whole(1))), row, row, -weight)
}

internal fn negated(stairs: [Stair]) -> List<Stair> {
  claim every point: GridPoint { weight_of(result, point) == -weight_of(stairs, point) }

  var opposites = List<Stair>()
  for at, stair in stairs {
    invariant every point: GridPoint {
      weight_of(opposites, point) == -weight_of(stairs[..at], point)
    }

    opposites.push(Stair { ..stair, weight: -stair.weight })
  }

  opposites
}

internal fn count_all(stairs: [Stair]) -> Whole {
  claim result.value() == total_of(stairs)

  var total = Whole(0)
  for stair in stairs { total = total.add(stair.count_from(stair.first_row)) }
  total
}

internal spec fn Path.exact_column(self, row: Int) -> Int {
  (@slope.value() * row + @offset.value()).floor_div(@divisor.value())
}

// This is 0 for a point on the line, and grows as the column does.
internal spec fn rightward(line: Line, column: Int, row: Int) -> Int {
  leftward = line.a.value() * column + line.b.value() * row + line.c.value()
  if line.a.value() > 0 { leftward } else { -leftward }
}

// The stair's share of the number of points in the rows from `first` up to `end`, which are its
// own.
internal spec fn Stair.share_of(self, first: Int, end: Int) -> Int {
  decreases end - first

  if end <= first {
    0
  } else {
    @share_of(first, end - 1) - @weight * @path.exact_column(end - 1)
  }
}

internal spec fn Stair.is_through(self, row: Int) -> Bool { @first_row <= row <= @last_row }

// What the stair adds to one point.
internal spec fn Stair.weight_at(self, column: Int, row: Int) -> Int {
  if @is_through(row) and @path.exact_column(row) <= column { @weight } else { 0 }
}

internal spec fn Stair.share_in(self, row: Int) -> Int {
  if @is_through(row) { -@weight * @path.exact_column(row) } else { 0 }
}

internal spec fn Stair.share_before(self, row: Int) -> Int {
  @share_of(@first_row, min(row, @last_row + 1))
}

internal spec fn Stair.share(self) -> Int { @share_of(@first_row, @last_row + 1) }

// The share of the rows from this one on, if the stair goes through it.
internal spec fn Stair.share_from(self, row: Int) -> Int {
  if @is_through(row) { @share_of(row, @last_row + 1) } else { 0 }
}

internal spec fn total_of(stairs: [Stair]) -> Int { stairs.sum(stair => stair.share()) }

internal spec fn total_in(stairs: [Stair], row: Int) -> Int {
  stairs.sum(stair => stair.share_in(row))
}

internal spec fn total_before(stairs: [Stair], row: Int) -> Int {
  stairs.sum(stair => stair.share_before(row))
}

internal spec fn total_from(stairs: [Stair], row: Int) -> Int {
  stairs.sum(stair => stair.share_from(row))
}

internal spec fn total_weight(stairs: [Stair], column: Int, row: Int) -> Int {
  stairs.sum(stair => stair.weight_at(column, row))
}

internal spec fn weight_of(stairs: [Stair], point: GridPoint) -> Int {
  total_weight(stairs, point.column, point.row)
}

proof fn share_is_a_sum(stair: Stair, first: Int, end: Int) {
  require first <= end
  decreases end - first
  claim stair.share_of(first, end)
    == -stair.weight * range_list(first, end).sum(row => stair.path.exact_column(row))

  if first < end { share_is_a_sum(stair, first, end - 1) }
}

// The first few stairs are those that start in the row or before it.
internal proof fn started_stairs_give_the_total(stairs: [Stair], started: Int, row: Int) {
  require 0 <= started <= stairs.size
  require every at, stair in stairs { (stair.first_row <= row) == (at < started) }
  claim total_before(stairs, row) == total_of(stairs[..started]) - total_from(stairs, row)

  prove every stair in stairs[..started] {
    stair.share_before(row) == stair.share() - stair.share_from(row)
  }

  prove total_before(stairs[started..], row) == 0 and total_from(stairs[started..], row) == 0
}

internal proof fn totals_add_up(stairs: [Stair], row: Int) {
  claim total_before(stairs, row + 1) == total_before(stairs, row) + total_in(stairs, row)
  claim total_before(stairs, Int.min_value()) == 0
  claim total_before(stairs, Int.max_value() + 1) == total_of(stairs)
}
