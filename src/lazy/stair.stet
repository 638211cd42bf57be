// A stair is a line that's been rounded to whole columns. It goes up through some rows, with a step
// in each, and adds its weight to each point from there to the right. A polygon is a sum of stairs.

import ../grid { GridPoint }
import ../numbers/floor_sum { floor_sum }
import ../numbers/whole { Whole }
import ../plane { Line }
import ../run { Step, moment_of, weight_at }
import ./layer { Layer, total_of, weight_of }

// In each row, the column (slope * row + offset) / divisor, rounded down.
pub data Path { slope: Whole, offset: Whole, divisor: Whole } where divisor.sign() > 0

// Follows the first point of each row that's on the line or further right.
pub fn Path.at(line: Line) -> Path {
  require line.a.sign() != 0
  claim every row: Int {
    every column: Int {
      (column >= result.exact_column(row)) == (rightward(line, column, row) >= 0)
    }
  }

  Path.beside(line, 0)
}

// Follows the first point of each row that's strictly further right than the line.
pub fn Path.after(line: Line) -> Path {
  require line.a.sign() != 0
  claim every row: Int {
    every column: Int {
      (column >= result.exact_column(row)) == (rightward(line, column, row) > 0)
    }
  }

  Path.beside(line, 1)
}

fn Path.beside(line: Line, gap: Int) -> Path {
  require line.a.sign() != 0
  claim every row: Int {
    every column: Int {
      (column >= result.exact_column(row)) == (rightward(line, column, row) >= gap)
    }
  }

  divisor = line.a.abs()
  flip = Whole(-line.a.sign())
  offset = line.c.mul(flip).add(Whole(i128(gap) - 1)).add(divisor)
  Path { slope: line.b.mul(flip), offset, divisor }
}

pub fn Path.upright(column: Whole) -> Path {
  claim every row: Int { result.exact_column(row) == column.value() }

  Path { slope: Whole(0), offset: column, divisor: Whole(1) }
}

pub fn Path.column(self, row: Int) -> Whole {
  claim result.value() == @exact_column(row)

  @slope.mul(Whole(row)).add(@offset).floor_div(@divisor)
}

// Adds up the path's columns in the rows from `first` to `last`.
pub fn Path.sum(self, first: Int, last: Int) -> Whole {
  require first <= last
  claim result.value() == range_list(first, last + 1).sum(row => @exact_column(row))

  floor_sum(Whole(i128(last) - first + 1), @slope, @slope.mul(Whole(first)).add(@offset), @divisor)
}

pub data Stair { path: Path, first_row: Int, last_row: Int, weight: Int }
  where first_row <= last_row

pub Stair is Layer {
  fn first_row(self) -> Int { @first_row }
  fn last_row(self) -> Int { @last_row }

  // In each row the stairs' weights add up to 0, so the count is the columns where runs end less
  // those where they start.
  fn count_from(self, row: Int) -> Whole {
    claim result.value() == @share_from(row)

    proof share_is_a_sum(self, row, @last_row + 1)
    @path.sum(row, @last_row).mul(Whole(-@weight))
  }

  fn add_steps(self, edit steps: List<Step>, row: Int) {
    claim moment_of(steps) == moment_of(old steps) + @share_in(row)
    claim every column: Int {
      weight_at(steps, column)
        == weight_at(old steps, column) + @weight_at(GridPoint { column, row })
    }

    if not (@first_row <= row <= @last_row) { return }
    steps.push(Step { column: @path.column(row).expect_i128(), weight: @weight })
  }

  spec fn weight_at(self, point: GridPoint) -> Int {
    is_beyond =
      @first_row <= point.row <= @last_row and @path.exact_column(point.row) <= point.column
    if is_beyond { @weight } else { 0 }
  }

  spec fn share_before(self, row: Int) -> Int { @share_of(@first_row, min(row, @last_row + 1)) }
  spec fn is_exact(self) -> Bool { true }
}

// Adds a stair through the rows from `first` to `last`, unless it would change nothing.
pub fn add_stair(
  edit stairs: List<Stair>,
  take path: Path,
  first: Whole,
  last: Whole,
  weight: Int,
) {
  claim every point: GridPoint {
    is_beyond = first.value() <= point.row <= last.value()
      and (old path).exact_column(point.row) <= point.column
    weight_of(stairs, point) == weight_of(old stairs, point) + if is_beyond { weight } else { 0 }
  }

  if weight == 0 or first.compare(last) > 0 { return }
  stairs.push(Stair { path, first_row: first.expect_int(), last_row: last.expect_int(), weight })
}

// Adds the weight to the points of one row, in the columns from `first` to `last`.
pub fn add_span(edit stairs: List<Stair>, row: Whole, first: Whole, last: Whole, weight: Int) {
  claim every point: GridPoint {
    is_in_span = point.row == row.value() and first.value() <= point.column <= last.value()
    weight_of(stairs, point) == weight_of(old stairs, point) + if is_in_span { weight } else { 0 }
  }

  if first.compare(last) > 0 { return }
  add_stair(edit stairs, Path.upright(first), row, row, weight)
  add_stair(edit stairs, Path.upright(last.add(Whole(1))), row, row, -weight)
}

pub fn negated(stairs: [Stair]) -> List<Stair> {
  claim every point: GridPoint { weight_of(result, point) == -weight_of(stairs, point) }

  var opposites = List<Stair>()
  for at, stair in stairs {
    invariant every point: GridPoint {
      weight_of(opposites, point) == -weight_of(stairs[..at], point)
    }

    opposites.push(Stair { ..stair, weight: -stair.weight })
  }

  opposites
}

pub fn count_all(stairs: [Stair]) -> Whole {
  claim result.value() == total_of(stairs)

  var total = Whole(0)
  for stair in stairs { total = total.add(stair.count_from(stair.first_row)) }
  total
}

pub spec fn Path.exact_column(self, row: Int) -> Int {
  (@slope.value() * row + @offset.value()).floor_div(@divisor.value())
}

// This is 0 for a point on the line, and grows as the column does.
pub spec fn rightward(line: Line, column: Int, row: Int) -> Int {
  leftward = line.a.value() * column + line.b.value() * row + line.c.value()
  if line.a.value() > 0 { leftward } else { -leftward }
}

// The stair's share of the number of points in the rows from `first` up to `end`, which are its
// own.
spec fn Stair.share_of(self, first: Int, end: Int) -> Int {
  decreases end - first

  if end <= first {
    0
  } else {
    @share_of(first, end - 1) - @weight * @path.exact_column(end - 1)
  }
}

proof fn share_is_a_sum(stair: Stair, first: Int, end: Int) {
  require first <= end
  decreases end - first
  claim stair.share_of(first, end)
    == -stair.weight * range_list(first, end).sum(row => stair.path.exact_column(row))

  if first < end { share_is_a_sum(stair, first, end - 1) }
}
