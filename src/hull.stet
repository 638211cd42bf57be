// Adds up an arc's last columns without visiting its rows.
//
// The points that an arc holds have a convex hull, and each row's last point is the last that's
// within that hull. For a radius of r the hull has only about r^(2/3) edges, and the rows along a
// straight edge add up by a formula.

import ./arc { Arc, is_leaving }
import ./floor_sum { floor_sum }
import ./plane { Vector }
import ./search { gallop }
import ./whole { Whole }

// A step from one grid point to another, and the same step in the arc's x and y.
data Move { columns: i128, rows: i128, shift: Vector }

fn Move.new(arc: Arc, columns: i128, rows: i128) -> Move {
  Move { columns, rows, shift: arc.step(columns, rows) }
}

fn Move.plus(self, times: i128, other: Move) -> Move {
  Move {
    columns: @columns + times * other.columns,
    rows: @rows + times * other.rows,
    shift: other.repeated_from(@shift, times),
  }
}

fn Move.repeated_from(self, place: Vector, times: i128) -> Vector {
  place.add(@shift.times(Whole(times)))
}

// Stands on a corner of the hull. Nothing that the arc holds lies in the direction of `outer` or
// further right. `inner` and `outer` span one cell of the grid, so each move that's between them is
// a sum of some of each, as in the Stern-Brocot tree.
type Walk { row: Int, column: i128, place: Vector, inner: Move, outer: Move }

fn Walk.new(arc: Arc, row: Int) -> Walk {
  column = arc.last_column(row)
  place = arc.origin.add(arc.step(column, row))
  Walk { row, column, place, inner: Move(arc, 0, 1), outer: Move(arc, 1, 0) }
}

// Points `inner` along the next edge, and returns how many times it fits there. The walk mustn't be
// in the last row.
fn Walk.aim(edit self, arc: Arc) -> i128 {
  @widen(arc)
  @narrow(arc)
  gallop(times => not arc.holds(@inner.repeated_from(@place, times))) - 1
}

// Undoes the narrowing for earlier edges, by Euclid's algorithm, until `inner` stays within the
// arc. Neighboring edges have nearly the same direction, so most of it is usually kept.
fn Walk.widen(edit self, arc: Arc) {
  while not arc.holds(@place.add(@inner.shift)) {
    decreases @inner.rows + @outer.rows

    if @outer.rows == 0 {
      @inner = Move(arc, arc.last_column(@row + 1) - @column, 1)
      return
    }

    if @outer.rows >= @inner.rows {
      @outer = @outer.plus(-(@outer.rows / @inner.rows), @inner)
    } else {
      @inner = @inner.plus(-((@inner.rows - 1) / @outer.rows), @outer)
    }
  }
}

// Closes the two moves in on each other, until the arc holds nothing that's between them.
fn Walk.narrow(edit self, arc: Arc) {
  loop {
    inside = @place.add(@inner.shift)
    turns = gallop(times => not arc.holds(@outer.repeated_from(inside, times))) - 1
    if turns > 0 { @inner = @inner.plus(turns, @outer) }

    // If the arc holds any point between the moves, then by convexity it holds one on this line.
    outside = @place.add(@outer.shift)
    steps = gallop(times => {
      place = @inner.repeated_from(outside, times)
      is_leaving(place, @inner.shift) or arc.holds(place)
    })

    if not arc.holds(@inner.repeated_from(outside, steps)) { return }
    @outer = @outer.plus(steps - 1, @inner)
    @inner = @inner.plus(1, @outer)
  }
}

// Goes to the other end of the edge, and returns the sum of the last columns in the rows that it
// leaves behind. The formula is Pick's theorem.
fn Walk.advance(edit self, times: i128) -> Whole {
  (columns, rows) = (@inner.columns * times, @inner.rows * times)
  doubled = Whole(rows - 1).mul(Whole(columns - 1)).add(Whole(times - 1))
  sum = doubled.floor_div(Whole(2)).add(Whole(rows).mul(Whole(@column)))
  @place = @inner.repeated_from(@place, times)
  @column += columns
  @row = Int(rows + @row)
  sum
}

// Returns that sum for only the first few rows of the edge.
fn Walk.sum_part_way(self, rows: i128) -> Whole {
  require rows >= 0, @inner.rows > 0

  sum = floor_sum(Whole(rows), Whole(@inner.columns), Whole(0), Whole(@inner.rows))
  sum.add(Whole(rows).mul(Whole(@column)))
}

// A corner from which to walk again, with the sum for the rows before it.
data Mark { row: Int, sum: Whole }

// More marks would make a question quicker to answer, and a huge disk take more memory.
const edges_per_mark = 32

internal type Hull {
  internal readonly arc: Arc,
  marks: List<Mark>,
  // The sum of the last columns of all the rows.
  internal readonly sum: Whole,
}

// Walks the hull between the first and last rows that meet the circle. It calls `touch` with the
// column, row and place of each point that's exactly on the arc, since those are all corners.
internal fn Hull.new(
  take arc: Arc,
  first_row: Int,
  last_row: Int,
  touch: fn(i128, Int, Vector),
) -> Hull {
  var walk = Walk(arc, first_row), marks = List<Mark>(), sum = Whole(0), edges = 0
  loop {
    if edges % edges_per_mark == 0 { marks.push(Mark { row: walk.row, sum }) }
    if walk.place.x.sign() >= 0 and walk.place.dot(walk.place) == arc.radius_squared {
      touch(walk.column, walk.row, walk.place)
    }

    if walk.row == last_row { return Hull { arc, marks, sum: sum.add(Whole(walk.column)) } }
    times = walk.aim(arc)
    sum = sum.add(walk.advance(times))
    edges += 1
  }
}

// Adds up the last columns of the rows before this one, which has to meet the circle.
internal fn Hull.sum_before(self, row: Int) -> Whole {
  mark = @marks[@marks.partition_point(each => each.row <= row) - 1]
  var walk = Walk(@arc, mark.row), sum = copy mark.sum
  while walk.row < row {
    times = walk.aim(@arc)
    rows_left = i128(row) - walk.row
    if rows_left < walk.inner.rows * times { return sum.add(walk.sum_part_way(rows_left)) }
    sum = sum.add(walk.advance(times))
  }

  sum
}
