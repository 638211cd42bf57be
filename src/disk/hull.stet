// Adds up an arc's last columns without visiting its rows.
//
// The points that an arc holds have a convex hull, and each row's last point is the last that's
// within that hull. For a radius of r the hull has only about r^(2/3) edges, and the rows along a
// straight edge add up by a formula.

part proofs/hull

import ../numbers/divisors { Mix, mix_makes_one }
import ../numbers/floor_sum { floor_sum, plain_sum, whole_steps_have_a_formula }
import ../numbers/search { gallop }
import ../numbers/whole { Whole }
import ../plane { Vector }
import ./arc {
  Arc, Cell, edge_is_the_limit, line_stays_outside, mean_is_held, steps_add_up, touch_ends_its_row,
}

// A step from one grid point to another, and the same step in the arc's x and y.
data Move { columns: i128, rows: i128, shift: Vector }

fn Move.new(arc: Arc, columns: i128, rows: i128) -> Move {
  Move { columns, rows, shift: arc.step(columns, rows) }
}

fn Move.plus(self, times: i128, other: Move) -> Move {
  claim result.cell() == @cell().plus(times, other.cell())
  claim cross(result.cell(), other.cell()) == cross(@cell(), other.cell())
  claim every arc: Arc {
    if arc.is_step(@shift, @cell()) and arc.is_step(other.shift, other.cell()) {
      arc.is_step(result.shift, result.cell())
    }
  } by {
    steps_add_up(arc, @cell(), times, other.cell())
  }

  Move {
    columns: @columns + times * other.columns,
    rows: @rows + times * other.rows,
    shift: other.repeated_from(@shift, times),
  }
}

fn Move.repeated_from(self, place: Vector, times: i128) -> Vector {
  place.add(@shift.times(Whole(times)))
}

// Returns how many times the move can be made from a place that the arc holds, without leaving it.
inline fn Move.times_within(self, arc: Arc, place: Vector) -> i128 {
  claim result >= 0
  claim every cell: Cell {
    if arc.is_place(place, cell) and arc.is_step(@shift, @cell()) and arc.has(cell) {
      arc.has(cell.plus(result, @cell())) and not arc.has(cell.plus(result + 1, @cell()))
    }
  }

  past = gallop(times => not arc.holds(@repeated_from(place, times)))
  prove every cell: Cell {
    if arc.is_place(place, cell) and arc.is_step(@shift, @cell()) and arc.has(cell) {
      arc.has(cell.plus(past - 1, @cell())) and not arc.has(cell.plus(past, @cell()))
    }
  } by {
    steps_add_up(arc, cell, past - 1, @cell())
    steps_add_up(arc, cell, past, @cell())
  }

  past - 1
}

// Stands on a corner of the hull. Nothing that the arc holds lies in the direction of `outer` or
// further right. `inner` and `outer` span one cell of the grid, so each move that's between them is
// a sum of some of each, as in the Stern-Brocot tree.
type Walk { row: Int, column: i128, place: Vector, inner: Move, outer: Move }

fn Walk.new(arc: Arc, row: Int) -> Walk {
  claim result.row == row and result.is_on(arc)

  column = arc.last_column(row)
  place = arc.origin.add(arc.step(column, row))
  proof edge_is_the_limit(arc, Cell { column, row })
  Walk { row, column, place, inner: Move(arc, 0, 1), outer: Move(arc, 1, 0) }
}

// Points `inner` along the next edge, and returns how many times it fits there. The walk mustn't be
// in the last row.
fn Walk.aim(edit self, arc: Arc) -> i128 {
  proved require @is_on(arc)
  claim @is_on(arc) and @cell() == (old self).cell()
  claim is_edge(arc, @cell(), @inner.cell(), result)

  @widen(arc)
  @narrow(arc)
  @inner.times_within(arc, @place)
}

// Undoes the narrowing for earlier edges, by Euclid's algorithm, until `inner` stays within the
// arc. Neighboring edges have nearly the same direction, so most of it is usually kept.
fn Walk.widen(edit self, arc: Arc) {
  proved require @is_on(arc)
  claim @is_on(arc) and @cell() == (old self).cell() and @can_step(arc)

  while not arc.holds(@place.add(@inner.shift)) {
    invariant @is_on(arc) and @cell() == (old self).cell()
    decreases @inner.rows + @outer.rows

    if @outer.rows == 0 {
      proof level_step_is_one_column(@inner.cell(), @outer.cell())
      @inner = Move(arc, arc.last_column(@row + 1) - @column, 1)
      proof edge_is_the_limit(arc, @cell().plus(1, @inner.cell()))
      return
    }

    if @outer.rows >= @inner.rows {
      proof outer_widens(arc, @cell(), @inner.cell(), @outer.cell())
      @outer = @outer.plus(-(@outer.rows / @inner.rows), @inner)
    } else {
      @inner = @inner.plus(-((@inner.rows - 1) / @outer.rows), @outer)
    }
  }

  proof steps_add_up(arc, @cell(), 1, @inner.cell())
}

// Closes the two moves in on each other, until the arc holds nothing that's between them.
fn Walk.narrow(edit self, arc: Arc) {
  proved require @is_on(arc), @can_step(arc)
  claim @is_on(arc) and @cell() == (old self).cell() and @can_step(arc)
  claim is_all_left(arc, @cell(), @inner.cell(), 0)

  loop {
    invariant @is_on(arc) and @cell() == (old self).cell() and @can_step(arc)

    inside = @place.add(@inner.shift)
    turns = @outer.times_within(arc, inside)
    proof steps_add_up(arc, @cell(), 1, @inner.cell())
    prove arc.is_place(inside, @cell().plus(1, @inner.cell()))
    if turns > 0 { @inner = @inner.plus(turns, @outer) }
    spec (from, inner, outer) = (@cell(), @inner.cell(), @outer.cell())
    prove @is_on(arc) and @can_step(arc) and not arc.has(from.plus(1, outer).plus(1, inner))

    // If the arc holds any point between the moves, then by convexity it holds one on this line.
    outside = @place.add(@outer.shift)
    steps = gallop(times => {
      place = @inner.repeated_from(outside, times)
      arc.is_leaving(place, @inner.shift) or arc.holds(place)
    })

    proof steps_add_up(arc, from, 1, outer)
    proof steps_add_up(arc, from.plus(1, outer), steps, inner)
    proof steps_add_up(arc, from.plus(1, outer), steps - 1, inner)
    if not arc.holds(@inner.repeated_from(outside, steps)) {
      proof inner_is_an_edge(arc, from, inner, outer, steps)
      return
    }

    proof outer_closes_in(arc, from, inner, outer, steps - 1)
    @outer = @outer.plus(steps - 1, @inner)
    @inner = @inner.plus(1, @outer)
  }
}

// Goes to the other end of the edge, and returns the sum of the last columns in the rows that it
// leaves behind. The formula is Pick's theorem.
fn Walk.advance(edit self, times: i128) -> Whole {
  proved require times > 0, span_a_cell(@inner.cell(), @outer.cell())
  claim result.value() == (old self).sum_along(times * old @inner.rows)
  claim @cell() == (old self).cell().plus(times, @inner.cell())

  proof mix_makes_one(@inner.columns, @inner.rows, Mix {
    first: -@outer.rows,
    second: @outer.columns,
  })

  proof whole_steps_have_a_formula(times, @inner.columns, @inner.rows)
  (columns, rows) = (@inner.columns * times, @inner.rows * times)
  doubled = Whole(rows - 1).mul(Whole(columns - 1)).add(Whole(times - 1))
  sum = doubled.floor_div(Whole(2)).add(Whole(rows).mul(Whole(@column)))
  @place = @inner.repeated_from(@place, times)
  @column += columns
  @row = Int(rows + @row)
  sum
}

// Returns that sum for only the first few rows of the edge.
fn Walk.sum_part_way(self, rows: i128) -> Whole {
  require rows >= 0, @inner.rows > 0
  claim result.value() == @sum_along(rows)

  sum = floor_sum(Whole(rows), Whole(@inner.columns), Whole(0), Whole(@inner.rows))
  sum.add(Whole(rows).mul(Whole(@column)))
}

// A corner from which to walk again, with the sum for the rows before it.
data Mark { row: Int, sum: Whole }

// More marks would make a question quicker to answer, and a huge disk take more memory.
const edges_per_mark = 32

// A point that's exactly on the arc.
internal data Touch { column: i128, row: Int }

internal type Hull {
  internal readonly arc: Arc,
  marks: List<Mark>,
  internal readonly touches: List<Touch>,
  // The sum of the last columns of all the rows.
  internal readonly sum: Whole,
}
  claim @marks.size > 0 and every mark in @marks { mark.is_on(@arc, @marks[0].row) }

// Walks the hull between the first and last rows that meet the circle. It finds each point that's
// exactly on the arc, since those are all corners. The top and bottom only count if it has its
// ends.
internal fn Hull.new(take arc: Arc, first_row: Int, last_row: Int, has_ends: Bool) -> Hull {
  claim identical(result.arc, old arc) and result.covers(first_row, last_row)
  claim are_touches(result.touches, result.arc, first_row, last_row + 1, has_ends)

  var walk = Walk(arc, first_row), marks = List<Mark>(), sum = Whole(0), edges = 0
  var touches = List<Touch>()
  loop {
    invariant walk.is_on(arc) and walk.row >= first_row
    invariant sum.value() == arc.edges(first_row, walk.row)
    invariant are_touches(touches, arc, first_row, walk.row, has_ends)
    invariant if marks.size == 0 {
      edges == 0 and walk.row == first_row
    } else {
      marks[0].row == first_row
    }

    if edges % edges_per_mark == 0 { marks.push(Mark { row: walk.row, sum }) }
    if arc.passes_through(walk.place, has_ends) {
      touches.push(Touch { column: walk.column, row: walk.row })
    }

    proof only_the_last_touches(arc, walk.cell())
    prove are_touches(touches, arc, first_row, walk.row + 1, has_ends)
    if walk.row == last_row {
      return Hull { arc, marks, touches, sum: sum.add(Whole(walk.column)) }
    }

    times = walk.aim(arc)
    proof only_corners_touch(arc, walk.cell(), walk.inner.cell(), times)
    proof walk_goes_on(arc, walk, first_row, times, times * walk.inner.rows)
    proof steps_add_up(arc, walk.cell(), times, walk.inner.cell())
    sum = sum.add(walk.advance(times))
    edges += 1
  }
}

// Adds up the last columns of the rows before this one, which has to meet the circle.
internal fn Hull.sum_before(self, row: Int) -> Whole {
  claim result.value() == @arc.edges(@first_row(), row)

  mark = @marks[@marks.partition_point(each => each.row <= row) - 1]
  var walk = Walk(@arc, mark.row), sum = copy mark.sum
  while walk.row < row {
    invariant walk.is_on(@arc) and @first_row() <= walk.row <= row
    invariant sum.value() == @arc.edges(@first_row(), walk.row)

    times = walk.aim(@arc)
    rows_left = i128(row) - walk.row
    proof walk_goes_on(@arc, walk, @first_row(), times, min(rows_left, times * walk.inner.rows))
    proof steps_add_up(@arc, walk.cell(), times, walk.inner.cell())
    if rows_left < walk.inner.rows * times { return sum.add(walk.sum_part_way(rows_left)) }
    sum = sum.add(walk.advance(times))
  }

  sum
}

spec fn Hull.first_row(self) -> Int { @marks[0].row }

internal spec fn Hull.covers(self, first_row: Int, last_row: Int) -> Bool {
  @first_row() == first_row and @sum.value() == @arc.edges(first_row, last_row + 1)
}

// The list has each point that's on the arc in these rows just once, and no other.
internal spec fn are_touches(
  touches: [Touch],
  arc: Arc,
  first: Int,
  end: Int,
  has_ends: Bool,
) -> Bool {
  every cell: Cell {
    times_touched(touches, cell) == Int(first <= cell.row < end and arc.touches(cell, has_ends))
  }
}

internal spec fn times_touched(touches: [Touch], cell: Cell) -> Int {
  touches.count(touch => touch.column == cell.column and touch.row == cell.row)
}
