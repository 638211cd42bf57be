// Why a walk stays on the hull, and why the rows along one of its edges add up as they do.

part of hull

// This is positive if the second step points to the left of the first.
spec fn cross(first: Cell, second: Cell) -> Int {
  first.column * second.row - first.row * second.column
}

// The steps go upward and span one cell of the grid, with `inner` on the left.
spec fn span_a_cell(inner: Cell, outer: Cell) -> Bool {
  cross(outer, inner) == 1 and inner.row > 0 and outer.row >= 0
}

// The point is the last that the arc holds in its row.
spec fn ends_its_row(arc: Arc, cell: Cell) -> Bool {
  arc.has(cell) and arc.meets(cell.row) and cell.column == arc.edge(cell.row)
}

// All that the arc holds in later rows is to the left of a step from this point, by at least `gap`.
spec fn is_all_left(arc: Arc, from: Cell, step: Cell, gap: Int) -> Bool {
  opaque

  every cell: Cell {
    if arc.has(cell) and cell.row > from.row { cross(step, cell.plus(-1, from)) >= gap }
  }
}

proof fn one_is_left(arc: Arc, from: Cell, step: Cell, gap: Int, cell: Cell) {
  require is_all_left(arc, from, step, gap), arc.has(cell), cell.row > from.row
  claim cross(step, cell.plus(-1, from)) >= gap
}

// Of three steps that go upward, the third is left of the first if the second is between them.
proof fn turns_add_up(first: Cell, second: Cell, third: Cell) {
  require first.row >= 0, second.row > 0, third.row > 0
  require cross(first, second) > 0, cross(second, third) >= 0
  claim cross(first, third) > 0

  prove cross(first, third) * second.row
    == cross(second, third) * first.row + cross(first, second) * third.row
}

// A bound still holds further along its own line, and if it's turned to the right.
proof fn bound_turns_right(arc: Arc, from: Cell, step: Cell, gap: Int, times: Int, wider: Cell) {
  require is_all_left(arc, from, step, gap), gap >= 0, times >= 0
  require step.row > 0, wider.row >= 0, cross(wider, step) > 0
  claim is_all_left(arc, from.plus(times, step), wider, 1)

  to = from.plus(times, step)
  prove every cell: Cell {
    if arc.has(cell) and cell.row > to.row { cross(wider, cell.plus(-1, to)) >= 1 }
  } by {
    one_is_left(arc, from, step, gap, cell)
    turns_add_up(wider, step, cell.plus(-1, to))
  }
}

proof fn level_step_is_one_column(inner: Cell, outer: Cell) {
  require span_a_cell(inner, outer), outer.row == 0
  claim outer.column == 1
}

proof fn outer_widens(arc: Arc, from: Cell, inner: Cell, outer: Cell) {
  require span_a_cell(inner, outer), outer.row >= inner.row, is_all_left(arc, from, outer, 1)

  spec wider = outer.plus(-(outer.row / inner.row), inner)
  claim span_a_cell(inner, wider) and is_all_left(arc, from, wider, 1)

  bound_turns_right(arc, from, outer, 1, 0, wider)
}

// A point that's between the two steps is so many inner ones and so many outer ones away. If the
// arc holds it, then it holds one that's a single outer step away, and no further right.
proof fn line_has_a_point(arc: Arc, from: Cell, inner: Cell, outer: Cell, cell: Cell, times: Int) {
  spec (inners, outers) = (cross(outer, cell.plus(-1, from)), -cross(inner, cell.plus(-1, from)))

  require arc.has(from), arc.has(from.plus(1, inner)), arc.has(cell), cross(outer, inner) == 1
  require outers > 0, inners <= times * outers < inners + outers

  claim arc.has(from.plus(1, outer).plus(times, inner))

  spare = times * outers - inners
  wanted = from.plus(1, outer).plus(times, inner)
  mean_is_held(arc, wanted, cell, 1, from.plus(1, inner), spare, from, outers - 1 - spare)
}

// The arc holds nothing on that line up to this point, so the outer step can come in to there.
proof fn outer_closes_in(arc: Arc, from: Cell, inner: Cell, outer: Cell, times: Int) {
  spec last = from.plus(1, outer).plus(times, inner)

  require arc.has(from), arc.has(from.plus(1, inner)), cross(outer, inner) == 1
  require is_all_left(arc, from, outer, 1), times > 0
  require not arc.has(last), not arc.leaves(last, inner)

  claim is_all_left(arc, from, outer.plus(times, inner), 1)

  prove every cell: Cell {
    if arc.has(cell) and cell.row > from.row {
      cross(outer.plus(times, inner), cell.plus(-1, from)) >= 1
    }
  } by {
    (inners, outers) = (cross(outer, cell.plus(-1, from)), -cross(inner, cell.plus(-1, from)))
    prove cross(outer.plus(times, inner), cell.plus(-1, from)) == inners - times * outers
    if outers > 0 {
      found = inners.ceil_div(outers)
      line_has_a_point(arc, from, inner, outer, cell, found)
      if found <= times { line_stays_outside(arc, last, found - times, inner) }
    }
  }
}

// That line passes the arc by, so the inner step goes along an edge of the hull.
proof fn inner_is_an_edge(arc: Arc, from: Cell, inner: Cell, outer: Cell, times: Int) {
  spec outside = from.plus(1, outer)
  spec (before, after) = (outside.plus(times - 1, inner), outside.plus(times, inner))

  require arc.has(from), arc.has(from.plus(1, inner)), cross(outer, inner) == 1
  require is_all_left(arc, from, outer, 1), not arc.has(after), arc.leaves(after, inner)
  require times == 1 or not (arc.has(before) or arc.leaves(before, inner))

  claim is_all_left(arc, from, inner, 0)

  prove every cell: Cell {
    if arc.has(cell) and cell.row > from.row { cross(inner, cell.plus(-1, from)) >= 0 }
  } by {
    (inners, outers) = (cross(outer, cell.plus(-1, from)), -cross(inner, cell.plus(-1, from)))
    if outers > 0 {
      found = inners.ceil_div(outers)
      line_has_a_point(arc, from, inner, outer, cell, found)
      if found >= times {
        line_stays_outside(arc, after, found - times, inner)
      } else {
        line_stays_outside(arc, before, found - times + 1, inner)
      }
    }
  }
}

// So many of this step, from this point, go along an edge of the hull.
spec fn is_edge(arc: Arc, from: Cell, step: Cell, times: Int) -> Bool {
  ends_its_row(arc, from)
    and step.row > 0
    and times > 0
    and arc.has(from.plus(times, step))
    and is_all_left(arc, from, step, 0)
}

proof fn row_ends_at_the_edge(arc: Arc, from: Cell, step: Cell, times: Int, rows: Int) {
  require is_edge(arc, from, step, times), 0 <= rows <= times * step.row
  claim arc.meets(from.row + rows)
  claim arc.edge(from.row + rows) == from.column + (step.column * rows).floor_div(step.row)
  claim if 0 < rows < times * step.row {
    not arc.touches(Cell { column: arc.edge(from.row + rows), row: from.row + rows }, true)
  }

  columns = (step.column * rows).floor_div(step.row)
  last = Cell { column: from.column + columns, row: from.row + rows }
  mean_is_held(arc, last, from.plus(times, step), rows, from, times * step.row - rows, from, 0)
  edge_is_the_limit(arc, last)

  next = Cell { column: last.column + 1, row: last.row }
  edge_is_the_limit(arc, next)
  if rows > 0 and arc.has(next) { one_is_left(arc, from, step, 0, next) }
}

proof fn edge_is_a_floor_sum(arc: Arc, from: Cell, step: Cell, times: Int, rows: Int) {
  require is_edge(arc, from, step, times), 0 <= rows <= times * step.row
  decreases rows
  claim arc.edges(from.row, from.row + rows)
    == rows * from.column + plain_sum(rows, step.column, 0, step.row)

  if rows > 0 {
    edge_is_a_floor_sum(arc, from, step, times, rows - 1)
    row_ends_at_the_edge(arc, from, step, times, rows - 1)
  }
}

spec fn Move.cell(self) -> Cell { Cell { column: @columns, row: @rows } }
spec fn Walk.cell(self) -> Cell { Cell { column: @column, row: @row } }

spec fn Walk.is_on(self, arc: Arc) -> Bool {
  arc.is_place(@place, @cell())
    and arc.is_step(@inner.shift, @inner.cell())
    and arc.is_step(@outer.shift, @outer.cell())
    and ends_its_row(arc, @cell())
    and span_a_cell(@inner.cell(), @outer.cell())
    and is_all_left(arc, @cell(), @outer.cell(), 1)
}

spec fn Walk.can_step(self, arc: Arc) -> Bool { arc.has(@cell().plus(1, @inner.cell())) }

// Adds up the last columns that aren't right of the line along `inner`, for this many rows.
spec fn Walk.sum_along(self, rows: Int) -> Int {
  rows * @column + plain_sum(rows, @inner.columns, 0, @inner.rows)
}

spec fn Mark.is_on(self, arc: Arc, first_row: Int) -> Bool {
  @row >= first_row and @sum.value() == arc.edges(first_row, @row)
}

// What some rows of an edge add to the sum, and that a walk can go on from the edge's other end.
proof fn walk_goes_on(arc: Arc, walk: Walk, first_row: Int, times: Int, rows: Int) {
  spec (from, step) = (walk.cell(), walk.inner.cell())

  require walk.is_on(arc), is_edge(arc, from, step, times)
  require first_row <= from.row, 0 <= rows <= times * step.row

  claim arc.edges(first_row, from.row + rows)
    == arc.edges(first_row, from.row) + walk.sum_along(rows)
  claim ends_its_row(arc, from.plus(times, step))
  claim is_all_left(arc, from.plus(times, step), walk.outer.cell(), 1)

  edge_is_a_floor_sum(arc, from, step, times, rows)
  row_ends_at_the_edge(arc, from, step, times, times * step.row)
  prove (step.column * (times * step.row)).floor_div(step.row) == times * step.column
  bound_turns_right(arc, from, step, 0, times, walk.outer.cell())
}

// The arc bulges, so an edge's rows can touch it only at the edge's ends.
proof fn only_corners_touch(arc: Arc, from: Cell, step: Cell, times: Int) {
  require is_edge(arc, from, step, times)
  claim every cell: Cell {
    if from.row < cell.row < from.row + times * step.row { not arc.touches(cell, true) }
  } by {
    if arc.touches(cell, true) {
      touch_ends_its_row(arc, cell)
      row_ends_at_the_edge(arc, from, step, times, cell.row - from.row)
    }
  }
}

proof fn only_the_last_touches(arc: Arc, last: Cell) {
  require ends_its_row(arc, last)
  claim every cell: Cell {
    if cell.row == last.row and arc.touches(cell, true) { cell == last }
  } by {
    touch_ends_its_row(arc, cell)
  }
}
