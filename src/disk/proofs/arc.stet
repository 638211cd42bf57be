// The region that an arc holds is convex, and ends at each row's last column.

part of arc

proof fn root_is_the_limit(root: Int, n: Int, other: Int) {
  require is_root(root, n), other >= 0
  claim (other * other <= n) == (other <= root)
}

internal proof fn quotient_is_the_limit(n: Int, divisor: Int, times: Int) {
  require divisor > 0
  claim (times * divisor <= n) == (times <= n.floor_div(divisor))
}

internal proof fn edge_is_the_limit(arc: Arc, cell: Cell) {
  claim arc.has(cell) == (arc.meets(cell.row) and cell.column <= arc.edge(cell.row))

  x = max(arc.x_of(cell), 0)
  if arc.meets(cell.row) {
    root = root_of(arc.room(cell.row))
    root_is_the_limit(root, arc.room(cell.row), x)
  }
}

internal proof fn steps_add_up(arc: Arc, cell: Cell, times: Int, step: Cell) {
  claim arc.x_step(cell.plus(times, step)) == arc.x_step(cell) + times * arc.x_step(step)
  claim arc.y_step(cell.plus(times, step)) == arc.y_step(cell) + times * arc.y_step(step)
}

// The level is never below its tangent.
proof fn level_is_convex(x: Int, y: Int, along_x: Int, along_y: Int) {
  claim level(x + along_x, y + along_y)
    >= level(x, y) + 2 * growth(x, y, along_x, along_y) + along_y * along_y
}

// From a point outside, a line never comes inside in the direction in which it's leaving.
internal proof fn line_stays_outside(arc: Arc, cell: Cell, times: Int, step: Cell) {
  require not arc.has(cell), if arc.leaves(cell, step) { times >= 0 } else { times <= 0 }
  claim not arc.has(cell.plus(times, step))

  (x, y, along_x, along_y) = (arc.x_of(cell), arc.y_of(cell), arc.x_step(step), arc.y_step(step))
  level_is_convex(x, y, times * along_x, times * along_y)
}

// How far a point is from another, in the direction in which that one's level grows.
spec fn Arc.gain(self, from: Cell, to: Cell) -> Int {
  growth(@x_of(from), @y_of(from), @x_of(to) - @x_of(from), @y_of(to) - @y_of(from))
}

// The point is outside the arc, or else it's on it, and in a different row from the other.
internal spec fn Arc.is_beyond(self, cell: Cell, other: Cell) -> Bool {
  not @has(cell) or (@touches(cell, true) and cell.row != other.row)
}

proof fn inside_is_behind(arc: Arc, outside: Cell, inside: Cell) {
  require arc.has(inside), arc.is_beyond(outside, inside)
  claim arc.gain(outside, inside) < 0

  climb = arc.y_of(inside) - arc.y_of(outside)
  prove climb * climb >= Int(inside.row != outside.row)
  (x, y) = (arc.x_of(outside), arc.y_of(outside))
  level_is_convex(x, y, arc.x_of(inside) - x, arc.y_of(inside) - y)
}

// The cell is a weighted mean of three points that the arc holds, or left of that in its row.
internal proof fn mean_is_held(
  arc: Arc,
  cell: Cell,
  a: Cell,
  of_a: Int,
  b: Cell,
  of_b: Int,
  c: Cell,
  of_c: Int,
) {
  spec whole = of_a + of_b + of_c

  require arc.has(a), arc.has(b), arc.has(c), of_a >= 0, of_b >= 0, of_c >= 0, whole > 0
  require whole * cell.row == of_a * a.row + of_b * b.row + of_c * c.row
  require whole * cell.column <= of_a * a.column + of_b * b.column + of_c * c.column

  claim not (arc.is_beyond(cell, a) and arc.is_beyond(cell, b) and arc.is_beyond(cell, c))

  if arc.is_beyond(cell, a) and arc.is_beyond(cell, b) and arc.is_beyond(cell, c) {
    // All three would be behind the cell, but their mean isn't.
    inside_is_behind(arc, cell, a)
    inside_is_behind(arc, cell, b)
    inside_is_behind(arc, cell, c)

    (x, y) = (arc.x_of(cell), arc.y_of(cell))
    across = of_a * (arc.x_of(a) - x) + of_b * (arc.x_of(b) - x) + of_c * (arc.x_of(c) - x)
    up = of_a * (arc.y_of(a) - y) + of_b * (arc.y_of(b) - y) + of_c * (arc.y_of(c) - y)
    prove across >= 0 and up == 0
    prove of_a * arc.gain(cell, a) + of_b * arc.gain(cell, b) + of_c * arc.gain(cell, c)
      == max(x, 0) * across + y * up
    mean_is_negative(arc.gain(cell, a), of_a, arc.gain(cell, b), of_b, arc.gain(cell, c), of_c)
  }
}

proof fn mean_is_negative(a: Int, of_a: Int, b: Int, of_b: Int, c: Int, of_c: Int) {
  require a < 0, b < 0, c < 0, of_a >= 0, of_b >= 0, of_c >= 0, of_a + of_b + of_c > 0
  claim of_a * a + of_b * b + of_c * c < 0
}

// The disk is what both of its arcs hold. In a row that meets it, one or the other holds any point.
internal proof fn disk_is_between(left: Arc, right: Arc, cell: Cell) {
  require left.mirrors(right)
  claim (right.excess(cell) <= 0)
    == (right.meets(cell.row) and -left.edge(cell.row) <= cell.column <= right.edge(cell.row))
  claim if right.meets(cell.row) {
    not (right.edge(cell.row) < cell.column < -left.edge(cell.row))
  }

  flipped = Cell { column: -cell.column, row: cell.row }
  prove left.x_of(flipped) == -right.x_of(cell) and left.y_of(flipped) == right.y_of(cell)
  prove if right.meets(cell.row) { left.has(flipped) or right.has(cell) }

  // Each arc holds the columns up to its last.
  edge_is_the_limit(left, flipped)
  edge_is_the_limit(right, cell)
}

internal proof fn disk_is_in_its_rows(arc: Arc, cell: Cell) {
  claim arc.excess(cell) > 0 or arc.meets(cell.row)
}

internal proof fn touch_ends_its_row(arc: Arc, cell: Cell) {
  require arc.touches(cell, true)
  claim arc.meets(cell.row) and cell.column == arc.edge(cell.row)

  next = Cell { ..cell, column: cell.column + 1 }
  prove arc.x_of(next) > arc.x_of(cell) and arc.y_of(next) == arc.y_of(cell)
  prove arc.x_of(next) * arc.x_of(next) > arc.x_of(cell) * arc.x_of(cell)
  prove arc.has(cell) and not arc.has(next)
  edge_is_the_limit(arc, cell)
}

internal proof fn one_arc_touches(left: Arc, right: Arc, cell: Cell) {
  spec flipped = Cell { column: -cell.column, row: cell.row }

  require left.mirrors(right)

  claim Int(right.excess(cell) == 0)
    == Int(left.touches(flipped, false)) + Int(right.touches(cell, true))
  claim if right.excess(cell) == 0 { right.meets(cell.row) }

  prove left.x_of(flipped) == -right.x_of(cell) and left.y_of(flipped) == right.y_of(cell)
}

proof fn disk_is_within_reach(arc: Arc, reach: Int, cell: Cell) {
  require reach >= 0, arc.radius_squared.value() < (reach + 1) * (reach + 1)

  spec x = arc.origin.x.value() + arc.skew.value() * cell.row + arc.spacing.value() * cell.column
  claim if arc.excess(cell) <= 0 { -reach <= x <= reach }

  smaller_square_is_within(arc.x_of(cell), reach)
}

proof fn smaller_square_is_within(x: Int, reach: Int) {
  require reach >= 0
  claim if x * x < (reach + 1) * (reach + 1) { -reach <= x <= reach }
}
