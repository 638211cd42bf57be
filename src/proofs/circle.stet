// Why a circle's whole numbers put each point on the right side of it.

part of circle

spec fn dot(a: Vector, b: Vector) -> Int { a.x.value() * b.x.value() + a.y.value() * b.y.value() }
spec fn cross(a: Vector, b: Vector) -> Int { a.x.value() * b.y.value() - a.y.value() * b.x.value() }

proof fn turning_keeps_the_side(circle: Circle, arc: Arc, cell: Cell) {
  spec along = circle.column_step
  spec flip = if cross(along, circle.row_step) < 0 { -1 } else { 1 }

  require arc.spacing.value() == dot(along, along), arc.skew.value() == dot(along, circle.row_step)
  require arc.rise.value() == flip * cross(along, circle.row_step)
  require arc.origin.x.value() == dot(along, circle.origin)
  require arc.origin.y.value() == flip * cross(along, circle.origin)
  require arc.radius_squared.value() == circle.radius_squared.value() * arc.spacing.value()

  claim sign_of(arc.excess(cell)) == circle.side_of(cell)

  (x, y, a, b) = (circle.x_of(cell), circle.y_of(cell), along.x.value(), along.y.value())
  prove arc.x_of(cell) == a * x + b * y
  prove arc.y_of(cell) == a * y - b * x or arc.y_of(cell) == b * x - a * y
  lengths_multiply(a, b, x, y, arc.x_of(cell), arc.y_of(cell))
  excess = x * x + y * y - circle.radius_squared.value()
  prove arc.excess(cell) == arc.spacing.value() * excess
  factor_keeps_the_sign(arc.spacing.value(), excess)
}

proof fn lengths_multiply(a: Int, b: Int, x: Int, y: Int, along: Int, across: Int) {
  require along == a * x + b * y, across == a * y - b * x or across == b * x - a * y
  claim along * along + across * across == (a * a + b * b) * (x * x + y * y)
}

proof fn factor_keeps_the_sign(factor: Int, n: Int) {
  require factor > 0
  claim sign_of(factor * n) == sign_of(n)
}
