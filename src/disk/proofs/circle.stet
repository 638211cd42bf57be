// Why a circle's whole numbers put each point on the right side of it.

part of circle

spec fn dot(a: Vector, b: Vector) -> Int { a.x.value() * b.x.value() + a.y.value() * b.y.value() }
spec fn cross(a: Vector, b: Vector) -> Int { a.x.value() * b.y.value() - a.y.value() * b.x.value() }

proof fn turning_keeps_the_side(circle: Circle, arc: Arc, cell: Cell) {
  spec along = circle.column_step
  spec flip = if cross(along, circle.row_step) < 0 { -1 } else { 1 }

  require arc.spacing.value() == dot(along, along), arc.skew.value() == dot(along, circle.row_step)
  require arc.rise.value() == flip * cross(along, circle.row_step)
  require arc.origin.x.value() == dot(along, circle.origin)
  require arc.origin.y.value() == flip * cross(along, circle.origin)
  require arc.radius_squared.value() == circle.radius_squared.value() * arc.spacing.value()

  claim sign_of(arc.excess(cell)) == circle.side_of(cell)

  (x, y, a, b) = (circle.x_of(cell), circle.y_of(cell), along.x.value(), along.y.value())
  prove arc.x_of(cell) == a * x + b * y
  prove arc.y_of(cell) == a * y - b * x or arc.y_of(cell) == b * x - a * y
  excess = x * x + y * y - circle.radius_squared.value()
  prove arc.excess(cell) == arc.spacing.value() * excess
}

// `middle` and `length` are the center and the radius over one denominator.
spec fn Circle.is_scaled(
  self,
  center: Point,
  radius: Fraction,
  grid: Grid,
  middle: Place,
  length: Int,
) -> Bool {
  reach = length * grid.scale.value()
  middle.scale > 0
    and center.is_at(middle)
    and radius.equals(length, middle.scale)
    and @radius_squared.value() == reach * reach
    and @origin.x.value() == grid.origin.x.value() * middle.scale - middle.x * grid.scale.value()
    and @origin.y.value() == grid.origin.y.value() * middle.scale - middle.y * grid.scale.value()
    and is_multiple(@column_step, middle.scale, grid.column_step)
    and is_multiple(@row_step, middle.scale, grid.row_step)
}

spec fn is_multiple(vector: Vector, times: Int, other: Vector) -> Bool {
  vector.x.value() == other.x.value() * times and vector.y.value() == other.y.value() * times
}

proof fn scaling_keeps_the_points(
  circle: Circle,
  center: Point,
  radius: Fraction,
  grid: Grid,
  middle: Place,
  length: Int,
) {
  require circle.is_scaled(center, radius, grid, middle, length)
  claim circle.is_of(center, radius, grid)

  (under_x, under_y, under_radius) = (center.x.bottom(), center.y.bottom(), radius.bottom())
  under = under_x * under_y * under_radius
  prove every point: GridPoint {
    every part: Part {
      circle.has(part, point) == is_in_disk(center, radius, part, grid.site_of(point))
    }
  } by {
    (site, cell) = (grid.site_of(point), cell_of(point))
    prove circle.x_of(cell) == site.x * middle.scale - middle.x * site.scale
    prove circle.y_of(cell) == site.y * middle.scale - middle.y * site.scale
    x = (site.x * under_x - center.x.top() * site.scale) * under_y * under_radius
    y = (site.y * under_y - center.y.top() * site.scale) * under_x * under_radius
    reach = radius.top() * site.scale * under_x * under_y
    offset_is_in_proportion(
      site.x,
      site.scale,
      center.x,
      middle.x,
      middle.scale,
      under_y * under_radius,
    )
    offset_is_in_proportion(
      site.y,
      site.scale,
      center.y,
      middle.y,
      middle.scale,
      under_x * under_radius,
    )
    offset_is_in_proportion(0, -site.scale, radius, length, middle.scale, under_x * under_y)
    proportion_keeps_the_side(
      Place { x: circle.x_of(cell), y: circle.y_of(cell), scale: middle.scale },
      length * site.scale,
      Place { x, y, scale: under },
      reach,
    )
    prove circle.side_of(cell) == sign_of(x * x + y * y - reach * reach)
  }
}

proof fn offset_is_in_proportion(
  at: Int,
  unit: Int,
  from: Fraction,
  whole: Int,
  scale: Int,
  rest: Int,
) {
  require from.equals(whole, scale)
  claim (at * scale - whole * unit) * (from.bottom() * rest)
    == (at * from.bottom() - from.top() * unit) * rest * scale
}

// Each radius is over its place's scale.
proof fn proportion_keeps_the_side(a: Place, a_radius: Int, b: Place, b_radius: Int) {
  require a.scale > 0, b.scale > 0, a_radius * b.scale == b_radius * a.scale
  require a.x * b.scale == b.x * a.scale, a.y * b.scale == b.y * a.scale

  spec a_excess = a.x * a.x + a.y * a.y - a_radius * a_radius
  spec b_excess = b.x * b.x + b.y * b.y - b_radius * b_radius
  claim sign_of(a.x) == sign_of(b.x) and sign_of(a.y) == sign_of(b.y)
  claim sign_of(a_excess) == sign_of(b_excess)

  proportion_keeps_signs(a.x, b.scale, b.x, a.scale)
  proportion_keeps_signs(a.y, b.scale, b.y, a.scale)
  proportion_keeps_signs(a_radius, b.scale, b_radius, a.scale)
}

proof fn proportion_keeps_signs(a: Int, of_a: Int, b: Int, of_b: Int) {
  require of_a > 0, of_b > 0, a * of_a == b * of_b
  claim sign_of(a) == sign_of(b) and a * a * (of_a * of_a) == b * b * (of_b * of_b)
}
