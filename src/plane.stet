// Points and lines, with no rounding.

import ./fraction { Fraction }
import ./numbers/frame { Rough }
import ./numbers/geometry { Place, advance, is_before, is_same, rise, turn }
import ./numbers/ratio { over_one_denominator }
import ./numbers/whole { Whole, big_gcd_is_right }

// A place in the caller's own coordinates, or a step between two places.
pub data Point { x: Fraction, y: Fraction }

Point is Shown {
  fn text(self) -> Text { "({@x}, {@y})" }
}

// `Point(3, 4)` has whole coordinates, and `Point(3, 4, 10)` is (0.3, 0.4).
pub inline fn Point.new(x: Int, y: Int, denominator: Int = 1) -> Point {
  require denominator != 0
  claim if big_gcd_is_right() {
    result.x.equals(x, denominator) and result.y.equals(y, denominator)
  }

  Point { x: Fraction(x, denominator), y: Fraction(y, denominator) }
}

internal fn Point.rough(self) -> Rough? { Rough { x: try @x.rough(), y: try @y.rough() } }

internal fn Point.vertex(self) -> Vertex {
  claim if big_gcd_is_right() { @is_at(result.place()) }

  ([x, y], scale) = over_one_denominator([@x.ratio(), @y.ratio()])
  Vertex { x, y, scale }
}

// Which way a polygon's corners go around it.
internal type Direction = clockwise | counterclockwise

internal data Vector { x: Whole, y: Whole }

internal fn Vector.add(self, other: Vector) -> Vector {
  Vector { x: @x.add(other.x), y: @y.add(other.y) }
}

internal fn Vector.sub(self, other: Vector) -> Vector {
  Vector { x: @x.sub(other.x), y: @y.sub(other.y) }
}

internal fn Vector.times(self, factor: Whole) -> Vector {
  Vector { x: @x.mul(factor), y: @y.mul(factor) }
}

internal fn Vector.dot(self, other: Vector) -> Whole { @x.mul(other.x).add(@y.mul(other.y)) }

// This is positive if the other vector points to the left of this one.
internal fn Vector.cross(self, other: Vector) -> Whole { @x.mul(other.y).sub(@y.mul(other.x)) }

// The point (x / scale, y / scale). With one denominator, geometry needs no division.
internal data Vertex { x: Whole, y: Whole, scale: Whole } where scale.sign() > 0

internal fn Vertex.rough(self) -> Rough? {
  scale = try @scale.rough()
  Rough { x: (try @x.rough()) / scale, y: (try @y.rough()) / scale }
}

// Returns the same place, with the least scale that it can have.
internal fn Vertex.reduced(self) -> Vertex {
  factor = @scale.gcd(@x).gcd(@y)
  Vertex {
    x: @x.without_factor(factor),
    y: @y.without_factor(factor),
    scale: @scale.without_factor(factor),
  }
}

// Orders vertices from the bottom up, and from left to right at the same height.
internal fn Vertex.compare(self, other: Vertex) -> Int {
  claim (result < 0) == is_before(@place(), other.place())
  claim (result > 0) == is_before(other.place(), @place())
  claim (result == 0) == is_same(@place(), other.place())

  by_height = @y.mul(other.scale).compare(other.y.mul(@scale))
  if by_height != 0 { by_height } else { @x.mul(other.scale).compare(other.x.mul(@scale)) }
}

// A line with a direction. Where a * x + b * y + c is 0 is on it, and where that's positive is on
// its left.
internal data Line { a: Whole, b: Whole, c: Whole }

internal fn Line.through(start: Vertex, end: Vertex) -> Line {
  claim result.is_through(start.place(), end.place())

  Line {
    a: start.y.mul(end.scale).sub(end.y.mul(start.scale)),
    b: end.x.mul(start.scale).sub(start.x.mul(end.scale)),
    c: start.x.mul(end.y).sub(start.y.mul(end.x)),
  }
}

// Returns 1 for a vertex on the line's left, -1 for one on its right, and 0 for one that's on it.
internal fn Line.side(self, vertex: Vertex) -> Int {
  spec height = @height_of(vertex.place())
  claim result == if height < 0 { -1 } else { Int(height > 0) }

  @a.mul(vertex.x).add(@b.mul(vertex.y)).add(@c.mul(vertex.scale)).sign()
}

// The half-open rule, for an edge that has its polygon on its left. The edge keeps its points if
// a tiny step to the right leads inside, or if it's level and a tiny step up does.
internal fn Line.keeps_its_points(self) -> Bool {
  @a.sign() > 0 or (@a.sign() == 0 and @b.sign() > 0)
}

internal spec fn Point.is_at(self, place: Place) -> Bool {
  @x.equals(place.x, place.scale) and @y.equals(place.y, place.scale)
}

internal proof fn ratios_stand_in(point: Point, x: Whole, y: Whole, scale: Whole) {
  claim if point.x.ratio() returns along_x
      and point.y.ratio() returns along_y
      and along_x.equals(x.value(), scale.value())
      and along_y.equals(y.value(), scale.value()) {
    point.is_at(Vector { x, y }.over(scale))
  }
}

internal spec fn Vector.over(self, scale: Whole) -> Place {
  Place { x: @x.value(), y: @y.value(), scale: scale.value() }
}

internal spec fn Vertex.place(self) -> Place {
  Place { x: @x.value(), y: @y.value(), scale: @scale.value() }
}

internal spec fn Line.height_of(self, place: Place) -> Int {
  @a.value() * place.x + @b.value() * place.y + @c.value() * place.scale
}

internal spec fn Line.is_through(self, start: Place, end: Place) -> Bool {
  @a.value() == -rise(start, end)
    and @b.value() == advance(start, end)
    and @c.value() == start.x * end.y - start.y * end.x
}

internal proof fn height_is_the_turn(line: Line, start: Place, end: Place, place: Place) {
  require line.is_through(start, end)
  claim line.height_of(place) == turn(start, end, place) == -turn(end, start, place)
}

// Polygons on opposite sides of one line run along it in opposite directions, whether or not their
// corners are the same. Just one of them keeps the points on the stretch that they share.
pub proof fn one_neighbor_keeps_an_edge(mine: Line, yours: Line) {
  require mine.a.value() * yours.b.value() == mine.b.value() * yours.a.value()
  require mine.a.value() * yours.a.value() + mine.b.value() * yours.b.value() < 0
  claim mine.keeps_its_points() != yours.keeps_its_points()
}
