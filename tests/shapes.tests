// Plain shapes for worked examples.

import gridpoints { Fraction, Point, Shape }

// Each coordinate is divided by the denominator.
pub fn polygon(corners: [(Int, Int)], denominator: Int = 1) -> Shape {
  Shape.polygon(corners.map(((x, y)) => Point(x, y, denominator)))
}

pub fn box(left: Int, bottom: Int, right: Int, top: Int, denominator: Int = 1) -> Shape {
  polygon([(left, bottom), (right, bottom), (right, top), (left, top)], denominator)
}

pub fn disk(x: Int, y: Int, radius: Int) -> Shape { Shape.disk(Point(x, y), Fraction(radius)) }
