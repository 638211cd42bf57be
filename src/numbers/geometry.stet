// The plane in exact numbers, for claims to be stated in. None of this is ever run by a caller.

// The point (x / scale, y / scale). The scale is always positive.
pub spec data Place { x: Int, y: Int, scale: Int }

// This is positive if going from a to b to c turns left, and 0 if they're in a line.
pub spec fn turn(a: Place, b: Place, c: Place) -> Int {
  a.x * (b.y * c.scale - c.y * b.scale)
    + b.x * (c.y * a.scale - a.y * c.scale)
    + c.x * (a.y * b.scale - b.y * a.scale)
}

// These have the signs of the step from a to b.
pub spec fn rise(a: Place, b: Place) -> Int { b.y * a.scale - a.y * b.scale }
pub spec fn advance(a: Place, b: Place) -> Int { b.x * a.scale - a.x * b.scale }

// Places go from the bottom up, and from left to right at the same height.
pub spec fn is_before(a: Place, b: Place) -> Bool {
  rise(a, b) > 0 or (rise(a, b) == 0 and advance(a, b) > 0)
}

pub spec fn is_same(a: Place, b: Place) -> Bool { rise(a, b) == 0 and advance(a, b) == 0 }

// The place is on the segment, and isn't one of its ends.
pub spec fn is_between(place: Place, a: Place, b: Place) -> Bool {
  turn(a, b, place) == 0
    and ((is_before(a, place) and is_before(place, b))
      or (is_before(b, place) and is_before(place, a)))
}

internal spec fn is_on(place: Place, a: Place, b: Place) -> Bool {
  is_same(place, a) or is_same(place, b) or is_between(place, a, b)
}

// c and d are on opposite sides of the line through a and b.
internal spec fn separates(a: Place, b: Place, c: Place, d: Place) -> Bool {
  (turn(a, b, c) < 0 and turn(a, b, d) > 0) or (turn(a, b, c) > 0 and turn(a, b, d) < 0)
}

// The edges that start at two of the corners cross, or one has an end on the other, apart from the
// corner at which one follows the other.
pub spec fn edges_meet(corners: [Place], first: Int, second: Int) -> Bool {
  if not (0 <= first < corners.size and 0 <= second < corners.size) or first == second {
    return false
  }

  (first_end, second_end) = (following(first, corners.size), following(second, corners.size))
  (a, b, c, d) = (corners[first], corners[first_end], corners[second], corners[second_end])
  (separates(a, b, c, d) and separates(c, d, a, b))
    or (first != second_end and (is_on(a, c, d) or is_on(d, a, b)))
    or (second != first_end and (is_on(b, c, d) or is_on(c, a, b)))
}

pub spec fn following(at: Int, size: Int) -> Int {
  if at + 1 == size { 0 } else { at + 1 }
}

pub spec fn is_simple(corners: [Place]) -> Bool {
  every second in 0..corners.size {
    every first in 0..second { not edges_meet(corners, first, second) }
  }
}
