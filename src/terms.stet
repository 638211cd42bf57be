// What callers ask for, and how that can fail, whatever the shape.

import ./numbers/whole { Whole }

// Which of a shape's points are wanted.
pub type Part =
  // Those that are strictly inside.
  | interior
  // Those that are exactly on the outline.
  | border
  // Both of those.
  | closed
  // The interior, and the border on the left and at the bottom. Shapes that don't overlap then
  // never share a point, and polygons that tile an area leave none of it out.
  | half_open

// How many points are strictly inside a shape, and how many are exactly on its outline.
pub data Counts { interior: Int, border: Int }

// The answer doesn't fit in an Int.
pub type Overflow =
  // The count is too large.
  | too_many_points
  // The shape reaches a row or a column that's too far from the grid's origin.
  | too_far

Overflow is Shown {
  fn text(self) -> Text {
    match self {
      :too_many_points => "the number of points doesn't fit in 64 bits"
      :too_far => "the shape reaches a row or a column that doesn't fit in 64 bits"
    }
  }
}

internal fn checked_count(count: Whole) -> Int fails Overflow {
  claim fails == (count.value() > Int.max_value())
  claim if succeeds { result == count.value() }

  if count.sign() < 0 { panic("a count can't be negative") }
  count.to_int() else fail :too_many_points
}

// Counts that are still being added up, so they may be of any size or sign.
internal data Totals { interior: Whole, border: Whole }

internal fn Totals.add(self, other: Totals) -> Totals {
  Totals { interior: @interior.add(other.interior), border: @border.add(other.border) }
}

internal fn Totals.checked(self) -> Counts fails Overflow {
  Counts { interior: checked_count(@interior), border: checked_count(@border) }
}

// Fails unless all the rows or columns from `first` to `last` can be named by Ints.
internal fn check_reach(first: Whole, last: Whole) fails Overflow {
  if first.compare(Whole(Int.min_value())) < 0 or last.compare(Whole(Int.max_value())) > 0 {
    fail :too_far
  }
}
