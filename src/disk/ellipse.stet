// A disk as it looks in columns and rows, in floats.

import ../grid { Grid, GridPoint }
import ../numbers/frame { Frame, Rough, float_reach, rounding }
import ../numbers/whole { Whole }
import ../plane { Point }
import ./chords { Chords, Ramp, Tally }
import ./flank { Flank }

// A place is inside if ((x - lean * y) / half_width)^2 + (y / half_height)^2 is at most 1, where x
// and y are its column and row less the center's.
internal data Ellipse {
  // The center's column and row are counted from this point.
  anchor: GridPoint = GridPoint { column: 0, row: 0 },
  column: F64,
  row: F64,
  half_width: F64,
  half_height: F64,
  lean: F64,
  // Bounds the error of that sum near the outline, including what working out a chord adds.
  error: F64,
}

// A disk that's narrower than this has to be counted row by row, so it can't have many rows.
const narrow_half_width = 64.0
const narrow_half_height = 4_096.0

// Fewer rows than this are quicker to count one by one than by their flanks.
const rows_worth_flanks = 192

// Places the center in floats, which is quickest. Returns none if that leaves too much in doubt.
internal fn Ellipse.of(frame: Frame, center: Rough, radius: F64) -> Ellipse? {
  if max(frame.column.reach(center), frame.row.reach(center)) > float_reach { return none }
  Ellipse {
    ..try Ellipse.at_zero(frame, radius, frame.column.error(center), frame.row.error(center)),
    column: frame.column.at(center.x, center.y),
    row: frame.row.at(center.x, center.y),
  }
}

// Places the center exactly, and anchors the ellipse beside it, so that it's as sure far from the
// origin as near it. Returns none if the disk's own size or shape doesn't suit floats.
internal fn Ellipse.anchored(grid: Grid, center: Point, radius: F64) -> Ellipse? {
  ellipse = try Ellipse.at_zero(try grid.frame, radius, rest_error, rest_error)
  place = grid.coordinates_of(center.vertex())
  (column, column_rest) = try split(place.x, place.scale)
  (row, row_rest) = try split(place.y, place.scale)
  Ellipse { ..ellipse, anchor: GridPoint { column, row }, column: column_rest, row: row_rest }
}

// A disk around an anchor in this range can't reach a row or a column that overflows.
type AnchorRange = Int where -(1 << 62) <= it <= 1 << 62

// A rest is cut short by up to two roundings. This is the error of an Axis that reaches 1, which
// leaves the same room for later steps.
const rest_bits = 52
const rest_error = 12.0 * rounding

// Returns a coordinate rounded down, and the rest of it.
fn split(numerator: Whole, denominator: Whole) -> (AnchorRange, F64)? {
  require denominator.sign() > 0

  :small(parts) = numerator.mul(Whole(1 << rest_bits)).floor_div(denominator) else return none
  rest = Int(parts.floor_mod(1 << rest_bits))
  (try AnchorRange.of(try Int.of(parts >> rest_bits)), F64(rest) / F64(1 << rest_bits))
}

// Leaves the center to be filled in, with up to these errors. Returns none if floats would leave
// too much in doubt.
inline fn Ellipse.at_zero(
  frame: Frame,
  radius: F64,
  column_error: F64,
  row_error: F64,
) -> Ellipse? {
  (half_width, half_height) = (radius * frame.columns_per_unit, radius * frame.rows_per_unit)
  sway = frame.lean.abs() * half_height

  // How far the outline may be out, as a share of the radius. The sizes have 10 roundings, and a
  // chord adds up to 20, as well as 8 that are in proportion to the sway.
  shift = row_error / half_height + (column_error + frame.lean.abs() * row_error) / half_width
  doubt = shift + rounding * (40.0 + 16.0 * sway / half_width)
  is_suitable = [half_width, half_height, sway].all(size => size <= float_reach)
    and doubt * max(max(half_width, half_height), 1.0) <= 1.0 / 4_096.0
    and (half_width >= narrow_half_width or half_height <= narrow_half_height)
  if not is_suitable { return none }
  Ellipse { column: 0.0, row: 0.0, half_width, half_height, lean: frame.lean, error: 2.1 * doubt }
}

// Returns how far a row is past the center.
internal inline fn Ellipse.height_of(self, row: Int) -> F64 { F64(row - @anchor.row) - @row }

// Returns a range of rows that has all of the disk's, without its end.
internal fn Ellipse.rows(self) -> (Int, Int) {
  reach = @half_height * (1.0 + @error)
  (@anchor.row + Int((@row - reach).ceil()), @anchor.row + Int((@row + reach).floor()) + 1)
}

// Returns the chords along the rows from `first` up to `end`.
internal fn Ellipse.row_chords(self, first: Int, end: Int) -> Chords {
  height = @height_of(first)
  aspect = @half_width / @half_height
  Chords {
    lines: end - first,
    origin: GridPoint { column: @anchor.column, row: first },
    across: GridPoint { column: 0, row: 1 },
    along: GridPoint { column: 1, row: 0 },
    radius: @half_width,
    offset: Ramp { first: height * aspect, step: aspect },
    middle: Ramp { first: @column + @lean * height, step: @lean },
    start: Ramp { first: -8.0 * float_reach, step: 0.0 },
    length: 16.0 * float_reach,
    middle_error: 16.0 * rounding * (@column.abs() + @lean.abs() * @half_height + @half_width),
    square_error: @error * @half_width * @half_width,
  }
}

// Counts the points in the rows from `first` up to `end`, which are within one band.
internal fn Ellipse.tally(self, first: Int, end: Int) -> Tally {
  var tally = Tally {}
  rows = end - first
  if rows >= rows_worth_flanks
      and Flank.left(self, first, end) is some(left)
      and Flank.right(self, first, end) is some(right)
      and left.chords.lines + right.chords.lines < rows {
    tally.count = left.base + right.base + rows
    left.chords.add_to(edit tally)
    right.chords.add_to(edit tally)
    return tally
  }

  @row_chords(first, end).add_to(edit tally)
  tally
}

internal table Bound | errors: F64 {
  inside             | -2.0
  estimate           | 0.0
  outside            | 2.0
}

// Returns how many columns the disk reaches to each side, this many rows from its center. A bound
// leaves room for the roundings of a few more steps.
internal inline fn Ellipse.reach_at(self, height: F64, bound: Bound) -> F64 {
  share = height / @half_height
  @half_width * max(1.0 + bound.errors * @error - share * share, 0.0).sqrt()
}

// Returns the first row of each band, and the end of the last. Short bands take longer to set up,
// and long ones have more chords, so they're shorter where the outline bends more. None has as many
// as 2^53 points.
internal fn Ellipse.band_starts(self) -> List<Int> {
  (first, end) = @rows()
  rows_per_column = 80.0 * @half_height / @half_width / (@half_width * @half_height).cbrt()
  var starts: List<Int> = [first], row = first
  while row < end {
    rows = rows_per_column * @reach_at(@height_of(row), :estimate)
    row = min(row + rows.to_int_clamped(512, 1 << 20), end)
    starts.push(row)
  }

  starts
}
