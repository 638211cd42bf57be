// Where a polygon's edges cross the grid's rows, in fixed point, with a bound on the error.

import ../numbers/frame { Axis, Frame, Rough, float_reach }
import ./spots { Spot, Spots }

// A column is divided into this many parts.
pub const part_bits = 35
internal const parts = F64(1 << part_bits)

// With fewer rows than this, all the working of an edge's floor sum is exact in floats.
internal const too_many_rows = F64(1 << 15)

// Changes one polygon's corners from billionths to columns and rows.
pub data Placing { column: Axis, row: Axis, column_error: F64, row_error: F64 }

// Returns none if the polygon is too far out for floats.
internal fn Placing.of(spots: Spots, frame: Frame) -> Placing? {
  (column, row) = (frame.column.per_billionth(), frame.row.per_billionth())
  furthest = Rough {
    x: F64(max(-spots.low.x, spots.high.x)),
    y: F64(max(-spots.low.y, spots.high.y)),
  }

  placing = Placing {
    column,
    row,
    column_error: column.error(furthest) + spots.blur * (column.per_x.abs() + column.per_y.abs()),
    row_error: row.error(furthest) + spots.blur * (row.per_x.abs() + row.per_y.abs()),
  }

  is_near = max(column.reach(furthest), row.reach(furthest)) <= float_reach
  if is_near and max(placing.column_error, placing.row_error) < 0.25 { placing } else { none }
}

// Numbering an edge's rows from 0, it crosses row i at a column that's between
// `column + (offset + slope * i) / parts` and `spread / parts` more than that. All of these are
// whole numbers, and the offset is within `parts` of 0.
pub data Crossings {
  // If this is false, nothing else holds. An end may be on a row, or the errors are too large.
  is_usable: Bool,
  goes_down: Bool,
  first_row: F64,
  rows: F64,
  column: F64,
  offset: F64,
  slope: F64,
  spread: F64,
}

pub inline fn Placing.crossings(self, start: Spot, end: Spot) -> Crossings {
  (start_x, start_y, end_x, end_y) = (F64(start.x), F64(start.y), F64(end.x), F64(end.y))
  (start_column, start_row) = (@column.at(start_x, start_y), @row.at(start_x, start_y))
  (end_column, end_row) = (@column.at(end_x, end_y), @row.at(end_x, end_y))
  (start_above, end_above) = (start_row.ceil(), end_row.ceil())
  goes_down = end_row < start_row
  first_row = if goes_down { end_above } else { start_above }
  rows = (end_above - start_above).abs()
  lean = if rows > 0.0 { (end_column - start_column) / (end_row - start_row) } else { 0.0 }
  first_column = (first_row - start_row).mul_add(lean, start_column)
  column = first_column.floor()

  // Each point of the true edge is within the ends' errors of a point of this one. Finding the
  // first column adds less than the columns' error again. Then the offset is rounded to a part, and
  // so is the slope, which is out by half a part more in each row.
  ends_error = lean.abs().mul_add(@row_error * parts, 2.0 * @column_error * parts + 2.0)
  error = rows.mul_add(0.5, ends_error).floor()
  room = 0.5 - 2.0 * @row_error
  Crossings {
    is_usable: ((start_above - start_row - 0.5).abs() < room)
      & ((end_above - end_row - 0.5).abs() < room)
      & (rows < too_many_rows)
      & (error < parts),
    goes_down,
    first_row,
    rows,
    column,
    offset: ((first_column - column) * parts).round_half_even() - error,
    slope: if rows > 1.0 { (lean * parts).round_half_even() } else { 0.0 },
    spread: error + error,
  }
}
