// Counts one side of a band of a huge disk's rows, without visiting the rows.
//
// Within a band the outline is nearly straight. So take a step of the grid that runs nearly along
// it, and the lines of grid points that go in that direction. Only a few of those lines cross the
// outline, and each is counted as one chord. The rest are behind a base line, which a floor sum
// counts. For a radius of r, that's about r^(2/3) chords in all.

import ../grid { GridPoint }
import ../numbers/floor_sum { short_floor_sum }
import ../numbers/frame { rounding }
import ./chords { Chords, Ramp }
import ./ellipse { Ellipse }

// `base` adds up each row's last column that's on or behind the base line, counting from the
// ellipse's anchor, and `chords` has the points beyond it. The base line is inside the disk, and
// well to one side of its middle.
internal data Flank { base: Int, chords: Chords }

// Returns the right side of the rows from `first` up to `end`, of which there are at least two.
// Returns none if the disk is too narrow there.
internal fn Flank.right(ellipse: Ellipse, first: Int, end: Int) -> Flank? {
  rows = end - first
  (low, high) = (ellipse.height_of(first), ellipse.height_of(end - 1))
  (low_reach, high_reach) = (ellipse.reach_at(low, :inside), ellipse.reach_at(high, :inside))
  if min(low_reach, high_reach) < 1.0 { return none }

  // From here on, columns are counted from `start` and rows from `first`.
  start = (ellipse.column + ellipse.lean * low + low_reach).floor()
  center = ellipse.column - start
  low_column = center + ellipse.lean * low + low_reach
  high_column = center + ellipse.lean * high + high_reach
  bulge = ellipse.reach_at((low + high) / 2.0, :inside) - (low_reach + high_reach) / 2.0
  (along, across) = best_steps((high_column - low_column) / F64(rows - 1), bulge, rows)

  // Line k has the points for which q * column - p * row is k.
  (p, q) = (F64(along.column), F64(along.row))
  (low_line, high_line) = (q * low_column, q * high_column - p * F64(rows - 1))
  base_line = min(low_line, high_line).floor()
  if low_line - base_line > q * low_reach / 2.0 or high_line - base_line > q * high_reach / 2.0 {
    return none
  }

  // The outline reaches its furthest line where it runs along the step, or else at an end.
  aspect = ellipse.half_width / ellipse.half_height
  tilt = p - q * ellipse.lean
  norm = tilt * tilt + (q * aspect) * (q * aspect)
  peak = (-tilt * ellipse.half_height / norm.sqrt()).clamp(low, high)
  peak_column = center + ellipse.lean * peak + ellipse.reach_at(peak, :outside)
  last_line = (q * peak_column - p * (peak - low)).floor()

  // The first line's distance from the center, and the rows from `first` to its chord's middle.
  line = base_line + 1.0
  distance = line - q * center - p * low
  (climb, drift) = (-tilt * distance / norm, F64(across.row))
  radius = ellipse.half_width / norm.sqrt()
  lines = max(Int(last_line - base_line), 0)
  sizes = low.abs() + climb.abs() + (tilt.abs() / norm + drift.abs()) * (line.abs() + F64(lines))
  chords = Chords {
    lines,
    origin: GridPoint { column: ellipse.anchor.column + Int(start), row: first }.plus(
      Int(line),
      across,
    ),
    across,
    along,
    radius,
    offset: Ramp { first: distance * aspect / norm, step: aspect / norm },
    middle: Ramp { first: (climb - low - line * drift) / q, step: -(tilt / norm + drift) / q },
    start: Ramp { first: (-0.5 - line * drift) / q, step: -drift / q },
    length: F64(rows) / q,
    middle_error: 24.0 * rounding * sizes / q,
    square_error: ellipse.error * radius * radius,
  }

  behind = short_floor_sum(rows, along.column, Int(base_line), along.row)
  Flank { base: rows * Int(start) + Int(behind), chords }
}

// The same for the left side, whose `base` adds up negated columns.
internal fn Flank.left(ellipse: Ellipse, first: Int, end: Int) -> Flank? {
  mirrored = Ellipse {
    ..ellipse,
    anchor: mirror(ellipse.anchor),
    column: -ellipse.column,
    lean: -ellipse.lean,
  }

  Flank { base, chords } = try Flank.right(mirrored, first, end)
  (origin, across, along) = (mirror(chords.origin), mirror(chords.across), mirror(chords.along))
  Flank { base, chords: Chords { ..chords, origin, across, along } }
}

fn mirror(point: GridPoint) -> GridPoint { GridPoint { column: -point.column, row: point.row } }

// Returns a step whose lines the outline crosses few of, and a step from each such line to the next
// on its right. They're from the slope's continued fraction, so they span one cell of the grid.
// Rounding here can only lead to more lines.
fn best_steps(slope: F64, bulge: F64, rows: Int) -> (GridPoint, GridPoint) {
  var step = GridPoint { column: Int(slope.floor()), row: 1 }
  var earlier = GridPoint { column: 1, row: 0 }, earlier_miss = 1.0
  var best = (step, earlier), fewest = F64.infinity()
  loop {
    miss = (F64(step.row) * slope - F64(step.column)).abs()
    lines = max(miss * F64(rows), miss * F64(rows) / 2.0 + F64(step.row) * bulge)
    if lines < fewest { (best, fewest) = ((step, earlier), lines) }
    times = max((earlier_miss / miss).floor(), 1.0)
    next_rows = F64(earlier.row) + times * F64(step.row)
    if not (next_rows <= F64(rows) and next_rows * bulge < fewest and fewest > 8.0) { break }
    (step, earlier, earlier_miss) = (earlier.plus(Int(times), step), step, miss)
  }

  (along, other) = best
  turn = i128(along.row) * other.column - i128(along.column) * other.row
  (along, if turn > 0 { other } else { GridPoint { column: -other.column, row: -other.row } })
}
