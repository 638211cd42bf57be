// A polygon's edges as tracks, which give the column of each crossing by one addition.

import ./crossings { Placing, part_bits }
import ./cut { Cut }
import ./spots { Spots }
import ./whole { Whole }

// From its column to the right, each row changes from outside the set to inside, or back. The
// column is in the first row, and it and the slope are in parts. Rows and columns are counted from
// the first of the polygon's Extent.
internal data Track { column: Int, slope: Int, first_row: i32, end_row: i32 }

// A box of rows and columns, with room to spare around a polygon.
internal data Extent { first_row: Int, rows: Int, first_column: Int, columns: Int }

// A track's column and slope have to fit an Int together.
const most_columns = 1 << (61 - part_bits)

internal type Tracks {
  spots: read Spots,
  placing: Placing,
  internal readonly extent: Extent,
  // For each corner, and then the first again, the row above it.
  rows_above: List<i32>,
  // The edges that are replaced by the exact tracks, in order.
  replaced: List<Int> = [],
  exact: List<Track> = [],
}

// Returns none if the polygon is too large for tracks.
internal simd fn Tracks.of(spots: Spots, take placing: Placing) -> Tracks? {
  ring = spots.ring()
  var rows_above = List.filled(ring.size, i32(0))
  var left = i32.max_value(), right = i32.min_value(), low = left, high = right
  for at, spot in ring {
    (x, y) = (F64(spot.x), F64(spot.y))
    (column, row) = (to_i32(placing.column.at(x, y).ceil()), to_i32(placing.row.at(x, y).ceil()))
    rows_above[at] = row
    (left, right, low, high) =
      (min(left, column), max(right, column), min(low, row), max(high, row))
  }

  extent = Extent {
    first_row: Int(low) - 1,
    rows: Int(high) - low + 2,
    first_column: Int(left) - 1,
    columns: Int(right) - left + 3,
  }

  if extent.columns > most_columns or extent.rows > i32.max_value() { return none }
  Tracks { spots, placing, extent, rows_above }
}

inline fn to_i32(whole: F64) -> i32 { i32(whole) }

// Returns about how many times the edges cross a row.
internal simd fn Tracks.crossings(self) -> Int {
  var total = 0
  for at in 1..@rows_above.size { total += (Int(@rows_above[at]) - @rows_above[at - 1]).abs() }
  total
}

// Rounding a cut's column and slope up to a part adds less than a part in each row. That can't
// reach the next column within this many rows.
fn rows_per_track(cut: Cut) -> Int {
  max((1 << part_bits) / (cut.path.divisor.to_int() else Int.max_value()), 1)
}

// A point's total weight is 0 or 1, so only the cuts of odd weight matter.
fn is_odd(cut: Cut) -> Bool { cut.weight % 2 != 0 }

// Returns how many tracks it would take to follow these cuts.
internal fn tracks_needed(cuts: [Cut]) -> Int {
  cuts.sum(
    cut => Int(is_odd(cut)) * (cut.last_row - cut.first_row + 1).ceil_div(rows_per_track(cut))
  )
}

// Follows the cuts in place of these edges, which have to include all that aren't clear.
internal fn Tracks.replace(edit self, take edges: List<Int>, cuts: [Cut]) {
  @replaced = edges
  for cut in cuts {
    if not is_odd(cut) { continue }
    (path, length) = (cut.path, rows_per_track(cut))
    for row in cut.first_row..=cut.last_row by length {
      end = min(row + length, cut.last_row + 1)
      start = path.slope.mul(Whole(row)).add(path.offset)
      across = start.sub(path.divisor.mul(Whole(@extent.first_column)))
      has_slope = end - row > 1
      @exact.push(Track {
        column: if has_slope {
          in_parts(across, path.divisor)
        } else {
          (path.column(row).expect_int() - @extent.first_column) << part_bits
        },
        slope: if has_slope { in_parts(path.slope, path.divisor) } else { 0 },
        first_row: i32(row - @extent.first_row),
        end_row: i32(end - @extent.first_row),
      })
    }
  }
}

fn in_parts(top: Whole, bottom: Whole) -> Int {
  require bottom.sign() > 0

  top.mul(Whole(1 << part_bits)).ceil_div(bottom).expect_int()
}

// Returns the tracks that cross the rows from `first` up to `end`, with none starting sooner.
internal fn Tracks.within(self, first: Int, end: Int) -> List<Track> {
  var tracks = List<Track>()
  (low, high) = (@extent.first_row + first, @extent.first_row + end)
  for at in 0..@spots.size {
    (here, next) = (@rows_above[at], @rows_above[at + 1])
    if max(low, min(here, next)) < min(high, max(here, next)) and not @is_replaced(at) {
      tracks.push(@along_edge(at).from_row(first))
    }
  }

  for track in @exact {
    if track.first_row < end and first < track.end_row { tracks.push(track.from_row(first)) }
  }

  tracks
}

fn Tracks.is_replaced(self, edge: Int) -> Bool {
  @replaced.get(@replaced.partition_point(at => at < edge)) == edge
}

// A clear edge has no point on it, so the change is in the column after the one that it crosses.
fn Tracks.along_edge(self, at: Int) -> Track {
  edge = @placing.crossings(@spots.padded[at], @spots.padded[at + 1])
  first_row = Int(edge.first_row) - @extent.first_row
  Track {
    column: ((Int(edge.column) + 1 - @extent.first_column) << part_bits) + Int(edge.offset),
    slope: Int(edge.slope),
    first_row: i32(first_row),
    end_row: i32(first_row + Int(edge.rows)),
  }
}

fn Track.from_row(self, row: Int) -> Track {
  skipped = max(row - @first_row, 0)
  Track { ..self, column: @column + skipped * @slope, first_row: i32(@first_row + skipped) }
}
