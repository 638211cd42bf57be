// The outline of a set as tracks, which give the column of each crossing by one addition. A table
// is written from them. A polygon's clear edges are followed in floats. Its other edges have exact
// tracks, and so have the rings and ponds of what's left of a shape.

import masks
import cpu/simd512
import ../disk/disk { ClosedDisk }
import ../lazy/stair { Stair }
import ../numbers/lanes { block, fold_lanes, larger, smaller, zeros }
import ../numbers/whole { Whole }
import ../polygon/crossings { Placing, part_bits }
import ../polygon/spots { Spots }

// From its column to the right, each row changes from outside the set to inside, or back. The
// column is in the first row, and it and the slope are in parts. Rows and columns are counted from
// the first of the set's Extent.
internal data Track {
  column: Int,
  slope: Int,
  first_row: i32,
  end_row: i32,
  // In a list, the position of the neighbor that would carry on upward from this one's end.
  next: i32,
}

inline fn Track.from_row(self, row: Int) -> Track {
  skipped = max(row - @first_row, 0)
  Track { ..self, column: @column + skipped * @slope, first_row: i32(@first_row + skipped) }
}

// A box of rows and columns that has all of a set's tracks.
internal data Extent { first_row: Near, rows: RowCount, first_column: Near, columns: Int }

// A table takes about 24 bytes for each row, even an empty one, so this keeps its rows to 400 MB. A
// taller set within `most_crossings` has few edges in most rows, so it can do without a table.
const most_rows = 1 << 24

internal type RowCount = Int where 1 <= it <= most_rows

// Floats aren't used any further from the origin.
internal type Near = Int where -(1 << 32) <= it <= 1 << 32

// A track's column and slope have to fit an Int together.
const most_columns = 1 << (61 - part_bits)

// Tracks and runs are numbered in 32 bits.
const most_crossings = 1 << 29

// The edges that are followed in floats.
type Floats {
  spots: read Spots,
  placing: Placing,
  // For each block of edges, the rows above its lowest and highest corners.
  block_rows: List<(F64, F64)>,
}

pub type Tracks {
  floats: Floats?,
  internal readonly extent: Extent,
  // About how many times the edges cross a row.
  internal readonly crossings: Int,
  // The edges that are replaced by the exact tracks, in order.
  replaced: List<Int> = [],
  exact: List<Track> = [],
}

// Returns none if the polygon is too large for tracks.
pub simd fn Tracks.of(spots: Spots, placing: Placing) -> Tracks? {
  simd512.enable()
  var block_rows = List<(F64, F64)>(), crossed = zeros
  var lefts = [F64.infinity(); block], rights = [-F64.infinity(); block]
  var bottom = F64.infinity(), top = -F64.infinity()
  block_rows.reserve_exact(spots.size.ceil_div(block))
  for first in 0..spots.size by block {
    corners = spots.block_from(first)
    var lows = zeros, highs = zeros
    for lane in 0..block {
      (x, y) = (F64(corners[lane].x), F64(corners[lane].y))
      (column, row) = (placing.column.at(x, y), placing.row.at(x, y).ceil())
      next_row = placing.row.at(F64(corners[lane + 1].x), F64(corners[lane + 1].y)).ceil()
      (lefts[lane], rights[lane]) = (smaller(lefts[lane], column), larger(rights[lane], column))
      (lows[lane], highs[lane]) = (smaller(row, next_row), larger(row, next_row))
      crossed[lane] += highs[lane] - lows[lane]
    }

    rows = (fold_lanes(lows, smaller), fold_lanes(highs, larger))
    (bottom, top) = (smaller(bottom, rows.0), larger(top, rows.1))
    block_rows.push(rows)
  }

  (left, right) = (Int(fold_lanes(lefts, smaller).ceil()), Int(fold_lanes(rights, larger).ceil()))
  extent = Extent {
    first_row: Int(bottom) - 1,
    rows: try RowCount.of(Int(top - bottom) + 2),
    first_column: left - 1,
    columns: right - left + 3,
  }

  crossings = try fold_lanes(crossed, (a, b) => a + b).to_int()
  if extent.columns > most_columns or crossings > most_crossings { return none }
  Tracks { floats: Floats { spots, placing, block_rows }, extent, crossings }
}

// Makes room to follow these stairs, and the disks that they enclose, though it has no tracks yet.
// Returns none if there are no stairs, or they're too large for tracks.
internal fn Tracks.with_room_for(stairs: [Stair], disks: [ClosedDisk]) -> Tracks? {
  var bottom = Int.max_value(), top = Int.min_value(), left = bottom, right = top
  for stair in stairs {
    for row in [stair.first_row, stair.last_row] {
      column = try Near.of(try stair.path.column(try Near.of(row)).to_int())
      (bottom, top) = (min(bottom, row), max(top, row))
      (left, right) = (min(left, column), max(right, column))
    }
  }

  extent = Extent {
    first_row: try Near.of(bottom),
    rows: try RowCount.of(top - bottom + 1),
    first_column: try Near.of(left),
    columns: right - left + 1,
  }

  crossings = stairs.sum(stair => stair.last_row - stair.first_row + 1) + tracks_for_disks(disks)
  if extent.columns > most_columns or crossings > most_crossings { return none }
  Tracks { floats: none, extent, crossings: Int(crossings) }
}

// Rounding a stair's column and slope up to a part adds less than a part in each row. That can't
// reach the next column within this many rows.
fn rows_per_track(stair: Stair) -> Int {
  max((1 << part_bits) / (stair.path.divisor.to_int() else Int.max_value()), 1)
}

// A point's total weight is 0 or 1, so only the stairs of odd weight matter.
fn is_odd(stair: Stair) -> Bool { stair.weight % 2 != 0 }

// Returns how many tracks it would take to follow these stairs.
internal fn tracks_for_stairs(stairs: [Stair]) -> Int {
  stairs.sum(
    stair => Int(is_odd(stair))
      * (stair.last_row - stair.first_row + 1).ceil_div(rows_per_track(stair))
  )
}

// Follows the stairs in place of these edges, which have to include all that aren't clear.
pub fn Tracks.replace(edit self, take edges: List<Int>, stairs: [Stair]) {
  @replaced = edges
  for stair in stairs {
    if not is_odd(stair) { continue }
    (path, length) = (stair.path, rows_per_track(stair))
    for row in stair.first_row..=stair.last_row by length {
      end = min(row + length, stair.last_row + 1)
      start = path.slope.mul(Whole(row)).add(path.offset)
      across = start.sub(path.divisor.mul(Whole(@extent.first_column)))
      has_slope = end - row > 1
      @exact.push(Track {
        column: if has_slope {
          in_parts(across, path.divisor)
        } else {
          (path.column(row).expect_int() - @extent.first_column) << part_bits
        },
        slope: if has_slope { in_parts(path.slope, path.divisor) } else { 0 },
        first_row: i32(row - @extent.first_row),
        end_row: i32(end - @extent.first_row),
        next: 0,
      })
    }
  }
}

// Returns the most tracks that it could take to follow these disks.
internal fn tracks_for_disks(disks: [ClosedDisk]) -> i128 {
  disks.sum(disk => 2 * (i128(disk.last_row) - disk.first_row + 1))
}

// Follows each side of a disk, with a track for each row.
internal fn Tracks.add_disk(edit self, disk: ClosedDisk) {
  var lefts = List<Track>(), rights = List<Track>()
  for row in disk.first_row..=disk.last_row {
    (first, end) = disk.columns(row)
    if first == end { continue }
    lefts.push(@extent.step_at(Int(first), row))
    rights.push(@extent.step_at(Int(end), row))
  }

  @exact.append(lefts + rights)
}

fn Extent.step_at(self, column: Int, row: Int) -> Track {
  first_row = i32(row - @first_row)
  Track {
    column: (column - @first_column) << part_bits,
    slope: 0,
    first_row,
    end_row: first_row + 1,
    next: 0,
  }
}

fn in_parts(top: Whole, bottom: Whole) -> Int {
  require bottom.sign() > 0

  top.mul(Whole(1 << part_bits)).ceil_div(bottom).expect_int()
}

// Returns the tracks that cross the rows from `first` up to `end`, with none starting sooner.
internal fn Tracks.within(self, first: Int, end: Int) -> List<Track> {
  var tracks = if @floats is some(floats) { @clear_within(floats, first, end) } else { [] }
  for track in @exact {
    if track.first_row < end and first < track.end_row {
      tracks.push(Track { ..track.from_row(first), next: i32(tracks.size + 1) })
    }
  }

  tracks
}

simd fn Tracks.clear_within(self, floats: Floats, first: Int, end: Int) -> List<Track> {
  simd512.enable()
  (placing, extent) = (copy floats.placing, copy @extent)
  (low, high) = (F64(extent.first_row + first), F64(extent.first_row + end))
  var tracks = List<Track>()
  tracks.reserve_exact(block * floats.block_rows.count(rows => rows.0 < high and low < rows.1))
  for number, rows in floats.block_rows {
    if not (rows.0 < high and low < rows.1) { continue }
    corners = floats.spots.block_from(number * block)
    var columns = zeros, offsets = zeros, slopes = zeros, firsts = zeros, ends = zeros
    var wanted: u64 = 0, downward: u64 = 0
    for lane in 0..block {
      edge = placing.crossings(corners[lane], corners[lane + 1])
      (columns[lane], offsets[lane], slopes[lane]) = (edge.column, edge.offset, edge.slope)
      (firsts[lane], ends[lane]) = (edge.first_row, edge.first_row + edge.rows)
      is_within = larger(low, firsts[lane]) < smaller(high, ends[lane])
      wanted |= if is_within { u64(1) << lane } else { 0 }
      downward |= if edge.goes_down { u64(1) << lane } else { 0 }
    }

    while wanted != 0 {
      decreases wanted

      lane = masks.first_set_bit(wanted)
      wanted = masks.clear_first_set_bit(wanted)
      if @is_replaced(number * block + lane) { continue }

      // A clear edge has no point on it, so the change is in the column after the one it crosses.
      track = Track {
        column: (Int(columns[lane]) + 1 - extent.first_column) * (1 << part_bits)
          + Int(offsets[lane]),
        slope: Int(slopes[lane]),
        first_row: i32(Int(firsts[lane]) - extent.first_row),
        end_row: i32(Int(ends[lane]) - extent.first_row),
        next: i32(tracks.size + 1 - 2 * Int((downward >> lane) & 1)),
      }

      tracks.push(track.from_row(first))
    }
  }

  tracks
}

inline fn Tracks.is_replaced(self, edge: Int) -> Bool {
  not @replaced.is_empty() and @replaced.get(@replaced.partition_point(at => at < edge)) == edge
}
