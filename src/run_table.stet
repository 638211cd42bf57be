// All of a polygon's runs, for one whose edges are short enough that listing them is about as quick
// as indexing the edges. Every question is then a search.

import parallel
import ./grid { GridPoint }
import ./run { Run }
import ./search { last_passing }
import ./span_writer { write_spans }
import ./spans { Row, Spans, before_of, column_of }
import ./tracks { Extent, Tracks }

internal type RunTable {
  internal readonly extent: Extent,
  // After the last row is an empty one.
  rows: List<Row>,
  // Each strip has the spans of 2^strip_bits rows.
  internal readonly strips: List<Spans>,
  strip_bits: Bits,
  // The row of each position that's a multiple of 2^guide_bits, and then the last row.
  guide: List<u32>,
  guide_bits: Bits,
}

type Bits = Int where 0 <= it < 63

const crossings_per_strip = 1 << 14
const most_strips = 64

// With fewer rows than this, a guide would cost more to make than it saves.
const rows_worth_a_guide = 1_024

internal fn RunTable.of(tracks: Tracks) -> RunTable {
  RunTable.in_strips(tracks, (tracks.crossings / crossings_per_strip).clamp(1, most_strips))
}

// The strips are written side by side. There are at most this many, and usually over half as many.
internal fn RunTable.in_strips(tracks: Tracks, most: Int) -> RunTable {
  extent = tracks.extent
  strip_bits = ((extent.rows - 1) / most).bit_width()
  columns = u32(extent.columns)
  var rows = List.filled(extent.rows + 1, Row {})
  var strips = List.filled(((extent.rows - 1) >> strip_bits) + 1, Spans {})
  if strips.size == 1 {
    strips[0] = write_spans(tracks.within(0, extent.rows), 0, edit rows[..extent.rows], columns)
  } else {
    edit filled = rows[..extent.rows]
    height = 1 << strip_bits
    parallel.each_index(strips.size, at => {
      edit strip = filled.chunk_up_to(at, height)
      first = at * height
      strips[at] = write_spans(tracks.within(first, first + strip.size), first, edit strip, columns)
    })
  }

  var count = 0
  for edit row in rows { count += replace(edit row.before, count) }

  guide_size = if extent.rows < rows_worth_a_guide { 1 } else { extent.rows }
  guide_bits = max((count / guide_size).bit_width() - 1, 0)
  var guide = List<u32>(), row = 0
  guide.reserve_exact((count >> guide_bits) + 2)
  for position in 0..count by 1 << guide_bits {
    while rows[row + 1].before <= position { row += 1 }
    guide.push(u32(row))
  }

  guide.push(u32(extent.rows - 1))
  RunTable { extent, rows, strips, strip_bits, guide, guide_bits }
}

internal fn RunTable.count(self) -> Int { @rows[@extent.rows].before }

// Returns a row's place in the table, if it has one.
inline fn RunTable.place_of(self, row: Int) -> Int? {
  if @extent.first_row <= row < @extent.first_row + @extent.rows {
    row - @extent.first_row
  } else {
    none
  }
}

internal fn RunTable.count_before(self, row: Int) -> Int {
  if @place_of(row) is some(at) { return @rows[at].before }
  if row < @extent.first_row { 0 } else { @count() }
}

internal fn RunTable.runs_in_row(self, row: Int) -> List<Run> {
  claim every run in result { run.row == row }

  place = @place_of(row) else return []
  spans = @strips[place >> @strip_bits]
  first = Int(@rows[place].first)
  List.filled_by(@rows[place].end - first, number => {
    at = first + number
    Run.of_size(
      row,
      @extent.first_column + spans.column(at),
      spans.before(at + 1) - spans.before(at),
    )
  })
}

// The position has to be in 0..count.
internal simd fn RunTable.point_at(self, position: Int) -> GridPoint {
  // Most positions are in rows that are at least as long as the guide's steps.
  entry = position >> @guide_bits
  var place = Int(@guide[entry])
  place += Int(@rows[place + 1].before <= position)
  if @rows[place + 1].before <= position {
    place = last_passing(place, Int(@guide[entry + 1]) + 1, at => @rows[at].before <= position)
  }

  row = @rows[place]
  spans = @strips[place >> @strip_bits]
  offset = position - row.before
  at = spans.search(row.first, row.end, offset, before_of)
  GridPoint {
    column: @extent.first_column + spans.column(at) + offset - spans.before(at),
    row: @extent.first_row + place,
  }
}

internal simd fn RunTable.position_of(self, point: GridPoint) -> Int? {
  place = try @place_of(point.row)
  row = @rows[place]
  spans = @strips[place >> @strip_bits]
  column = try point.column.checked_sub(@extent.first_column)
  if row.first == row.end or column < spans.column(row.first) { return none }
  at = spans.search(row.first, row.end, column, column_of)
  (along, before) = (column - spans.column(at), spans.before(at))
  if along >= spans.before(at + 1) - before { return none }
  row.before + before + along
}
