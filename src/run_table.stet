// All of a polygon's runs, for one whose edges are short enough that listing them is about as quick
// as indexing the edges. Every question is then a search.

import parallel
import ./grid { GridPoint }
import ./run { Run }
import ./search { last_passing }
import ./spans { Row, Spans }
import ./tracks { Extent, Tracks }

internal type RunTable {
  extent: Extent,
  // After the last row is an empty one.
  rows: List<Row>,
  // Each strip has the spans of 2^strip_bits rows.
  strips: List<Spans>,
  strip_bits: Bits,
  // The row of each position that's a multiple of 2^guide_bits, and then the last row.
  guide: List<u32>,
  guide_bits: Bits,
}

type Bits = Int where 0 <= it < 63

const crossings_per_strip = 1 << 16
const most_strips = 16

// With fewer rows than this, a guide would cost more to make than it saves.
const rows_worth_a_guide = 1_024

internal fn RunTable.of(tracks: Tracks, crossings: Int) -> RunTable {
  RunTable.in_strips(tracks, (crossings / crossings_per_strip).clamp(1, most_strips))
}

// The strips are written side by side. There are between half this many and all of them.
internal fn RunTable.in_strips(tracks: Tracks, most: Int) -> RunTable {
  extent = tracks.extent
  strip_bits = ((extent.rows - 1) / most).bit_width()
  is_wide = extent.columns > u16.max_value()
  var rows = List.filled(extent.rows + 1, Row {})
  var strips = List.filled(((extent.rows - 1) >> strip_bits) + 1, Spans {})
  if strips.size == 1 {
    strips[0] = Spans.of(tracks.within(0, extent.rows), 0, edit rows[..extent.rows], is_wide)
  } else {
    edit filled = rows[..extent.rows]
    height = 1 << strip_bits
    parallel.each_index(strips.size, at => {
      edit strip = filled.chunk_up_to(at, height)
      first = at * height
      strips[at] = Spans.of(tracks.within(first, first + strip.size), first, edit strip, is_wide)
    })
  }

  var count = 0
  for edit row in rows { count += replace(edit row.before, count) }

  guide_size = if extent.rows < rows_worth_a_guide { 1 } else { extent.rows }
  guide_bits = (count / guide_size).bit_width()
  var guide = List<u32>(), row = 0
  guide.reserve_exact((count >> guide_bits) + 2)
  for position in 0..count by 1 << guide_bits {
    while rows[row + 1].before <= position { row += 1 }
    guide.push(u32(row))
  }

  guide.push(u32(extent.rows - 1))
  RunTable { extent, rows, strips, strip_bits, guide, guide_bits }
}

internal fn RunTable.count(self) -> Int { @rows[@extent.rows].before }

// Returns a row's place in the table, if it has one.
inline fn RunTable.place_of(self, row: Int) -> Int? {
  if @extent.first_row <= row < @extent.first_row + @extent.rows {
    row - @extent.first_row
  } else {
    none
  }
}

internal fn RunTable.count_before(self, row: Int) -> Int {
  if @place_of(row) is some(at) { return @rows[at].before }
  if row < @extent.first_row { 0 } else { @count() }
}

// The runs that are left in one row.
internal type RowRuns { spans: read Spans, row: Int, first_column: Int, at: Int, end: Int }

internal inline fn RowRuns.is_empty(self) -> Bool { @at >= @end }

internal inline fn RowRuns.take_first(edit self) -> Run {
  first_column = @first_column + @spans.column(@at)
  size = @spans.before(@at + 1) - @spans.before(@at)
  @at += 1
  Run { row: @row, first_column, last_column: first_column + size - 1 }
}

inline fn RunTable.runs_at(self, at: Int) -> RowRuns {
  RowRuns {
    spans: @strips[at >> @strip_bits],
    row: @extent.first_row + at,
    first_column: @extent.first_column,
    at: @rows[at].first,
    end: @rows[at].end,
  }
}

internal fn RunTable.runs_in_row(self, row: Int) -> List<Run> {
  var runs = @runs_at(@place_of(row) else return [])
  List.filled_by(runs.end - runs.at, _ => runs.take_first())
}

// Goes through all of a table's runs.
internal type TableRuns { table: read RunTable, place: Int, rest: RowRuns }

internal fn TableRuns.new(table: RunTable) -> TableRuns {
  TableRuns { table, place: 0, rest: table.runs_at(0) }
}

internal inline fn TableRuns.next(edit self) -> Run? {
  while @rest.is_empty() {
    decreases @table.extent.rows - @place

    if @place + 1 >= @table.extent.rows { return none }
    @place += 1
    @rest = @table.runs_at(@place)
  }

  @rest.take_first()
}

// The position has to be in 0..count.
internal fn RunTable.point_at(self, position: Int) -> GridPoint {
  entry = position >> @guide_bits
  place =
    last_passing(@guide[entry], Int(@guide[entry + 1]) + 1, at => @rows[at].before <= position)
  runs = @runs_at(place)
  offset = position - @rows[place].before
  span = last_passing(runs.at, runs.end, at => runs.spans.before(at) <= offset)
  column = runs.first_column + runs.spans.column(span) + offset - runs.spans.before(span)
  GridPoint { column, row: runs.row }
}

internal fn RunTable.position_of(self, point: GridPoint) -> Int? {
  place = try @place_of(point.row)
  runs = @runs_at(place)
  column = try point.column.checked_sub(runs.first_column)
  if runs.is_empty() or column < runs.spans.column(runs.at) { return none }
  span = last_passing(runs.at, runs.end, at => runs.spans.column(at) <= column)
  (along, before) = (column - runs.spans.column(span), runs.spans.before(span))
  if along >= runs.spans.before(span + 1) - before { return none }
  @rows[place].before + before + along
}
