// All the runs of a polygon, or of what's left of one, written down. Every question is then a
// search. tabulate.stet decides which sets are worth it.

part table_runs, proofs/run_table

import parallel
import ../grid { GridPoint }
import ../numbers/search { last_passing }
import ../run { Run, are_apart, points_in }
import ./span_writer { write_spans }
import ./spans {
  Mark, Row, Span, Spans, are_written, before_of, column_of, end_of, has_row, is_row, window,
}
import ./tracks { Extent, Near, Tracks }

pub type RunTable {
  extent: Extent,
  // After the last row is an empty one.
  rows: List<Row>,
  // Each strip has the spans of 2^strip_bits rows.
  strips: List<Spans>,
  strip_bits: Bits,
  // The row of each position that's a multiple of 2^guide_bits, and then the last row.
  guide: List<u32>,
  guide_bits: Bits,
} where strips.size > 0
  claim @extent.rows > 0 and @rows.size == @extent.rows + 1 and @rows[0].before == 0
  claim @strips.size == strip_of(@extent.rows - 1, @strip_bits) + 1 and are_alike(@strips)
  claim every place in 0..@rows.size - 1 {
    is_stored(@rows[..@rows.size - 1], @strips, @strip_bits, place)
      and @rows[place + 1].before
        == @rows[place].before + count_in(@rows, @strips, @strip_bits, place)
  }
  claim is_guide(@guide, @rows, @guide_bits)

type Bits = Int where 0 <= it < 63

const crossings_per_strip = 1 << 14
const most_strips = 64

// With fewer rows than this, a guide would cost more to make than it saves.
const rows_worth_a_guide = 1_024

internal fn RunTable.of(tracks: Tracks) -> RunTable {
  RunTable.in_strips(tracks, (tracks.crossings / crossings_per_strip).clamp(1, most_strips))
}

// The strips are written side by side. There are at most this many, and usually over half as many.
pub fn RunTable.in_strips(tracks: Tracks, most: Int) -> RunTable {
  extent = tracks.extent
  strip_bits = ((extent.rows - 1) / most).bit_width()
  var rows = List.filled(extent.rows + 1, Row {})
  strips = write_strips(tracks, edit rows[..extent.rows], strip_bits)
  spec written = rows[..extent.rows]
  count = add_up(edit rows)
  prove every place in 0..extent.rows {
    is_stored(rows[..extent.rows], strips, strip_bits, place)
      and rows[place + 1].before
        == rows[place].before + count_in(written, strips, strip_bits, place)
      and count_in(written, strips, strip_bits, place) >= 0
  }

  guide_size = if extent.rows < rows_worth_a_guide { 1 } else { extent.rows }
  guide_bits = max((count / guide_size).bit_width() - 1, 0)
  RunTable { extent, guide: guide_to(rows, guide_bits), rows, strips, strip_bits, guide_bits }
}

// Leaves each row's own count in its `before`.
fn write_strips(tracks: Tracks, edit rows: [Row], bits: Bits) -> List<Spans> {
  require rows.size > 0
  claim result.size == strip_of(rows.size - 1, bits) + 1 and are_alike(result)
  claim every place, row in rows {
    is_stored(rows, result, bits, place) and row.before == count_in(rows, result, bits, place)
  }

  columns = u32(tracks.extent.columns)
  height = 1 << bits
  var strips = List.filled(((rows.size - 1) >> bits) + 1, Spans {})
  proof strips_cover(rows.size - 1, bits)
  if strips.size == 1 {
    strips[0] = write_spans(tracks.within(0, rows.size), 0, edit rows, columns)
  } else {
    parallel.each_index(strips.size, at => {
      invariant every done in 0..at {
        are_written(strip_rows(rows, done, height), strips[done].marks())
          and strips[done].is_ready_for(columns)
      }

      spec earlier = rows
      edit strip = rows.chunk_up_to(at, height)
      first = at * height
      strips[at] = write_spans(tracks.within(first, first + strip.size), first, edit strip, columns)
    })
  }

  prove every place, row in rows {
    is_stored(rows, strips, bits, place) and row.before == count_in(rows, strips, bits, place)
  } by {
    written_row_is_stored(rows, strips, bits, place)
  }

  strips
}

// Changes each row's own count to that of the rows before it, and returns the count of them all.
fn add_up(edit rows: [Row]) -> Int {
  claim if rows.size > 0 { rows[0].before == 0 }
  claim every at in 1..rows.size {
    rows[at].before == rows[at - 1].before + (old rows)[at - 1].before
  }

  claim every at, row in rows {
    row.first == (old rows)[at].first and row.end == (old rows)[at].end
  }

  var count = 0
  for edit row in rows { count += replace(edit row.before, count) }
  count
}

// The last of the rows is the empty one.
fn guide_to(rows: [Row], bits: Bits) -> List<u32> {
  require rows.size >= 2
  proved require rows[0].before == 0
  claim is_guide(result, rows, bits)

  count = rows[rows.size - 1].before
  step = 1 << bits
  var guide = List<u32>(), row = 0
  guide.reserve_exact((count >> bits) + 2)
  var position = 0
  while position < count {
    invariant position == guide.size * step
      and 0 <= row < rows.size - 1
      and rows[row].before <= position
    invariant every entry, place in guide { has_position(rows, place, entry * step) }
    decreases count - position

    while rows[row + 1].before <= position {
      invariant 0 <= row < rows.size - 1 and rows[row].before <= position

      row += 1
    }

    guide.push(u32(row))
    position += step
  }

  guide.push(u32(rows.size - 2))
  prove every wanted in 0..count { is_guided(guide, rows, bits, wanted) }

  guide
}

pub fn RunTable.count(self) -> Int { @rows[@extent.rows].before }

// Returns a row's place in the table, if it has one.
inline fn RunTable.place_of(self, row: Int) -> Int? {
  if @extent.first_row <= row < @extent.first_row + @extent.rows {
    row - @extent.first_row
  } else {
    none
  }
}

pub fn RunTable.count_before(self, row: Int) -> Int {
  claim never panics
  claim result == @points_before(row)

  if @place_of(row) is some(at) { return @rows[at].before }
  if row < @extent.first_row { 0 } else { @count() }
}

pub fn RunTable.runs_in_row(self, row: Int) -> List<Run> {
  claim never panics
  claim @are_runs_of(result, row)
  claim every at in 0..=result.size { points_in(result[..at]) == @marks_in(row)[at].before }
  claim points_in(result) == @points_before(row + 1) - @points_before(row)
  claim are_apart(result)
  claim every run in result { run.row == row }

  place = @place_of(row) else return []
  proof row_is_stored(self, place)
  spans = @strips[place >> @strip_bits]
  first = Int(@rows[place].first)
  runs = List.filled_by(@rows[place].end - first, number => {
    at = first + number
    Run.of_size(
      row,
      @extent.first_column + spans.column(at),
      spans.before(at + 1) - spans.before(at),
    )
  })

  runs
}

// The position has to be in 0..count.
pub simd fn RunTable.point_at(self, position: Int) -> GridPoint {
  proved require 0 <= position < @count()
  claim never panics
  claim @is_at_position(result, position)

  proof strips_cover(position, @guide_bits)
  proof counts_rise(self)
  prove is_guided(@guide, @rows, @guide_bits, position)

  // Most positions are in rows that are at least as long as the guide's steps.
  entry = position >> @guide_bits
  var place = Int(@guide[entry])
  place += Int(@rows[place + 1].before <= position)
  if @rows[place + 1].before <= position {
    place = last_passing(place, Int(@guide[entry + 1]) + 1, at => @rows[at].before <= position)
  }

  prove has_position(@rows, place, position)
  proof row_is_stored(self, place)
  row = @rows[place]
  spans = @strips[place >> @strip_bits]
  offset = position - row.before
  at = spans.search(row.first, row.end, offset, :before)
  prove is_in_run(
    @marks_in(@extent.first_row + place),
    at - row.first,
    spans.mark(at).column + offset - spans.mark(at).before,
    offset,
  )
  GridPoint {
    column: @extent.first_column + spans.column(at) + offset - spans.before(at),
    row: @extent.first_row + place,
  }
}

pub simd fn RunTable.position_of(self, point: GridPoint) -> Int? {
  claim never panics
  claim if result is some(position) { @is_at_position(point, position) }
  claim if result is none { not @is_in_a_run(point) }

  place = try @place_of(point.row)
  proof row_is_stored(self, place)
  spec marks = @marks_in(point.row)
  row = @rows[place]
  spans = @strips[place >> @strip_bits]
  column = try point.column.checked_sub(@extent.first_column)
  if row.first == row.end or column < spans.column(row.first) { return none }
  at = spans.search(row.first, row.end, column, :column)
  spec number = at - row.first
  prove every other in 0..marks.size - 1 {
    if marks[other].column <= column < end_of(marks, other) { other == number }
  }

  (along, before) = (column - spans.column(at), spans.before(at))
  if along >= spans.before(at + 1) - before { return none }
  prove is_in_run(marks, number, column, before + along)
  proof counts_rise(self)
  prove 0
    <= row.before
    <= row.before + before
    <= row.before + before + along
    < @rows[place + 1].before
    <= Int.max_value()
  row.before + before + along
}

// A row's marks, whose columns are counted from the extent's first.
internal spec fn RunTable.marks_in(self, row: Int) -> [Mark] {
  place = row - @extent.first_row
  if not (0 <= place < @extent.rows) { return [Mark { column: 0, before: 0 }] }
  spans = @strips.get(strip_of(place, @strip_bits)) else return []
  stored = @rows.get(place) else return []
  if stored.first <= stored.end < spans.size {
    spans.marks()[stored.first..stored.end + 1]
  } else {
    []
  }
}

pub spec fn RunTable.points_before(self, row: Int) -> Int {
  @rows.get(max(min(row - @extent.first_row, @extent.rows), 0))?.before else 0
}

// The runs are the ones that the row's marks stand for.
internal spec fn RunTable.are_runs_of(self, runs: [Run], row: Int) -> Bool {
  marks = @marks_in(row)
  runs.size == marks.size - 1 and every at, run in runs {
    run.first_column == @extent.first_column + marks[at].column
      and run.last_column == @extent.first_column + end_of(marks, at) - 1
  }
}

internal spec fn RunTable.is_in_a_run(self, point: GridPoint) -> Bool {
  marks = @marks_in(point.row)
  any at in 0..marks.size - 1 {
    marks[at].column <= point.column - @extent.first_column < end_of(marks, at)
  }
}

pub spec fn RunTable.is_at_position(self, point: GridPoint, position: Int) -> Bool {
  marks = @marks_in(point.row)
  any at in 0..marks.size - 1 {
    is_in_run(marks, at, point.column - @extent.first_column, position - @points_before(point.row))
  }
}

// The run is one of its row's, and its first point has this position.
pub spec fn RunTable.has_run_at(self, run: Run, position: Int) -> Bool {
  @has_marks_at(run.row, run.first_column, run.last_column - run.first_column + 1, position)
}

spec fn RunTable.has_marks_at(self, row: Int, column: Int, size: Int, position: Int) -> Bool {
  marks = @marks_in(row)
  any at in 0..marks.size - 1 {
    column == @extent.first_column + marks[at].column
      and size == marks[at + 1].before - marks[at].before
      and position == @points_before(row) + marks[at].before
  }
}
