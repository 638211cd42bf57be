// Goes through a narrow table's runs with no calls, from the rest of one strip and then the others.

part of run_table

pub type TableRuns {
  spans: [Span],
  strips: [Spans],
  row: Int,
  first_column: Near,
  pub readonly table: ProofOnly<RunTable>,
}
  claim @table.strips[0].high.is_empty() and @first_column == @table.extent.first_column
  claim @table.is_read_up_to(@spans, @strips, @row)

// Returns none if the table is wide.
pub inline fn TableRuns.of(table: RunTable) -> TableRuns? {
  claim if result is some(runs) { identical(runs.table, table) and runs.position() == 0 }

  if not table.strips[0].high.is_empty() { return none }
  Extent { first_row, first_column, .. } = table.extent
  TableRuns {
    spans: [],
    strips: table.strips,
    row: first_row - 1,
    first_column,
    table: proof_only(table),
  }
}

pub inline fn TableRuns.next(edit self) -> Run? {
  claim never panics
  claim terminates
  claim identical(@table, old @table)
  claim match result {
    some(run) => @table.has_run_at(run, (old self).position())
      and @position() == (old self).position() + run.last_column - run.first_column + 1
    none => (old self).position() == @table.count() and @position() == @table.count()
  }

  spec (table, position) = (@table, @position())
  loop {
    invariant table.is_read_up_to(@spans, @strips, @row)
      and table.position_at(@spans, @row) == position
    decreases (@strips.size, @spans.size)

    proof next_span_is_known(table, @spans, @strips, @row)
    if @spans.size >= 2 {
      // A row's last span is the only kind whose count the next one doesn't add to.
      (span, size) = (@spans[0], before_of(@spans[1]) - before_of(@spans[0]))
      @spans = @spans[1..]
      if size > 0 {
        return Run.of_size(@row, @first_column + column_of(span), size)
      }
    } else if @strips.size > 0 {
      @spans = @strips[0].low[..@strips[0].size]
      @strips = @strips[1..]
    } else {
      return none
    }

    @row += 1
  }
}

// How many points the runs that were returned have had.
pub spec fn TableRuns.position(self) -> Int { @table.position_at(@spans, @row) }

spec fn RunTable.position_at(self, spans: [Span], row: Int) -> Int {
  @points_before(row) + Int(spans.first() else 0) / 0x1_0000
}

// The spans are the rest of a strip, from somewhere in this row, and the strips are those after it.
spec fn RunTable.is_read_up_to(self, spans: [Span], strips: [Spans], row: Int) -> Bool {
  place = row - @extent.first_row
  if place == -1 { return spans.is_empty() and identical(strips, @strips) }
  number = strip_of(place, @strip_bits)
  if not (0 <= place < @extent.rows and 0 <= number < @strips.size) { return false }
  strip = @strips[number]
  at = strip.size - spans.size
  @rows[place].first <= at <= @rows[place].end
    and spans == strip.low[at..strip.size]
    and identical(strips, @strips[number + 1..])
}

proof fn next_span_is_known(table: RunTable, spans: [Span], strips: [Spans], row: Int) {
  require table.strips[0].high.is_empty(), table.is_read_up_to(spans, strips, row)

  spec position = table.position_at(spans, row)
  claim if spans.size >= 2 {
    size = Int(spans[1]) / 0x1_0000 - Int(spans[0]) / 0x1_0000
    if size > 0 {
      table.is_read_up_to(spans[1..], strips, row)
        and table.position_at(spans[1..], row) == position + size
        and table.has_marks_at(
          row,
          table.extent.first_column + Int(spans[0]) % 0x1_0000,
          size,
          position,
        )
    } else {
      table.is_read_up_to(spans[1..], strips, row + 1)
        and table.position_at(spans[1..], row + 1) == position
    }
  }

  claim if spans.size < 2 and strips.size > 0 {
    rest = strips[0].low[..strips[0].size]
    table.is_read_up_to(rest, strips[1..], row + 1) and table.position_at(rest, row + 1) == position
  }

  claim if spans.size < 2 and strips.size == 0 { position == table.count() }

  place = row - table.extent.first_row
  (bits, last) = (table.strip_bits, table.extent.rows - 1)
  strips_go_by_ones(max(place, 0), last, bits)
  if place < last {
    row_is_stored(table, place + 1)
    prove Int(table.strips[strip_of(place + 1, bits)].low[table.rows[place + 1].first]) / 0x1_0000
      == 0
  }

  if place >= 0 {
    row_is_stored(table, place)
    strip = table.strips[strip_of(place, bits)]
    at = strip.size - spans.size
    number = at - table.rows[place].first
    marks = table.marks_in(row)
    prove marks[number]
      == Mark { column: Int(spans[0]) % 0x1_0000, before: Int(spans[0]) / 0x1_0000 }
  }
}

proof fn strips_go_by_ones(place: Int, last: Int, bits: Bits) {
  require 0 <= place <= last
  claim strip_of(0, bits) == 0 and strip_of(place, bits) <= strip_of(last, bits)
  claim 0 <= strip_of(place + 1, bits) - strip_of(place, bits) <= 1
}
