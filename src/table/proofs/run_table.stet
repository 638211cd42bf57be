// What a table's parts have to do with each other.

part of run_table

spec fn strip_of(place: Int, bits: Bits) -> Int {
  opaque

  place.floor_div(1 << bits)
}

proof fn strips_cover(place: Int, bits: Bits) {
  require place >= 0
  claim strip_of(place, bits) == place >> bits and strip_of(place, bits) >= 0
  claim strip_of(place, bits) * (1 << bits) <= place < (strip_of(place, bits) + 1) * (1 << bits)
}

spec fn strip_rows(rows: [Row], strip: Int, height: Int) -> [Row] {
  first = (strip * height).clamp(0, rows.size)
  rows[first..(first + height).clamp(first, rows.size)]
}

// The strips are all narrow or all wide, and each has its spare spans.
spec fn are_alike(strips: [Spans]) -> Bool {
  every strip in strips {
    strip.size + window <= strip.low.size
      and strip.high.size == if strips[0].high.is_empty() { 0 } else { strip.low.size }
  }
}

// The row's spans are in its strip, which has those of its rows one after another and no others.
spec fn is_stored(rows: [Row], strips: [Spans], bits: Bits, place: Int) -> Bool {
  strip = strip_of(place, bits)
  if not (0 <= place < rows.size and 0 <= strip < strips.size) { return false }
  row = rows[place]
  is_first = place == 0 or strip_of(place - 1, bits) != strip
  is_last = place == rows.size - 1 or strip_of(place + 1, bits) != strip
  has_row(strips[strip].marks(), row.first, row.end)
    and row.first == (if is_first { 0 } else { rows[place - 1].end + 1 })
    and if is_last { row.end + 1 == strips[strip].size }
}

// The number of points in a row, as its spans have it.
spec fn count_in(rows: [Row], strips: [Spans], bits: Bits, place: Int) -> Int {
  row = rows.get(place) else return 0
  spans = strips.get(strip_of(place, bits)) else return 0
  spans.mark(row.end).before
}

proof fn written_row_is_stored(rows: [Row], strips: [Spans], bits: Bits, place: Int) {
  require 0 <= place < rows.size, strips.size == strip_of(rows.size - 1, bits) + 1
  require every at, strip in strips { are_written(strip_rows(rows, at, 1 << bits), strip.marks()) }
  claim is_stored(rows, strips, bits, place)
    and rows[place].before == count_in(rows, strips, bits, place)

  strips_cover(place, bits)
  strip = strip_of(place, bits)
  first = strip * (1 << bits)
  own = strip_rows(rows, strip, 1 << bits)
  prove (place == rows.size - 1 or strip_of(place + 1, bits) != strip)
    == (place == first + own.size - 1)
}

spec fn has_position(rows: [Row], place: Int, position: Int) -> Bool {
  0 <= place < rows.size - 1 and rows[place].before <= position < rows[place + 1].before
}

// Each position is in one of the rows from its entry's to the next entry's.
spec fn is_guide(guide: [u32], rows: [Row], bits: Bits) -> Bool {
  every position in 0..(rows.last()?.before else 0) { is_guided(guide, rows, bits, position) }
}

spec fn is_guided(guide: [u32], rows: [Row], bits: Bits, position: Int) -> Bool {
  entry = strip_of(position, bits)
  0 <= entry < guide.size - 1
    and guide[entry] < rows.size - 1
    and guide[entry + 1] < rows.size - 1
    and rows[guide[entry]].before <= position < rows[guide[entry + 1] + 1].before
}

// The column is in this one of a row's runs, and has `offset` of the row's points before it.
spec fn is_in_run(marks: [Mark], at: Int, column: Int, offset: Int) -> Bool {
  0 <= at < marks.size - 1
    and marks[at].column <= column < end_of(marks, at)
    and offset == marks[at].before + column - marks[at].column
}

proof fn row_is_stored(table: RunTable, place: Int) {
  require 0 <= place < table.extent.rows

  spec (row, marks) = (table.rows[place], table.marks_in(table.extent.first_row + place))
  spec strip = strip_of(place, table.strip_bits)
  claim strip == place >> table.strip_bits and 0 <= strip < table.strips.size
  claim row.first <= row.end < table.strips[strip].size
  claim is_row(marks) and marks.size == row.end - row.first + 1
  claim every at in 0..marks.size { marks[at] == table.strips[strip].mark(row.first + at) }
  claim every at in row.first..row.end + 1 { table.strips[strip].mark(at) == marks[at - row.first] }
  claim table.rows[place + 1].before == row.before + marks[marks.size - 1].before
}

proof fn counts_rise(table: RunTable) {
  claim every later in 0..table.rows.size {
    every earlier in 0..later { table.rows[earlier].before <= table.rows[later].before }
  }
}
