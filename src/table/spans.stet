// The runs of some rows, written down in four bytes each.

import masks
import ../numbers/search { last_passing }

// A run's first column is in the lower 16 bits, and the upper ones say how many of its row's points
// come before it. Each row ends with one more span, which only has the row's count.
internal type Span = u32

internal inline fn span_of(column: Int, before: Int) -> Span {
  claim keeps_16_bits(result, column, before)

  u32(u16.wrap(column)) | (u32.wrap(before) <<% 16)
}

internal inline fn column_of(span: Span) -> Int { span & 0xffff }
internal inline fn before_of(span: Span) -> Int { span >> 16 }

// One of a span's two numbers.
internal type Field = column | before

inline fn Field.of(self, span: Span) -> Int {
  if self is :column { column_of(span) } else { before_of(span) }
}

// A search ends by testing this many spans at once.
internal const window = 32

// `low` has a window of spare spans after the first `size`. `high` has the next 16 bits of each
// number, and is empty if the set is too narrow to need them.
internal data Spans { size: Size = 0, low: List<Span> = [], high: List<Span> = [] }
  where size <= low.size

internal inline fn Spans.column(self, at: Int) -> Int {
  claim result == @mark(at).column

  column_of(@low[at]) + if @high.is_empty() { 0 } else { column_of(@high[at]) << 16 }
}

internal inline fn Spans.before(self, at: Int) -> Int {
  claim result == @mark(at).before

  before_of(@low[at]) + if @high.is_empty() { 0 } else { before_of(@high[at]) << 16 }
}

// Returns the last span from `first` up to `end` whose `field` is at most `limit`, given that the
// first one's is.
internal inline fn Spans.search(self, first: Int, end: Int, limit: Int, field: Field) -> Int {
  proved require 0 <= first < end <= @size, @mark(first).get(field) <= limit
  proved require every later in first..end {
    every earlier in first..later { @mark(earlier).get(field) <= @mark(later).get(field) }
  }

  claim first <= result < end and @mark(result).get(field) <= limit
  claim result + 1 == end or limit < @mark(result + 1).get(field)

  if not @high.is_empty() {
    return last_passing(first, end, at => field.of(@low[at]) + (field.of(@high[at]) << 16) <= limit)
  }

  // These are seldom in the cache, so their loads are started together.
  for line in 0..4 { @low.prefetch(first + 16 * line) }

  // The first halving isn't needed in a short row, but a branch to skip it couldn't be predicted.
  var found = first, size = end - first
  loop {
    invariant first <= found
      and size >= 1
      and found + size <= end
      and @mark(found).get(field) <= limit
    invariant every later in found + size..end { limit < @mark(later).get(field) }
    decreases size

    half = size >> 1
    found += if field.of(@low[found + half]) <= limit { half } else { 0 }
    size -= half
    if size <= window { break }
  }

  (near, short_limit) = (@low[found..found + window], i32(min(limit, 0xffff)))
  passing = masks.bitmask_x32(lane => i32(field.of(near[lane])) <= short_limit)
  prove every lane in 0..size {
    has_bit(u64(passing), lane) == (@mark(found + lane).get(field) <= limit)
  }

  found + ones_at_bottom(passing, size) - 1
}

// Counts the ones in the lowest few bits, which all have to be below any zeros there.
inline fn ones_at_bottom(mask: u32, bits: Int) -> Int {
  proved require 0 <= bits <= 32
  proved require every bit in 1..32 {
    if bit < bits and has_bit(u64(mask), bit) { has_bit(u64(mask), bit - 1) }
  }

  claim 0 <= result <= bits
  claim every bit in 0..32 {
    if bit < bits { has_bit(u64(mask), bit) == (bit < result) }
  } by bits

  (u64(mask) & ((u64(1) << bits) - 1)).count_ones()
}

// A row's runs are its spans from `first` up to `end`. `before` counts the points in earlier rows.
internal data Row { before: Int = 0, first: u32 = 0, end: u32 = 0 }

// A span's two numbers in full.
internal spec data Mark { column: Int, before: Int }

internal spec fn Mark.get(self, field: Field) -> Int {
  if field is :column { @column } else { @before }
}

internal spec fn keeps_16_bits(span: Span, column: Int, before: Int) -> Bool {
  Int(span) % 0x1_0000 == column.floor_mod(0x1_0000)
    and Int(span) / 0x1_0000 == before.floor_mod(0x1_0000)
}

internal spec fn Spans.is_ready_for(self, columns: Int) -> Bool {
  @size + window <= @low.size and @high.size == if columns <= 0xffff { 0 } else { @low.size }
}

internal spec fn Spans.mark(self, at: Int) -> Mark {
  (low, high) = (Int(@low.get(at) else 0), Int(@high.get(at) else 0))
  Mark {
    column: low % 0x1_0000 + high % 0x1_0000 * 0x1_0000,
    before: low / 0x1_0000 + high / 0x1_0000 * 0x1_0000,
  }
}

internal spec fn Spans.marks(self) -> [Mark] {
  claim result.size == @size
  claim every at in 0..@size { result[at] == @mark(at) }

  range_list(0, @size).map(at => @mark(at))
}

// The marks are one row's. Each of its runs has a point, and they go from left to right, with a gap
// between any two.
internal spec fn is_row(marks: [Mark]) -> Bool {
  marks.size > 0
    and marks[0].before == 0
    and (every later in 0..marks.size {
      every earlier in 0..later { marks[earlier].before < marks[later].before }
    })
    and every later in 0..marks.size - 1 {
      every earlier in 0..later { end_of(marks, earlier) < marks[later].column }
    }
}

// The column after a run's last.
internal spec fn end_of(marks: [Mark], at: Int) -> Int {
  require 0 <= at < marks.size - 1

  marks[at].column + marks[at + 1].before - marks[at].before
}

internal spec fn has_row(marks: [Mark], first: Int, end: Int) -> Bool {
  0 <= first <= end < marks.size and is_row(marks[first..end + 1])
}

// The marks are just those of the rows, one after another, and each `before` is the row's own
// count.
internal spec fn are_written(rows: [Row], marks: [Mark]) -> Bool {
  marks.size == start_of(rows, rows.size) and every at, row in rows {
    row.first == start_of(rows, at)
      and has_row(marks, row.first, row.end)
      and row.before == marks[row.end].before
  }
}

// Where the spans of the rows before this one end.
internal spec fn start_of(rows: [Row], at: Int) -> Int {
  if rows.get(at - 1) is some(row) { row.end + 1 } else { 0 }
}
