// The runs of some rows, written down in four bytes each.

import masks
import ./search { last_passing }

// A run's first column is in the lower 16 bits, and the upper ones say how many of its row's points
// come before it. Each row ends with one more span, which only has the row's count.
internal type Span = u32

internal inline fn span_of(column: Int, before: Int) -> Span {
  u32(u16.wrap(column)) | (u32.wrap(before) <<% 16)
}

internal inline fn column_of(span: Span) -> Int { span & 0xffff }
internal inline fn before_of(span: Span) -> Int { span >> 16 }

// A search ends by testing this many spans at once.
internal const window = 32

// `low` has a window of spare spans after the first `size`. `high` has the next 16 bits of each
// number, and is empty if the polygon is too narrow to need them.
internal data Spans { size: Int = 0, low: List<Span> = [], high: List<Span> = [] }

internal inline fn Spans.column(self, at: Int) -> Int {
  column_of(@low[at]) + if @high.is_empty() { 0 } else { column_of(@high[at]) << 16 }
}

internal inline fn Spans.before(self, at: Int) -> Int {
  before_of(@low[at]) + if @high.is_empty() { 0 } else { before_of(@high[at]) << 16 }
}

// Returns the last span from `first` up to `end` whose `field` is at most `limit`, given that the
// first one's is.
internal inline fn Spans.search(
  self,
  first: Int,
  end: Int,
  limit: Int,
  field: fn(Span) -> Int,
) -> Int {
  if not @high.is_empty() {
    return last_passing(first, end, at => field(@low[at]) + (field(@high[at]) << 16) <= limit)
  }

  // These are seldom in the cache, so their loads are started together.
  for line in 0..4 { @low.prefetch(first + 16 * line) }

  // The first halving isn't needed in a short row, but a branch to skip it couldn't be predicted.
  var found = first, size = end - first
  loop {
    decreases size

    half = size >> 1
    found += if field(@low[found + half]) <= limit { half } else { 0 }
    size -= half
    if size <= window { break }
  }

  (near, short_limit) = (@low[found..found + window], i32(min(limit, 0xffff)))
  passing = masks.bitmask_x32(lane => i32(field(near[lane])) <= short_limit)
  found + (u64(passing) & ((u64(1) << size) - 1)).count_ones() - 1
}

// A row's runs are its spans from `first` up to `end`. `before` counts the points in earlier rows.
internal data Row { before: Int = 0, first: u32 = 0, end: u32 = 0 }
