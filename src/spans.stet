// Writes down the runs of some rows, in four bytes each.

import ./crossings { part_bits }
import ./tracks { Track }

// A run's first column, and how many of its row's points come before it. Each row ends with one
// more, which only has the row's count.
internal data Span { column: u16, before: u16 }

// `high` has the upper 16 bits of each number, and is empty if the polygon is too narrow to need
// it.
internal data Spans { low: List<Span> = [], high: List<Span> = [] }

internal inline fn Spans.column(self, at: Int) -> Int {
  Int(@low[at].column) + if @high.is_empty() { 0 } else { Int(@high[at].column) << 16 }
}

internal inline fn Spans.before(self, at: Int) -> Int {
  Int(@low[at].before) + if @high.is_empty() { 0 } else { Int(@high[at].before) << 16 }
}

// A row's runs are its spans from `first` up to `end`. `before` counts the points in earlier rows.
internal data Row { before: Int = 0, first: u32 = 0, end: u32 = 0 }

// A track where it crosses the current row.
data Crossing { column: Int, slope: Int, end_row: Int }

// The lists are made longer by at least this much at a time.
const spans_per_growth = 512

// Goes up through the rows, with the tracks in order from left to right. The first is row `first`
// of the tracks. Each Row's `before` is set to its own count, for the caller to add up.
internal fn Spans.of(tracks: [Track], first: Int, edit rows: [Row], is_wide: Bool) -> Spans {
  // Each row has a linked list of the tracks that start in it, which are numbered from 1.
  var links = List<u32>.filled(tracks.size, 0), crossings = 0
  for at, track in tracks {
    links[at] = replace(edit rows[track.first_row - first].first, u32(at + 1))
    crossings += min(track.end_row, first + rows.size) - track.first_row
  }

  var spans = Spans {}, used = 0
  spans.low.reserve_exact(crossings / 2 + rows.size + spans_per_growth)
  var active = List<Crossing>(), onward = List<Crossing>(), size = 0
  for at, edit row in rows {
    var link = row.first
    while link != 0 {
      decreases link

      if size == active.size {
        active.grow_by(size + 16, Crossing { column: 0, slope: 0, end_row: 0 })
        onward.grow_to(active.size, active[0])
      }

      insert(edit active[..=size], tracks[link - 1])
      (size, link) = (size + 1, links[link - 1])
    }

    if spans.low.size <= used + size / 2 {
      spans.low.grow_to(used + size / 2 + spans_per_growth, Span { column: 0, before: 0 })
      if is_wide {
        spans.high.grow_to(spans.low.size, Span { column: 0, before: 0 })
      }
    }

    var written = write_row(active[..size], first + at, edit onward, edit spans, used)
    if not written.is_in_order {
      // Edges never cross, but tracks that are within a column of each other may.
      active[..size].sort_by(crossing => crossing.column)
      written = write_row(active[..size], first + at, edit onward, edit spans, used)
    }

    row = Row { before: written.points, first: u32(used), end: u32(written.end) }
    (used, size) = (written.end + 1, written.going_on)
    swap(edit active, edit onward)
  }

  spans
}

// Puts a track among the others, which are in order and leave the last place free.
inline fn insert(edit active: [Crossing], track: Track) {
  size = active.size - 1
  place = active[..size].partition_point(crossing => crossing.column < track.column)
  active.copy_items(place, place + 1, size - place)
  active[place] = Crossing { column: track.column, slope: track.slope, end_row: track.end_row }
}

data Written { end: Int, points: Int, going_on: Int, is_in_order: Bool }

// Writes a row's spans from `first` on, and moves the tracks that go on to the next row. It has no
// branches, since a ragged outline's empty and touching runs can't be predicted.
inline fn write_row(
  active: [Crossing],
  row: Int,
  edit onward: [Crossing],
  edit spans: Spans,
  first: Int,
) -> Written {
  var end = first, points = 0, going_on = 0, run_end = -1, previous = 0, disorder = 0
  for pair in 0..active.size / 2 {
    (enter, leave) = (active[2 * pair], active[2 * pair + 1])
    (left, right) = (enter.column >> part_bits, leave.column >> part_bits)
    disorder |= (left - previous) | (right - left)
    previous = right

    spans.set(end, left, points)
    end += Int((left != run_end) & (left != right))
    run_end = if left != right { right } else { run_end }
    points += right - left

    onward[going_on] = Crossing { ..enter, column: enter.column + enter.slope }
    going_on += Int(enter.end_row > row + 1)
    onward[going_on] = Crossing { ..leave, column: leave.column + leave.slope }
    going_on += Int(leave.end_row > row + 1)
  }

  spans.set(end, 0, points)
  Written { end, points, going_on, is_in_order: disorder >= 0 }
}

inline fn Spans.set(edit self, at: Int, column: Int, before: Int) {
  @low[at] = Span { column: u16.wrap(column), before: u16.wrap(before) }
  if not @high.is_empty() {
    @high[at] = Span { column: u16.wrap(column >> 16), before: u16.wrap(before >> 16) }
  }
}
