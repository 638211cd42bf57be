// Follows a set's tracks up through some rows, and writes down their runs.

part proofs/span_writer

import ../polygon/crossings { part_bits }
import ./spans {
  Mark, Row, Span, Spans, are_written, end_of, is_row, keeps_16_bits, span_of, window,
}
import ./tracks { Track }

// The lists of spans are made longer by at least this many at a time.
const spans_per_growth = 256

// If more tracks than this start in one row, it's quicker to leave the rest to be sorted.
const most_insertions = 64

// The first row is row `first` of the tracks, and none of them starts sooner. Each Row's `before`
// is set to its own count, for the caller to add up. It panics if a track goes beyond `columns`.
internal fn write_spans(
  take tracks: List<Track>,
  first: Int,
  edit rows: [Row],
  columns: u32,
) -> Spans {
  claim are_written(rows, result.marks())
  claim if rows.size > 0 { result.is_ready_for(columns) }

  is_wide = columns > u16.max_value()
  var spans = Spans {}
  crossings = tracks.sum(track => min(track.end_row - first, rows.size) - (track.first_row - first))
  spans.low.reserve_exact(crossings / 2 + rows.size + window + spans_per_growth)
  links = link_tracks(edit tracks, first, edit rows)

  // These are the tracks that cross the current row, from left to right, with their columns there.
  var active = List<Track>(), at = 0, soonest_end = Int.max_value()
  active.reserve(16)
  while at < rows.size {
    invariant 0 <= at <= rows.size and are_written(rows[..at], spans.marks())
    invariant spans.high.size == if is_wide { spans.low.size } else { 0 }
    decreases rows.size - at

    spec (done, marks) = (rows[..at], spans.marks())
    if first + at == soonest_end { soonest_end = carry_on(edit active, tracks, first + at) }
    var link = rows[at].first, added = 0
    while link != 0 {
      decreases link

      track = tracks[link - 1]
      if added < most_insertions {
        active.insert(active.partition_point(other => other.column < track.column), track)
      } else {
        active.push(track)
      }

      (soonest_end, link, added) = (min(soonest_end, track.end_row), links[link - 1], added + 1)
    }

    needed = spans.size + active.size / 2 + 1 + window
    if spans.low.size < needed {
      spans.low.grow_to(needed + spans_per_growth, 0)
      if is_wide { spans.high.grow_to(spans.low.size, 0) }
    }

    prove spans.marks() == marks
    end = min(soonest_end - first, rows.size)
    written = if is_wide {
      0
    } else {
      write_quiet_rows(edit active, edit rows[..end], at, edit spans, columns)
    }

    prove are_written(rows[..at + written], spans.marks())
    if written == 0 {
      spec (earlier_rows, earlier_marks) = (rows[..at], spans.marks())
      rows[at] = write_any_row(edit active, edit spans, columns)
      proof one_more_row(earlier_rows, earlier_marks, rows[at], spans.marks())
      prove rows[..at + 1] == earlier_rows + [rows[at]]
    }

    at += max(written, 1)
  }

  spans
}

// Keeps a track's `next` if that one does carry on from it, and otherwise sets it to -1. Each row
// gets a linked list of the other tracks that start in it, which are numbered from 1. Its head is
// the row's `first`, and this returns the links.
fn link_tracks(edit tracks: [Track], first: Int, edit rows: [Row]) -> List<u32> {
  var links = List<u32>.filled(tracks.size, 0)
  for at in 0..tracks.size {
    (next, end_row) = (Int(tracks[at].next), tracks[at].end_row)
    if tracks.get(next) is some(after) and after.first_row == end_row and links[next] == 0 {
      links[next] = 1
    } else {
      tracks[at].next = -1
    }
  }

  for at, track in tracks {
    if links[at] == 0 {
      links[at] = replace(edit rows[track.first_row - first].first, u32(at + 1))
    }
  }

  links
}

// Replaces or drops each track that ends before this row, and returns the next row that any does.
fn carry_on(edit active: List<Track>, tracks: [Track], row: Int) -> Int {
  var kept = 0, soonest_end = i32.max_value()
  for at in 0..active.size {
    if active[at].end_row == row { active[at] = tracks.get(active[at].next) else continue }
    soonest_end = min(soonest_end, active[at].end_row)
    active[kept] = active[at]
    kept += 1
  }

  active.truncate(kept)
  soonest_end
}

// Writes rows from `first` on, until another track starts, the tracks are out of order or the spans
// are full, and returns how many.
fn write_quiet_rows(
  edit active: [Track],
  edit rows: [Row],
  first: Int,
  edit spans: Spans,
  columns: u32,
) -> Int {
  require 0 <= first <= rows.size
  proved require columns <= 0xffff, spans.high.is_empty()
  proved require spans.size + active.size / 2 + 1 + window <= spans.low.size
  proved require if 0 <= first <= rows.size { are_written(rows[..first], spans.marks()) }
  claim 0 <= result <= rows.size - first and are_written(rows[..first + result], spans.marks())
  claim spans.size + window <= spans.low.size and if result == 0 { spans.size == old spans.size }
  claim spans.high.is_empty() and spans.low.size == old spans.low.size

  edit low = spans.low[..]
  var size = spans.size, at = first
  last_start = low.size - window - active.size / 2 - 1
  spec var marks = spans.marks()
  while at < rows.size {
    invariant first <= at <= rows.size and size == marks.size <= low.size
    invariant size <= last_start and if at == first { size == (old spans).size }
    invariant are_written(rows[..at], marks) and are_narrow(low, marks)

    spec (done, crossed) = (rows[..at], columns_of(active))
    (runs, points) = write_row(edit active, edit low[size..], columns, 0, 1) else {
      for edit track in active { track.column -= track.slope }
      break
    }

    rows[at] = Row { before: points, first: u32(size), end: u32(size + runs) }
    proof ordered_columns_make_a_row(crossed, columns)
    proof one_more_row(done, marks, rows[at], marks + marks_between(crossed))
    spec marks = marks + marks_between(crossed)
    (size, at) = (size + runs + 1, at + 1)
    if size > last_start or rows.get(at)?.first != 0 { break }
  }

  spans.size = size
  prove spans.marks() == marks
  at - first
}

// Edges never cross, but tracks may where they're within a column of each other, and a track's
// `next` needn't belong in its place. So this puts them in order.
fn write_any_row(edit active: [Track], edit spans: Spans, columns: u32) -> Row {
  proved require columns <= 0xffff or not spans.high.is_empty()
  claim is_next_row((old spans).marks(), result, spans.marks())
  claim spans.size <= old spans.size + active.size / 2 + 1
  claim spans.low.size == old spans.low.size and spans.high.size == old spans.high.size

  if not active.is_sorted_by(track => track.column) { active.sort_by(track => track.column) }
  first = spans.size
  spec crossed = columns_of(active)
  if not spans.high.is_empty() {
    _ = write_row(edit active, edit spans.high[first..], columns, 16, 0)
  }

  (runs, points) = write_row(edit active, edit spans.low[first..], columns, 0, 1)
    else panic("the tracks are within the set's extent")
  spans.size += runs + 1
  proof ordered_columns_make_a_row(crossed, columns)
  prove spans.marks()[first..] == marks_between(crossed)
  Row { before: points, first: u32(first), end: u32(first + runs) }
}

// Writes 16 bits of each of a row's spans, and moves the tracks up by this many rows. Returns how
// many runs and points there are, or none unless the tracks were in order from 0 to `columns`. It
// has no branches, since a ragged outline's empty and touching runs can't be predicted.
inline fn write_row(
  edit active: [Track],
  edit spans: [Span],
  columns: u32,
  shift: Int,
  rise: Int,
) -> (Int, Int)? {
  proved require shift == 0 or shift == 16
  spec crossed = columns_of(old active)
  spec marks = marks_between(crossed)
  claim marks.size <= spans.size and every at, mark in marks { has_bits(spans[at], mark, shift) }
  claim if result is some((runs, points)) {
    are_in_order(crossed, crossed.size / 2, columns)
      and runs == marks.size - 1
      and points == marks[runs].before
  }

  claim if rise == 0 { columns_of(active) == crossed }

  var runs = 0, points = 0, run_end = -1, previous = 0, disorder = 0
  for pair in 0..active.size / 2 {
    invariant every at in 0..active.size {
      if at >= 2 * pair or rise == 0 { active[at].column == (old active)[at].column }
    }

    invariant runs == progress(crossed, pair).marks.size
    invariant points == progress(crossed, pair).points
      and run_end == progress(crossed, pair).run_end
    invariant runs <= spans.size and every at in 0..runs {
      has_bits(spans[at], progress(crossed, pair).marks[at], shift)
    }

    invariant if disorder >= 0 { are_in_order(crossed, pair, previous) }

    (left, right) = (active[2 * pair].column >> part_bits, active[2 * pair + 1].column >> part_bits)
    active[2 * pair].column += rise * active[2 * pair].slope
    active[2 * pair + 1].column += rise * active[2 * pair + 1].slope
    prove if disorder >= 0 and previous <= left <= right { are_in_order(crossed, pair + 1, right) }
    disorder |= (left - previous) | (right - left)
    previous = right

    spans[runs] = span_of(left >> shift, points >> shift)
    (start, end) = if left == right { (run_end, run_end) } else { (left, right) }
    runs += Int(start != run_end)
    run_end = end
    points += right - left
  }

  spans[runs] = span_of(0, points >> shift)
  prove has_bits(spans[runs], Mark { column: 0, before: points }, shift)
  if disorder | (Int(columns) - previous) >= 0 { (runs, points) } else { none }
}
