// Follows a polygon's tracks up through some rows, and writes down their runs.

import ./crossings { part_bits }
import ./spans { Row, Span, Spans, span_of, window }
import ./tracks { Track }

// The lists of spans are made longer by at least this many at a time.
const spans_per_growth = 256

// If more tracks than this start in one row, it's quicker to leave the rest to be sorted.
const most_insertions = 64

// The first row is row `first` of the tracks, and none of them starts sooner. Each Row's `before`
// is set to its own count, for the caller to add up.
internal fn write_spans(
  take tracks: List<Track>,
  first: Int,
  edit rows: [Row],
  is_wide: Bool,
) -> Spans {
  var spans = Spans {}
  crossings = tracks.sum(track => min(track.end_row - first, rows.size) - (track.first_row - first))
  spans.low.reserve_exact(crossings / 2 + rows.size + window + spans_per_growth)
  links = link_tracks(edit tracks, first, edit rows)

  // These are the tracks that cross the current row, from left to right, with their columns there.
  var active = List<Track>(), at = 0, soonest_end = Int.max_value()
  active.reserve(16)
  while at < rows.size {
    decreases rows.size - at

    if first + at == soonest_end { soonest_end = carry_on(edit active, tracks, first + at) }
    var link = rows[at].first, added = 0
    while link != 0 {
      decreases link

      track = tracks[link - 1]
      if added < most_insertions {
        active.insert(active.partition_point(other => other.column < track.column), track)
      } else {
        active.push(track)
      }

      (soonest_end, link, added) = (min(soonest_end, track.end_row), links[link - 1], added + 1)
    }

    needed = spans.size + active.size / 2 + 1 + window
    if spans.low.size < needed {
      spans.low.grow_to(needed + spans_per_growth, 0)
      if is_wide { spans.high.grow_to(spans.low.size, 0) }
    }

    end = min(soonest_end - first, rows.size)
    written = if is_wide {
      0
    } else {
      write_quiet_rows(edit active, edit rows[at..end], edit spans)
    }

    if written == 0 { rows[at] = write_any_row(edit active, edit spans) }
    at += max(written, 1)
  }

  spans
}

// Keeps a track's `next` if that one does carry on from it, and otherwise sets it to -1. Each row
// gets a linked list of the other tracks that start in it, which are numbered from 1. Its head is
// the row's `first`, and this returns the links.
fn link_tracks(edit tracks: [Track], first: Int, edit rows: [Row]) -> List<u32> {
  var links = List<u32>.filled(tracks.size, 0)
  for at in 0..tracks.size {
    (next, end_row) = (Int(tracks[at].next), tracks[at].end_row)
    if tracks.get(next) is some(after) and after.first_row == end_row and links[next] == 0 {
      links[next] = 1
    } else {
      tracks[at].next = -1
    }
  }

  for at, track in tracks {
    if links[at] == 0 {
      links[at] = replace(edit rows[track.first_row - first].first, u32(at + 1))
    }
  }

  links
}

// Replaces or drops each track that ends before this row, and returns the next row that any does.
fn carry_on(edit active: List<Track>, tracks: [Track], row: Int) -> Int {
  var kept = 0, soonest_end = i32.max_value()
  for at in 0..active.size {
    if active[at].end_row == row { active[at] = tracks.get(active[at].next) else continue }
    soonest_end = min(soonest_end, active[at].end_row)
    active[kept] = active[at]
    kept += 1
  }

  active.truncate(kept)
  soonest_end
}

// Writes rows until another track starts, the tracks are out of order or the spans are full, and
// returns how many.
fn write_quiet_rows(edit active: [Track], edit rows: [Row], edit spans: Spans) -> Int {
  edit low = spans.low[..]
  var size = spans.size, written = 0
  last_start = low.size - window - active.size / 2 - 1
  while written < rows.size {
    (runs, points) = write_row(edit active, edit low[size..], 0, 1) else {
      for edit track in active { track.column -= track.slope }
      break
    }

    rows[written] = Row { before: points, first: u32(size), end: u32(size + runs) }
    (size, written) = (size + runs + 1, written + 1)
    if size > last_start or rows.get(written)?.first != 0 { break }
  }

  spans.size = size
  written
}

// Edges never cross, but tracks may where they're within a column of each other, and a track's
// `next` needn't belong in its place. So this puts them in order.
fn write_any_row(edit active: [Track], edit spans: Spans) -> Row {
  if not active.is_sorted_by(track => track.column) { active.sort_by(track => track.column) }
  first = spans.size
  if not spans.high.is_empty() { _ = write_row(edit active, edit spans.high[first..], 16, 0) }
  (runs, points) = write_row(edit active, edit spans.low[first..], 0, 1)
    else panic("no track is left of the first column")
  spans.size += runs + 1
  Row { before: points, first: u32(first), end: u32(first + runs) }
}

// Writes 16 bits of each of a row's spans, and moves the tracks up by this many rows. Returns how
// many runs and points there are, or none if the tracks were out of order. It has no branches,
// since a ragged outline's empty and touching runs can't be predicted.
inline fn write_row(
  edit active: [Track],
  edit spans: [Span],
  shift: Int,
  rise: Int,
) -> (Int, Int)? {
  var runs = 0, points = 0, run_end = -1, previous = 0, disorder = 0
  for pair in 0..active.size / 2 {
    (left, right) = (active[2 * pair].column >> part_bits, active[2 * pair + 1].column >> part_bits)
    active[2 * pair].column += rise * active[2 * pair].slope
    active[2 * pair + 1].column += rise * active[2 * pair + 1].slope
    disorder |= (left - previous) | (right - left)
    previous = right

    spans[runs] = span_of(left >> shift, points >> shift)
    (start, end) = if left == right { (run_end, run_end) } else { (left, right) }
    runs += Int(start != run_end)
    run_end = end
    points += right - left
  }

  spans[runs] = span_of(0, points >> shift)
  if disorder >= 0 { (runs, points) } else { none }
}
