// Counts the points of a disk that are on some parallel lines of the grid, many lines at a time.

import cpu/simd512
import ../grid { GridPoint }
import ../numbers/lanes { larger, smaller }

// A number that goes up by the same step from each line to the next.
internal data Ramp { first: F64, step: F64 }

inline fn Ramp.at(self, line: F64) -> F64 { @first + @step * line }

// Point t of line j is `origin + j * across + t * along`, and lengths are in steps of `along`.
internal data Chords {
  lines: Int,
  origin: GridPoint,
  across: GridPoint,
  along: GridPoint,
  // A chord reaches sqrt(radius^2 - offset^2) to each side of its middle.
  radius: F64,
  offset: Ramp,
  middle: Ramp,
  // Only the points that are past `start`, and within `length` of it, are wanted. Neither limit is
  // ever close to a point.
  start: Ramp,
  length: F64,
  // Bounds on the errors of the middle, and of the square of a chord's reach.
  middle_error: F64,
  square_error: F64,
}

// Evenly spaced points on a line.
internal data Stretch { first: GridPoint, step: GridPoint, size: Int }

internal fn Stretch.point(self, at: Int) -> GridPoint { @first.plus(at, @step) }

// The points that are surely in the disk, and the stretches that have to be tested exactly.
internal data Tally { count: Int = 0, unclear: List<Stretch> = [] }

// The chord has the points after `before`, up to and including `last`. That's only certain if the
// `margin` is more than the square's error.
data Chord { before: F64, last: F64, margin: F64 }

// `extra` is added to the square of the chord's reach.
inline fn Chords.reach(self, line: F64, extra: F64) -> F64 {
  offset = @offset.at(line)
  larger(@radius * @radius + extra - offset * offset, 0.0).sqrt()
}

inline fn Chords.chord(self, line: F64, reach: F64) -> Chord {
  (middle, start) = (@middle.at(line), @start.at(line))
  (low, high) = (middle - reach, middle + reach)
  gap = smaller((low - low.round_half_even()).abs(), (high - high.round_half_even()).abs())
  sure_gap = larger(gap - @middle_error, 0.0)
  Chord {
    before: larger(low, start).floor(),
    last: smaller(high, start + @length).floor(),
    // The least by which any point's squared distance from the middle differs from the reach's.
    margin: sure_gap * (reach + reach - sure_gap),
  }
}

fn Chords.stretch(self, line: Int, chord: Chord) -> Stretch {
  first = @origin.plus(line, @across).plus(Int(chord.before) + 1, @along)
  Stretch { first, step: @along, size: max(Int(chord.last - chord.before), 0) }
}

// Returns just the disk's points on a line, unless one of them is too close to call.
internal fn Chords.points_on(self, line: Int) -> Stretch? {
  chord = @chord(F64(line), @reach(F64(line), 0.0))
  if chord.margin > @square_error { @stretch(line, chord) } else { none }
}

// Returns a stretch that has all the disk's points on a line, and perhaps some more at its ends.
internal fn Chords.candidates_on(self, line: Int) -> Stretch {
  reach = @reach(F64(line), @square_error) + @middle_error

  // Unlike a clear chord, this one may have a point exactly at its low end.
  first = larger(@middle.at(F64(line)) - reach, @start.at(F64(line))).ceil()
  @stretch(line, Chord { ..@chord(F64(line), reach), before: first - 1.0 })
}

const lines_at_once = 8
const lane_numbers = [0.0, 1.0, 2.0, 3.0, 4.0, 5.0, 6.0, 7.0]

// The count has to be less than 2^53.
internal simd fn Chords.add_to(self, edit tally: Tally) {
  simd512.enable()
  chords = copy self
  var totals = [0.0; lines_at_once]
  for block in 0..@lines by lines_at_once {
    var unclear: u64 = 0
    for lane in 0..lines_at_once {
      line = F64(block) + lane_numbers[lane]
      chord = chords.chord(line, chords.reach(line, 0.0))
      (is_wanted, is_clear) = (line < F64(@lines), chord.margin > chords.square_error)
      totals[lane] += if is_wanted & is_clear {
        larger(chord.last - chord.before, 0.0)
      } else {
        0.0
      }

      unclear |= if is_wanted & (not is_clear) { u64(1) << lane } else { 0 }
    }

    if unclear != 0 { @note_unclear(block, unclear, edit tally) }
  }

  tally.count += Int(totals.sum())
}

fn Chords.note_unclear(self, block: Int, unclear: u64, edit tally: Tally) {
  for lane in 0..lines_at_once {
    if (unclear >> lane) & 1 == 1 { tally.unclear.push(@candidates_on(block + lane)) }
  }
}
