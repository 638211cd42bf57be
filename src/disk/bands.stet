// A disk that's counted in floats, one band of rows at a time.

import ../grid { GridPoint }
import ../lazy/layer { Looks }
import ../terms { Overflow }
import ./circle { Circle }
import ./ellipse { Ellipse }

// The first row of a band, and the number of points before it.
data Mark { row: Int, before: Int }

// The last mark is at the end of the last band.
internal type Bands { ellipse: Ellipse, marks: List<Mark> } where marks.size > 0

data Band { count: Int = 0, border: List<GridPoint> = [] }

// Fewer bands than this aren't worth handing to another core.
const bands_per_core = 256

// Also returns the points that are exactly on the circle.
internal fn Bands.of(ellipse: Ellipse, circle: Circle) -> (Bands, List<GridPoint>) fails Overflow {
  starts = ellipse.band_starts()
  var bands = List.filled(starts.size - 1, Band {})
  bands.parallel_chunks(bands_per_core, (first, edit chunk) => {
    for at, edit band in chunk {
      (row, end) = (starts[first + at], starts[first + at + 1])
      band.count = count_rows(ellipse, circle, row, end, point => band.border.push(point))
    }
  })

  var marks: List<Mark> = [Mark { row: starts[0], before: 0 }], border = List<GridPoint>()
  for at, band in bands {
    before = marks[at].before.checked_add(band.count) else fail :too_many_points
    marks.push(Mark { row: starts[at + 1], before })
    border.extend(band.border)
  }

  (Bands { ellipse, marks }, border)
}

fn count_rows(ellipse: Ellipse, circle: Circle, first: Int, end: Int, touch: fn(GridPoint)) -> Int {
  tally = ellipse.tally(first, end)
  tally.count + tally.unclear.sum(stretch => circle.trim(stretch, touch).size)
}

internal fn Bands.count(self) -> Int { @marks[@marks.size - 1].before }

// The row has to be one of the ellipse's. It's counted from the nearer end of its band.
internal fn Bands.count_before(self, circle: Circle, row: Int) -> Int {
  after = @marks.partition_point(mark => mark.row <= row)
  (low, high) = (@marks[after - 1], @marks[after])
  if row - low.row <= high.row - row {
    low.before + count_rows(@ellipse, circle, low.row, row, _ => {})
  } else {
    high.before - count_rows(@ellipse, circle, row, high.row, _ => {})
  }
}

// A chord that's shorter than a column is seldom clear, and then half a band is tested row by row.
const looks_to_count_a_thin_band = 256

// About how long `count_before` takes.
internal fn Bands.looks_to_count(self) -> Looks {
  if @ellipse.half_width < 1.0 { looks_to_count_a_thin_band } else { 1 }
}

// Returns the first column of one of the ellipse's rows, and the column after its last.
internal fn Bands.columns(self, circle: Circle, row: Int) -> (Int, Int) {
  chords = @ellipse.row_chords(row, row + 1)
  stretch = chords.points_on(0) else circle.trim(chords.candidates_on(0), _ => {})
  (stretch.first.column, stretch.first.column + stretch.size)
}

// Guesses the row of a position that's in 0..count, by the area that the rows before it cover.
internal fn Bands.likely_row(self, position: Int) -> Int {
  after = @marks.partition_point(mark => mark.before <= position)
  (low, high) = (@marks[after - 1], @marks[after])
  (start, rest) = (@ellipse.height_of(low.row) - 0.5, F64(position - low.before))
  var rows = rest * F64(high.row - low.row) / F64(high.before - low.before)
  for _ in 0..3 {
    rows = rest / (2.0 * @ellipse.reach_at(start + rows / 2.0, :estimate))
  }

  low.row + rows.to_int_clamped(0, high.row - low.row - 1)
}
