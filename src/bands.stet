// A disk that's counted in floats, one band of rows at a time.

import ./circle { Circle }
import ./ellipse { Ellipse }
import ./grid { GridPoint }
import ./terms { Overflow }

// The first row of a band, and the number of points before it.
data Mark { row: Int, before: Int }

// The last mark is at the end of the last band.
internal type Bands { ellipse: Ellipse, marks: List<Mark> } where marks.size > 0

// Also returns the points that are exactly on the circle.
internal fn Bands.of(ellipse: Ellipse, circle: Circle) -> (Bands, List<GridPoint>) fails Overflow {
  (first, end) = ellipse.rows()
  var marks: List<Mark> = [Mark { row: first, before: 0 }], border = List<GridPoint>()
  var row = first, total = 0
  while row < end {
    next = min(row + ellipse.band_from(row), end)
    count = count_rows(ellipse, circle, row, next, point => border.push(point))
    total = total.checked_add(count) else fail :too_many_points
    row = next
    marks.push(Mark { row, before: total })
  }

  (Bands { ellipse, marks }, border)
}

fn count_rows(ellipse: Ellipse, circle: Circle, first: Int, end: Int, touch: fn(GridPoint)) -> Int {
  tally = ellipse.tally(first, end)
  tally.count + tally.unclear.sum(stretch => circle.trim(stretch, touch).size)
}

internal fn Bands.count(self) -> Int { @marks[@marks.size - 1].before }

// The row has to be one of the ellipse's. It's counted from the nearer end of its band.
internal fn Bands.count_before(self, circle: Circle, row: Int) -> Int {
  after = @marks.partition_point(mark => mark.row <= row)
  (low, high) = (@marks[after - 1], @marks[after])
  if row - low.row <= high.row - row {
    low.before + count_rows(@ellipse, circle, low.row, row, _ => {})
  } else {
    high.before - count_rows(@ellipse, circle, row, high.row, _ => {})
  }
}

// Returns the first column of one of the ellipse's rows, and the column after its last.
internal fn Bands.columns(self, circle: Circle, row: Int) -> (Int, Int) {
  chords = @ellipse.row_chords(row, row + 1)
  stretch = chords.points_on(0) else circle.trim(chords.candidates_on(0), _ => {})
  (stretch.first.column, stretch.first.column + stretch.size)
}

// Guesses the row of a position that's in 0..count, by the area that the rows before it cover.
internal fn Bands.likely_row(self, position: Int) -> Int {
  after = @marks.partition_point(mark => mark.before <= position)
  (low, high) = (@marks[after - 1], @marks[after])
  (start, rest) = (F64(low.row) - 0.5, F64(position - low.before))
  var rows = rest * F64(high.row - low.row) / F64(high.before - low.before)
  for _ in 0..3 { rows = rest / @ellipse.width_at(start + rows / 2.0) }
  low.row + rows.to_int_clamped(0, high.row - low.row - 1)
}
