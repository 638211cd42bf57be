// Why the spans that are written make rows whose runs are in order and apart.

part of span_writer

// The column at which each track crosses the current row.
spec fn columns_of(active: [Track]) -> [Int] { active.map(track => track.column >> part_bits) }

// The first few pairs of columns go from left to right, and are all from 0 to `last`.
spec fn are_in_order(columns: [Int], pairs: Int, last: Int) -> Bool {
  0 <= 2 * pairs <= columns.size and 0 <= last and every later in 0..2 * pairs {
    0 <= columns[later] <= last and every earlier in 0..later { columns[earlier] <= columns[later] }
  }
}

spec data Progress { marks: List<Mark>, points: Int, run_end: Int }

// The runs between the first few pairs of columns. A pair that touches the last run adds to it.
spec fn progress(columns: [Int], pairs: Int) -> Progress {
  decreases pairs
  claim result.marks.size <= max(pairs, 0)

  if not (0 < 2 * pairs <= columns.size) { return Progress { marks: [], points: 0, run_end: -1 } }
  done = progress(columns, pairs - 1)
  (left, right) = (columns[2 * pairs - 2], columns[2 * pairs - 1])
  if left == right { return done }
  mark = Mark { column: left, before: done.points }
  Progress {
    marks: if left == done.run_end { done.marks } else { done.marks + [mark] },
    points: done.points + right - left,
    run_end: right,
  }
}

spec fn marks_between(columns: [Int]) -> [Mark] {
  done = progress(columns, columns.size / 2)
  done.marks + [Mark { column: 0, before: done.points }]
}

// The span has the mark's lower 16 bits, or else its next 16.
spec fn has_bits(span: Span, mark: Mark, shift: Int) -> Bool {
  if shift == 0 {
    keeps_16_bits(span, mark.column, mark.before)
  } else {
    keeps_16_bits(span, mark.column.floor_div(0x1_0000), mark.before.floor_div(0x1_0000))
  }
}

// The first of the spans have the whole of each mark.
spec fn are_narrow(low: [Span], marks: [Mark]) -> Bool {
  marks.size <= low.size and every at, mark in marks {
    mark.column == Int(low[at]) % 0x1_0000 and mark.before == Int(low[at]) / 0x1_0000
  }
}

// The marks have been made longer by just this row.
spec fn is_next_row(earlier: [Mark], row: Row, marks: [Mark]) -> Bool {
  row.first == earlier.size
    and row.first <= row.end == marks.size - 1
    and marks[..row.first] == earlier
    and is_row(marks[row.first..])
    and row.before == marks[row.end].before
}

proof fn one_more_row(rows: [Row], earlier: [Mark], row: Row, marks: [Mark]) {
  require are_written(rows, earlier), is_next_row(earlier, row, marks)
  claim are_written(rows + [row], marks)
}

proof fn ordered_columns_make_a_row(columns: [Int], last: Int) {
  require are_in_order(columns, columns.size / 2, last)
  claim is_row(marks_between(columns))
  claim every mark in marks_between(columns) {
    0 <= mark.column <= last and 0 <= mark.before <= last
  }

  progress_is_in_order(columns, columns.size / 2, last)
}

proof fn progress_is_in_order(columns: [Int], pairs: Int, last: Int) {
  require are_in_order(columns, pairs, last)
  decreases pairs

  spec done = progress(columns, pairs)
  spec marks = done.marks
  claim 0 <= done.points <= last
  claim if marks.size == 0 {
    done.points == 0 and done.run_end == -1
  } else {
    marks[0].before == 0
      and done.points <= done.run_end <= last
      and done.run_end == marks[marks.size - 1].column + done.points - marks[marks.size - 1].before
  }

  claim every mark in marks {
    0 <= mark.column < done.run_end and 0 <= mark.before < done.points
  }

  claim every later in 0..marks.size {
    every earlier in 0..later {
      marks[earlier].before < marks[later].before and end_of(marks, earlier) < marks[later].column
    }
  }

  if pairs > 0 {
    progress_is_in_order(columns, pairs - 1, columns[2 * pairs - 2])
  }
}
