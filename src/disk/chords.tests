// Real errors are too small for a shape to show that one has been ignored, so these are huge. All
// the numbers are sixteenths, which floats hold exactly.

fn one_chord(middle: F64, radius: F64, middle_error: F64, square_error: F64) -> Chords {
  Chords {
    lines: 1,
    origin: GridPoint { column: 0, row: 0 },
    across: GridPoint { column: 0, row: 1 },
    along: GridPoint { column: 1, row: 0 },
    radius,
    offset: Ramp { first: 0.0, step: 0.0 },
    middle: Ramp { first: middle, step: 0.0 },
    start: Ramp { first: -100.5, step: 0.0 },
    length: 200.0,
    middle_error,
    square_error,
  }
}

fn columns_of(stretch: Stretch) -> List<Int> {
  List.filled_by(stretch.size, at => stretch.point(at).column)
}

fn expect_to_allow_for(chords: Chords, middle: F64, square: F64) {
  inside =
    List.filled_by(21, at => at - 10).filter(column => (F64(column) - middle).powi(2) <= square)
  candidates = chords.candidates_on(0)
  expect inside.all(column => columns_of(candidates).has(column))

  var tally = Tally {}
  chords.add_to(edit tally)
  if chords.points_on(0) is some(sure) {
    expect columns_of(sure) == inside and tally == Tally { count: inside.size }
    expect inside.all(column => (F64(column) - middle).powi(2) < square)
  } else {
    expect tally == Tally { unclear: [candidates] }
  }
}

test "a chord's answers hold for any true chord that's within its errors" {
  (middle_error, square_error) = (each(0.0, 0.125, 0.25), each(0.0, 0.5))
  for place in 0..16 {
    for size in 0..48 {
      (middle, radius) = (F64(place) / 16.0, F64(size) / 16.0)
      chords = one_chord(middle, radius, middle_error, square_error)
      for shift in [-middle_error, 0.0, middle_error] {
        for extra in [-square_error, 0.0, square_error] {
          expect_to_allow_for(chords, middle + shift, radius * radius + extra)
        }
      }
    }
  }
}
